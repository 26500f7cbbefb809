// The chain that blocks one person, or else the rules that they pass.
import icons { Icon }
import ../rules/census { Outcome }
import ../rules/switch { Link, State, Switch }
import ../rules/words { failure_text, obstacle_text, success_text }
import ../state/focus
import ../state/workspace
import ./switch_link { SwitchLink }

pub view Explanation(center: Switch, outcome: Outcome) {
  live is_on = outcome.on.has(center.id)
  live state: State = if @is_on { :on } else { :off }

  <section class="explanation" class.is-on={@is_on}>
    <h3 class="verdict">
      <Icon name={if @is_on { icons.toggle_right } else { icons.toggle_left }}/>
      "{center.name} is {@state.name} for {outcome.person.first_name()}"
    </h3>
    <ol class="chain">
      if @is_on {
        for switch in focus.route { <Passed switch={switch} outcome={outcome}/> }
      } else {
        <Blocked outcome={outcome}/>
      }
    </ol>
  </section>
  <OtherObstacles outcome={outcome}/>
}

view Blocked(outcome: Outcome) {
  for index, step in focus.chain key index {
    <li class="cause" class.root={index == focus.chain.size - 1}>
      <Title switch={step.switch} state={:off}/>
      <p>{failure_text(workspace.board, step, outcome.person)}</p>
    </li>
  }

  // A chain that ends at an exclusion goes on to say why the excluded switch is on.
  if focus.chain.last()?.rule is some(:link(Link { target, must_be: :off })) {
    <Passed switch={workspace.board.get(target)} outcome={outcome}/>
  }
}

view Passed(switch: Switch, outcome: Outcome) {
  <li class="cause passed">
    <Title switch={switch} state={:on}/>
    <p>{success_text(workspace.board, switch, outcome.person)}</p>
  </li>
}

view Title(switch: Switch, state: State) {
  <div class="title">
    <SwitchLink switch={switch}/>
    <span class="badge" class.primary={state == :on}>{state.name}</span>
  </div>
}

view OtherObstacles(outcome: Outcome) {
  if not focus.also_in_the_way.is_empty() {
    <section>
      <h3>"Also in the way"</h3>
      <ul class="others">
        for index, step in focus.also_in_the_way key index {
          <li>
            <SwitchLink switch={step.switch}/>
            <p>{obstacle_text(workspace.board, step, outcome)}</p>
          </li>
        }
      </ul>
    </section>
  } else if not focus.chain.is_empty() {
    <p class="only">"That’s the only rule in {outcome.person.first_name()}’s way."</p>
  }
}
