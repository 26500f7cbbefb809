// The trail from the central switch: a stop for each switch on it, and a row for each rule.
import icons { Icon }
import ../rules/sample { everyone, share }
import ../rules/switch { Switch }
import ../rules/trail { Level, Step }
import ../rules/words { people_count, series, step_text, summary_text }
import ../state/focus
import ../state/walk
import ../state/workspace
import ./checked_button { CheckedButton }
import ./switch_link { SwitchLink }

pub view Trail() {
  <div class="trail">
    <div class="legend" aria-hidden="true">
      <span>"Switch"</span>
      <span>"Rule, starting from {everyone.size.with_commas()} people"</span>
      <span class="figure">"Stops"</span>
      <span class="figure">"Left"</span>
      <span class="figure">"Would gain"</span>
      <span class="figure">"Try"</span>
    </div>
    <ol class="stops">
      for switch in focus.route { <Stop switch={switch}/> }
    </ol>
  </div>
}

view Stop(switch: Switch) {
  live needed_by = focus.route.filter(other => other.needs(switch.id)).map(other => other.name)

  <li class="stop">
    <div class="place">
      <span class="name">
        <SwitchLink switch={switch}/>
        <button
          class="plain pencil"
          aria-label="Change {switch.name}"
          data-tip="Edit this switch"
          on.click={focus.start_editing(switch.id)}
        >
          <Icon name={icons.pencil}/>
        </button>
      </span>
      <small>
        if @needed_by.is_empty() {
          "the central switch"
        } else {
          "needed by {series(@needed_by, "and")}"
        }
      </small>
    </div>
    <ol class="levels">
      for index, level in focus.levels key index {
        if level.step.switch.id == switch.id { <Row level={level} number={index + 1}/> }
      }
    </ol>
  </li>
}

view Row(level: Level, number: Int) {
  live is_current = walk.taken == number
  live gain = focus.would_gain(level.step)

  <li class="level" class.current={@is_current} class.ahead={(walk.taken else number) < number}>
    <button
      class="plain counts"
      aria-pressed={@is_current}
      on.click={if @is_current { walk.finish() } else { walk.go_to(number) }}
    >
      <span class="rule">{step_text(workspace.board, level.step)}</span>
      <span class="bar">
        <span class="bar-left" style.width="{share(level.left)}%"></span>
        <span class="bar-stopped" style.width="{share(level.stopped)}%"></span>
      </span>
      <span class="figure stopped" class.nobody={level.stopped == 0}>
        if level.stopped == 0 { "0" } else { "−{level.stopped.with_commas()}" }
      </span>
      <span class="figure left">{level.left.with_commas()}</span>
      <span
        class="figure would-gain"
        class.nobody={@gain == 0}
        data-tip="{people_count(@gain)} would gain the central switch if this rule alone were lifted"
      >
        if @gain == 0 { "0" } else { "+{@gain.with_commas()}" }
      </span>
    </button>
    <span class="lift">
      if level.stopped > 0 or @gain > 0 { <LiftButton step={level.step}/> }
    </span>
    if level.step.rule is :link(link) and workspace.board.find(link.target) is some(excluded) {
      <p class="excluded">
        <SwitchLink switch={excluded}/>" is on for {summary_text(workspace.board, excluded)}"
      </p>
    }
  </li>
}

view LiftButton(step: Step) {
  <CheckedButton
    class="ghost icon small"
    aria-label="Try {step.switch.name} without “{step_text(workspace.board, step)}”"
    data-tip="Try it without this rule"
    request={:lift(step)}
  >
    <Icon name={icons.flask_conical}/>
  </CheckedButton>
}
