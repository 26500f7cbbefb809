// The gentlest way to give the central switch to a target number of people.
import icons { Icon }
import ../rules/changes { changes_between }
import ../rules/plans { Plan, advise, largest_target, read_target }
import ../rules/sample { everyone }
import ../rules/survey { Survey }
import ../rules/switch { Switch }
import ../rules/words { people_count, range_text }
import ../state/focus
import ../state/planning
import ../state/release
import ../state/workspace
import ./checked_button { CheckedButton }
import ./refusal { ApplyRefusal }

pub view PlanView(center: Switch) {
  live target = read_target(planning.typed_target)
  live is_refused = @target is none and not planning.typed_target.is_blank()

  <div class="planner">
    <div class="asked">
      <label class="target">
        "Target"
        <input
          aria-label="Target"
          inputmode="numeric"
          aria-invalid={@is_refused}
          value={planning.typed_target}
          on.input={planning.type_target(value)}
        />
        <small>"How many people should get {center.name}?"</small>
      </label>
      if @is_refused {
        <p class="problem" role="alert">
          "A target has to be a whole number from 1 to {largest_target.with_commas()}."
        </p>
      }
    </div>
    // It takes the focus when "Try this plan" goes.
    <div class="answer" tabindex="-1" aria-live="polite">
      if not release.can_apply {
        <ApplyRefusal/>
      } else if @target is some(target) {
        <Answer center={center} target={target}/>
      } else {
        <p class="muted">
          "Enter a target from 1 to {largest_target.with_commas()}, and you’ll see which ranges to widen so as to affect the fewest people."
        </p>
      }
    </div>
    <Holds/>
  </div>
}

view Holds() {
  <section class="holds">
    <h3>"Hold a range as it is"</h3>
    <ul>
      for switch in focus.route {
        <li>
          <label>
            <input
              type="checkbox"
              aria-label="Hold {switch.name}"
              checked={planning.held.has(switch.id)}
              on.change={planning.set_held(switch.id, checked)}
            />
            <span>
              "{switch.name} " <span class="muted range">{range_text(switch.range)}</span>
            </span>
          </label>
        </li>
      }
    </ul>
  </section>
}

view Answer(center: Switch, target: Int) {
  // This is most of the work, and is kept while the target and the holds change.
  live survey = Survey(workspace.baseline, workspace.board, center.id, everyone)
  live advice = advise(@survey, planning.held, target)
  live wanted = target.with_commas()

  match @advice {
    :met(audience) => <p class="verdict">
      "The target of {@wanted} is met already. {center.name} reaches {people_count(audience)}."
    </p>
    :within_reach(plan) => {
      <p class="verdict">"This is the gentlest way to reach {@wanted}."</p>
      <Offer center={center} plan={plan}/>
    }
    :out_of_reach(plan) => {
      <p class="verdict warning">
        "The target of {@wanted} is out of reach. The most that an allowed plan reaches is {plan.figures.audience.with_commas()}, and this is the gentlest way there."
      </p>
      <Offer center={center} plan={plan}/>
    }
    :stuck(audience) => <p class="verdict warning">
      "The target of {@wanted} is out of reach. The most is {audience.with_commas()}, since no allowed plan gives {center.name} to anyone new."
    </p>
  }
}

view Offer(center: Switch, plan: Plan) {
  <div class="offer">
    <dl class="figures">
      <div><dt>"Would get {center.name}"</dt><dd>{plan.figures.audience.with_commas()}</dd></div>
      <div><dt>"People affected"</dt><dd>{plan.figures.affected.with_commas()}</dd></div>
    </dl>
    <ul class="widenings">
      for index, change in changes_between(workspace.board, plan.board) key index {
        <li><b>{change.name}</b>" {change.text}"</li>
      }
    </ul>
    <ul class="losses">
      for loss in plan.losses key loss.switch.id {
        <li>
          <b class="loss">{people_count(loss.losers.size)}</b>" would lose {loss.switch.name}"
        </li>
      }
      if plan.losses.is_empty() { <li>"Nobody would lose anything"</li> }
    </ul>
    <CheckedButton class="primary" request={:try_plan(plan)}>
      <Icon name={icons.flask_conical}/>"Try this plan"
    </CheckedButton>
  </div>
}
