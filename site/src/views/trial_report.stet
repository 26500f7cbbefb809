// What the trial changes, and who gains or loses each switch by it.
import icons { Icon }
import ../rules/changes { ChangeGroup, changes_by_switch }
import ../rules/edits { most_switches }
import ../rules/impact { Impact }
import ../rules/one_switch { Objection }
import ../rules/sample { everyone, share }
import ../rules/words { loop_text, protected_loss_text }
import ../state/counts
import ../state/focus
import ../state/workspace
import ./checked_button { CheckedButton }
import ./refusal { ApplyRefusal }
import ./switch_link { SwitchLink }

pub view TrialReport() {
  live groups = changes_by_switch(workspace.baseline, workspace.board)

  if workspace.is_trying {
    <div class="report">
      <ApplyRefusal/>
      <section>
        <h3>"What changes"</h3>
        // It takes the focus when a group is applied.
        <ul class="changes" tabindex="-1">
          for group in @groups { <GroupRow group={group}/> }
        </ul>
      </section>
      <section>
        <h3>"Who gains or loses"</h3>
        if counts.impacts.is_empty() {
          <p class="muted">"Everyone ends up with the switches that they have now."</p>
        }
        <ul>
          for impact in counts.impacts key impact.switch.id { <ImpactRow impact={impact}/> }
        </ul>
      </section>
    </div>
  } else {
    <div class="empty">
      <Icon name={icons.flask_conical}/>
      <p>
        "Nothing is on trial. Change a switch, or lift a rule on the trail, and you’ll see here who gains and who loses before you apply it."
      </p>
    </div>
  }
}

view GroupRow(group: ChangeGroup) {
  var problem = ""

  // A refusal is about the switches as they were.
  task forget_problem {
    restart on workspace.settled_release, workspace.board

    @problem = ""
  }

  <li class="group">
    <h4>{group.name}</h4>
    <ul class="phrases">
      for index, text in group.texts key index { <li>{text}</li> }
    </ul>
    <ApplyOnlyButton group={group} on.refuse={@problem = objection_text(value)}/>
    if not @problem.is_empty() {
      <p class="problem" role="alert">"{group.name} can’t be applied by itself. {@problem}"</p>
    }
  </li>
}

// Finding an objection takes a census, so that's left until the button is pressed.
view ApplyOnlyButton(group: ChangeGroup, on.refuse: Objection) {
  // Another switch may have been given a removed one's name.
  live is_removed = workspace.board.find(group.id) is none

  <CheckedButton
    class="small"
    aria-label="Apply only this: {group.name}{if @is_removed { ", removed" } else { "" }}"
    request={:apply_only(group.id)}
    on.refuse={on.refuse(value)}
  >
    "Apply only this"
  </CheckedButton>
}

fn objection_text(objection: Objection) -> Text {
  match objection {
    :unreleased(target) => "It links to {target.name}, which has to be applied first."
    :circular(chain) => "The release would have a loop: {loop_text(chain)}."
    :name_taken(other) => "The release still has another switch called {other.name}."
    :full => "There can be at most {most_switches} switches. Apply a removal first."
    :protected(losses) => losses.map(protected_loss_text).join(" ")
  }
}

type Side = gainers | losers

view ImpactRow(impact: Impact) {
  var opened: Side? = none
  live named: List<Int> = match @opened {
    some(:gainers) => impact.gainers
    some(:losers) => impact.losers
    none => []
  }

  <li class="impact">
    <span>
      if workspace.board.find(impact.switch.id) is none {
        <del>{impact.switch.name}</del>
      } else {
        <SwitchLink switch={impact.switch}/>
      }
    </span>
    <span class="totals">
      "{impact.before.with_commas()} → "<b>{impact.after.with_commas()}</b>
    </span>
    <span class="bar">
      <span class="kept" style.width="{share(impact.before - impact.losers.size)}%"></span>
      <span class="gained" style.width="{share(impact.gainers.size)}%"></span>
      <span class="lost" style.width="{share(impact.losers.size)}%"></span>
    </span>
    <span class="sides">
      <SideButton
        side={:gainers}
        count={impact.gainers.size}
        name={impact.switch.name}
        opened={edit @opened}
      />
      <SideButton
        side={:losers}
        count={impact.losers.size}
        name={impact.switch.name}
        opened={edit @opened}
      />
    </span>
    if not @named.is_empty() {
      <div class="names">
        for id in @named {
          <button class="link" on.click={focus.pick(id)}>{everyone[id].name}</button>
        }
      </div>
    }
  </li>
}

view SideButton(side: Side, count: Int, name: Str, edit opened: Side?) {
  live verb = "{if side == :gainers { "gain" } else { "lose" }}{if count == 1 { "s" } else { "" }}"

  if count > 0 {
    <button
      class="ghost small"
      class.gain={side == :gainers}
      class.loss={side == :losers}
      aria-label="{count.with_commas()} {@verb} {name}"
      aria-expanded={@opened == side}
      on.click={@opened = if @opened == side { none } else { side }}
    >
      "{count.with_commas()} {@verb}"
      <Icon name={if @opened == side { icons.chevron_up } else { icons.chevron_down }}/>
    </button>
  }
}
