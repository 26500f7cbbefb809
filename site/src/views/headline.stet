import ../rules/census { promised, reach }
import ../rules/switch { Switch }
import ../rules/trail { biggest_drop }
import ../rules/words { people_count, step_text }
import ../state/counts
import ../state/focus
import ../state/workspace
import ./checked_button { CheckedButton }

pub view Headline(center: Switch) {
  live in_range = promised(counts.census, center)
  live count = reach(counts.census, center.id)

  <div id="headline" class="headline">
    <h1>
      if workspace.is_trying { "In this trial, " }
      "{center.name} is rolled out to {people_count(@in_range)}. "
      <strong>{verdict(@count, @in_range)}</strong>
    </h1>
    <p>
      if biggest_drop(focus.levels, center.id) is some(level) {
        "The biggest drop is at "
        <b>{level.step.switch.name}</b>
        ", where “{step_text(workspace.board, level.step)}” stops {people_count(level.stopped)}. "
        "If it alone were lifted, {focus.would_gain(level.step).with_commas()} would gain {center.name}. "
        <CheckedButton class="link" request={:lift(level.step)}>
          "Try it without that rule"
        </CheckedButton>
      } else {
        "Nothing else stands in their way."
      }
    </p>
  </div>
}

fn verdict(count: Int, in_range: Int) -> Text {
  if count == 0 { return "Nobody gets it." }
  if count == in_range { return "They all get it." }
  if count == 1 { return "Only 1 gets it." }
  if count * 2 < in_range { "Only {count} get it." } else { "{count} get it." }
}

expect verdict(0, 500) == "Nobody gets it." and verdict(500, 500) == "They all get it."
expect verdict(1, 10) == "Only 1 gets it." and verdict(400, 500) == "400 get it."
