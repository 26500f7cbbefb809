// The rollout ranges that bear on the central switch, drawn to the scale of the crowd above them.
import ../rules/switch { State, Switch, full_range }
import ../rules/words { range_text }
import ../state/focus
import ../state/workspace

const ticks = [1, 25, 50, 75, 100]

pub view Ranges() {
  live excluded =
    workspace.board.listed().filter(switch => focus.route.any(stop => stop.excludes(switch.id)))

  <div class="ranges">
    <div class="axis" aria-hidden="true">
      for tick in ticks { <span style.left="{F64(tick) - 0.5}%">{tick}</span> }
    </div>
    for switch in focus.route { <Band switch={switch} must_be={:on}/> }
    for switch in @excluded { <Band switch={switch} must_be={:off}/> }
  </div>
}

// A narrow band has its label on whichever side has more room.
view Band(switch: Switch, must_be: State) {
  live width = switch.range.high - switch.range.low + 1

  if switch.range != full_range {
    <div
      class="band must-be-{must_be.name}"
      class.label-after={@width < 45 and switch.range.low + switch.range.high <= 101}
      class.label-before={@width < 45 and switch.range.low + switch.range.high > 101}
      style.margin-left="{switch.range.low - 1}%"
      style.width="{@width}%"
    >
      <span>
        "{switch.name} {range_text(switch.range)}"
        if must_be == :off { ", must be off" }
      </span>
    </div>
  }
}
