// The rollout ranges that bear on the central switch, drawn to the scale of the crowd above them.
import ../rules/people { last_number }
import ../rules/switch { State, Switch, full_range }
import ../rules/words { range_text }
import ../state/focus
import ../state/workspace

const ticks = [1, 25, 50, 75, 100]

pub view Ranges() {
  live excluded =
    workspace.board.listed().filter(switch => focus.route.any(stop => stop.excludes(switch.id)))

  <div class="ranges">
    <div class="axis" aria-hidden="true">
      for tick in ticks { <span style.left="{F64(tick) - 0.5}%">{tick}</span> }
    </div>
    for switch in focus.route { <Band switch={switch} must_be={:on}/> }
    for switch in @excluded { <Band switch={switch} must_be={:off}/> }
  </div>
}

// A narrow band has its label on whichever side has more room.
view Band(switch: Switch, must_be: State) {
  live width = switch.range.high - switch.range.low + 1
  live room_before = switch.range.low - 1
  live room_after = last_number - switch.range.high
  live room = max(@width, max(@room_before, @room_after))
  live is_narrow = @width < 45 and @width < @room

  if switch.range != full_range {
    <div
      class="band must-be-{must_be.name}"
      class.label-after={@is_narrow and @room_after >= @room_before}
      class.label-before={@is_narrow and @room_after < @room_before}
      style.margin-left="{@room_before}%"
      style.width="{@width}%"
    >
      <span style.max-width="{@room}cqw">
        "{switch.name} {range_text(switch.range)}"
        if must_be == :off { ", must be off" }
      </span>
    </div>
  }
}
