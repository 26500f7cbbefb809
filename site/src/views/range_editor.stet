import widgets/range_slider
import ../rules/census { promised }
import ../rules/people { last_number }
import ../rules/switch { Range, Switch }
import ../rules/words { people_count, range_text }
import ../state/counts
import ../state/history
import ../state/press
import ../state/workspace

pub view RangeEditor(switch: Switch) {
  var thumbs = range_slider.Range { low: switch.range.low, high: switch.range.high }

  // The fields keep what was typed even if it isn't a range, since the other end may be next.
  var low = "{switch.range.low}"
  var high = "{switch.range.high}"
  var is_refused = false

  // The slider is held by a double click that began on something else.
  var is_stray = false

  task follow_switch {
    restart on switch.range

    show_range()
  }

  fn show_range() {
    @thumbs = range_slider.Range { low: switch.range.low, high: switch.range.high }
    (@low, @high, @is_refused) = ("{switch.range.low}", "{switch.range.high}", false)
  }

  fn use_fields() {
    range = read_range(@low, @high)
    @is_refused = range is none
    if not press.enter_range(switch.id, range else return) { show_range() }
  }

  fn use_thumbs() {
    range = Range.between(@thumbs.low, @thumbs.high) else return
    if @is_stray or not workspace.drag_range(switch.id, range) { show_range() }
  }

  <section>
    <h3>"Rollout numbers" <span>{people_count(promised(counts.census, switch))}</span></h3>
    // A lift here is kept from `note_lift`, so that a drag can follow it at once.
    <div class="controls" on.input={press.forget()} on.mouseup={event.stop_propagation()}>
      <input
        aria-label="First number"
        inputmode="numeric"
        aria-invalid={@is_refused}
        value={edit @low}
        on.change={use_fields()}
      />
      <range_slider.Slider
        aria-label="Rollout range"
        low_label="Start of range"
        high_label="End of range"
        min={1}
        max={last_number}
        value={edit @thumbs}
        on.pointerdown={@is_stray = is_second_half(event)}
        on.pointerup={@is_stray = false}
        on.pointercancel={@is_stray = false}
        on.input={use_thumbs()}
        on.change={history.end_drag()}
      />
      <input
        aria-label="Last number"
        inputmode="numeric"
        aria-invalid={@is_refused}
        value={edit @high}
        on.change={use_fields()}
      />
    </div>
    if @is_refused {
      <p class="problem" role="alert">
        "Use whole numbers from 1 to {last_number}, with the smaller one first. The range is still {range_text(switch.range)}."
      </p>
    }
  </section>
}

fn read_range(low: Str, high: Str) -> Range? {
  Range.between(try low.trim().to_int(), try high.trim().to_int())
}

// The first half of a double click or tap can bring the slider under the pointer. The slider moves
// as it's touched, which is before the browser has counted the clicks, so the second half is told
// by being at most this far from where the pointer last lifted.
const double_press_ms = 500.0
const double_press_pixels = 30.0

var last_lift: PointerEvent? = none

// The first half can be anywhere, so the whole page passes its lifts to this.
pub fn note_lift(lift: PointerEvent) { @last_lift = lift }

fn is_second_half(down: PointerEvent) -> Bool {
  lift = @last_lift else return false
  down.time_stamp - lift.time_stamp < double_press_ms
    and (down.client_x - lift.client_x).abs() < double_press_pixels
    and (down.client_y - lift.client_y).abs() < double_press_pixels
}
