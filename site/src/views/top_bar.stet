import icons { Icon }
import page
import ../rules/impact { people_gaining, people_losing }
import ../rules/losses { Loss, people_with_a_loss }
import ../rules/words { people_count }
import ../state/counts
import ../state/focus
import ../state/history
import ../state/press
import ../state/release
import ../state/workspace
import ./checked_button { CheckedButton }
import ./file_tools { FileTools }

pub view TopBar() {
  <header>
    <span class="logo"><Icon name={icons.toggle_left}/>"Why is this feature off?"</span>
    if workspace.is_trying { <TrialBar/> }
    <div class="tools">
      <button
        class="ghost icon"
        aria-label="Undo"
        data-tip="Undo"
        disabled={not history.can_undo}
        on.mousedown={press.begin_going_back()}
        on.click={history.go(:undo)}
      >
        <Icon name={icons.undo_2}/>
      </button>
      <button
        class="ghost icon"
        aria-label="Redo"
        data-tip="Redo"
        disabled={not history.can_redo}
        on.mousedown={press.begin_going_back()}
        on.click={history.go(:redo)}
      >
        <Icon name={icons.redo_2}/>
      </button>
      <FileTools/>
    </div>
  </header>
}

view TrialBar() {
  <section class="trial-bar" aria-label="Trial">
    <b><Icon name={icons.flask_conical}/>"Trial"</b>
    <div class="summary" role="status">
      <p>{trial_summary(people_gaining(counts.impacts), people_losing(counts.impacts))}</p>
      if not release.can_apply {
        <small class="loss">"Can’t be applied: {loss_summary(counts.protected_losses)}"</small>
      }
    </div>
    <button class="ghost small" on.click={await show_report()}>"See who"</button>
    <button
      class="ghost small"
      on.mousedown={press.begin_going_back()}
      on.click={workspace.discard_trial()}
    >
      "Discard"
    </button>
    <CheckedButton class="primary small" disabled={not release.can_apply} request={:apply}>
      "Apply"
    </CheckedButton>
  </section>
}

fn show_report() {
  focus.show_detail(:trial)
  Window.scroll_into_view("details-sheet")
  await next_draw()

  // If that left the headline partly under this bar, the end of the report gives way to it.
  bar = page.rect("header") else return
  headline = page.rect("#headline") else return
  if headline.overlaps(bar) and headline.y + headline.height > bar.y + bar.height {
    Window.scroll_into_view("headline")
  }
}

// The bar has room for one switch. Gains and losses has the figure for each.
fn loss_summary(losses: [Loss]) -> Text {
  people = people_count(people_with_a_loss(losses))
  if losses is [only] { return "{people} would lose {only.switch.name}" }
  "{people} would lose at least one of {losses.size} protected switches"
}

fn trial_summary(gaining: Int, losing: Int) -> Text {
  if gaining == 0 and losing == 0 { return "Nobody gains or loses anything" }
  gains = match gaining {
    0 => "Nobody gains anything"
    1 => "1 person gains something"
    else => "{people_count(gaining)} gain something"
  }

  losses = match losing {
    0 => "nobody loses anything"
    1 => "1 loses something"
    else => "{losing.with_commas()} lose something"
  }

  "{gains}, and {losses}"
}

expect trial_summary(1, 0) == "1 person gains something, and nobody loses anything"
expect trial_summary(0, 1) == "Nobody gains anything, and 1 loses something"
