// The release and the trial as they're saved in the browser, where other tabs can change them too.
import storage
import widgets/dialog
import widgets/toasts
import ../rules/board { Board }
import ../rules/boards { Boards }
import ../rules/example { example }
import ./history

const first_boards = Boards.releasing(example)

// Earlier versions of the page saved here. It's only read, and stands in until the next save.
live earlier_slot = storage.slot("switches", first_boards)

// Any other area can lose its last minute of saves if the browser is killed.
live slot =
  storage.slot("switches", @earlier_slot.value, area: :unsent, on.outside_change: history.forget())

pub live saved = @slot.value

pub live is_unreadable =
  @slot.is_unreadable or (@slot.found is none and @earlier_slot.is_unreadable)

// These two are the only ways to save, and app.stet says who may use each.
pub fn save_trial(trial: Board) { @slot.change(it => it.set_trial(trial)) }

pub fn save_both(boards: Boards) { @slot.set(boards) }

// A tab can miss another's save, as when it's frozen. If this one has, it catches up and says so.
pub fn is_up_to_date() -> Bool { is_still(copy @slot.value) }

pub fn is_still(take seen: Boards) -> Bool {
  @slot.read_again()
  if @slot.value == seen { return true }
  toasts.show("That wasn’t done, since the switches were changed in another tab.", kind: :warning)
  false
}

// Asks before something is thrown away. A yes doesn't count if the switches changed meanwhile.
pub fn confirm(title: Str, detail: Str, accept: Str) -> Bool {
  seen = copy @slot.value
  await dialog.confirm(title, detail: detail, accept: accept, is_destructive: true)
    and is_still(seen)
}
