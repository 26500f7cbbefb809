// A range that is typed without Enter goes on trial as a press takes the focus from its field.
import test_tabs { BrowserTab, css, wait }
import ./helpers { changes, desktop, figures, open_busy_tab, open_editor, saved }
import ./rules/board { Board }
import ./rules/edits { with_edit }
import ./rules/switch { Id, Range, Switch }

with test_tabs

fn says(tab: BrowserTab, not_done: Str) -> Bool {
  tab.has_text(css("body"), "{not_done}. That press only put the typed range on trial.")
}

// Stories is on trial at 1–60, and 8 has been typed as its last number.
fn open_with_slip() -> BrowserTab {
  tab = open_editor(name: "Stories", window: desktop)
  tab.click("Gains and losses")
  tab.type("Last number", "60")
  tab.press("enter")
  tab.type("Last number", "8")
  tab
}

fn press(tab: BrowserTab, button: Str, is_tap: Bool) {
  if is_tap { tab.tap(button) } else { tab.click(button) }
}

test "Apply doesn't release a typed range until the trial has shown it" {
  set_time_limit(120s)
  tab = open_with_slip()
  (button, is_tap) = (each("Apply", "Apply only this: Stories"), each(false, true))
  press(tab, button, is_tap)
  expect saved(tab).released.get(1).range == Range { low: 1, high: 50 }
  expect changes(tab) == ["Stories", "Rollout: 1–50 → 1–8"]
  expect tab.texts(css(".totals"))[0] == "61 → 0" and says(tab, "Nothing was applied")

  wait(1s)
  press(tab, button, is_tap)
  expect saved(tab).released.get(1).range == Range { low: 1, high: 8 }
  expect figures(tab, "Stories") == ["0"] and not says(tab, "Nothing was applied")
}

test "a range that was entered by a key is applied by one press" {
  tab = open_with_slip()
  tab.press(each("enter", "tab"))
  if each(false, true) { tab.click("Apply") } else { tab.press_in("Apply", "enter") }
  expect saved(tab).released.get(1).range == Range { low: 1, high: 8 }
}

test "a press that was given up doesn't affect a range that's typed later" {
  set_time_limit(120s)
  tab = open_with_slip()
  tab.press("enter")
  tab.hover(each("Apply", "Undo"))
  tab.pointer_down()
  tab.point_at(css("h1"), 5.0, 5.0)
  tab.pointer_up()
  tab.type("Last number", "80")
  tab.press("enter")
  expect changes(tab) == ["Stories", "Rollout: 1–50 → 1–80"]
  expect not says(tab, "Nothing was applied")
}

test "on a narrow window, the message leaves the trial's bar clear for the second press" {
  set_time_limit(120s)
  tab = open_with_slip()
  tab.resize(each(320, 1024), 640)
  tab.click("Apply")
  wait(1s)
  message = tab.bounding_box(css("[data-kind=warning]"))
  expect message.y >= 0.0 and not message.overlaps(tab.bounding_box(css(".trial-bar")))
}

test "after a range is typed, the headline lifts no rule that it hadn't named" {
  set_time_limit(120s)
  tab = open_editor(name: "Media pipeline", window: desktop)
  tab.click("Gains and losses")
  tab.type("First number", "10")
  tab.click("Try it without that rule")
  expect changes(tab) == ["Media pipeline", "Rollout: 36–100 → 10–100"]
  expect says(tab, "No rule was lifted")
}

test "after a range is typed, Plan tries no plan that it hadn't offered" {
  set_time_limit(120s)
  tab = open_editor(name: "Holdout", window: desktop)
  tab.click("Plan")
  tab.type("Target", "200")
  expect tab.texts(css(".widenings li")) == ["Stories Rollout: 1–50 → 1–82"]
  tab.type("Last number", "56")
  tab.click("Try this plan")
  expect saved(tab).trial.get(1).range == Range { low: 1, high: 50 }
  expect tab.texts(css(".widenings li")) == ["Stories Rollout: 1–50 → 1–83"]
  expect says(tab, "No plan was tried")
}

// Each of these changes the biggest drop or the plan, and the last one ends the trial.
table Slip | id: Id | name: Str        | low: Int | high: Int {
  wider    | 3      | "Media pipeline" | 10       | 100
  excluded | 6      | "Holdout"        | 46       | 56
  released | 1      | "Stories"        | 1        | 50
}

fn with_slip(board: Board, slip: Slip) -> List<Switch> {
  range = Range.between(slip.low, slip.high) else panic("each slip is a range")
  with_edit(board, slip.id, :roll_out(range)).listed()
}

// Stories is on trial at 1–60, a plan is on offer, and the editor is on the slip's switch.
fn open_before_slip(browser: Str, slip: Slip, detail: Str) -> BrowserTab {
  tab = open_busy_tab(on_trial: :slider, window: (1440, 1400), browser: browser)
  tab.click("Plan")
  tab.type("Target", "200")
  tab.type("Switch to edit", slip.name)
  tab.click(detail)
  tab
}

// A second browser, in which nothing is typed, tells what the button does to what's shown.
test "a press does what it would with nothing typed, or only puts the range on trial and says so" {
  set_time_limit(240s)
  slip = each(Slip.all)
  (detail, button) = each(
    ("Trail", "Apply"),
    ("Trail", "Discard"),
    ("Trail", "Undo"),
    ("Trail", "Redo"),
    ("Trail", "Download"),
    ("Trail", "Try it without that rule"),
    ("Trail", "Try Stories without “Data saver is off”"),
    ("Trail", "Japan"),
    ("Plan", "Try this plan"),
    ("Gains and losses", "Apply only this: Stories"),
  )
  (tab, untyped) =
    (open_before_slip("typed", slip, detail), open_before_slip("untyped", slip, detail))
  shown = saved(tab)
  untyped.click(button)
  if tab.value("First number") != "{slip.low}" { tab.type("First number", "{slip.low}") }
  if tab.value("Last number") != "{slip.high}" { tab.type("Last number", "{slip.high}") }
  tab.click(button)

  (now, expected) = (saved(tab), saved(untyped))
  if tab.has_text(css("body"), "That press only put the typed range on trial.") {
    expect now.released == shown.released and now.trial.listed() == with_slip(shown.trial, slip)
    expect tab.downloads().is_empty()
  } else {
    expect now.released == expected.released and tab.downloads() == untyped.downloads()
    expect now.trial.listed() == expected.trial.listed()
      or now.trial.listed() == with_slip(expected.trial, slip)
  }
}
