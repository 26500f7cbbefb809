// A range that is typed without Enter goes on trial as a press takes the focus from its field.
import test_tabs { BrowserTab, css, open_tab, wait }
import ./helpers { changes, figures, saved }
import ./rules/switch { Range }

with test_tabs

fn says(tab: BrowserTab, undone: Str) -> Bool {
  tab.has_text(css("body"), "{undone}. That press only put the typed range on trial.")
}

fn open_editing(name: Str, detail: Str) -> BrowserTab {
  tab = open_tab("/")
  tab.resize(1440, 900)
  tab.click("Edit switch")
  tab.type("Switch to edit", name)
  tab.click(detail)
  tab
}

// Stories is on trial at 1–60, and 8 has been typed as its last number.
fn open_with_slip() -> BrowserTab {
  tab = open_editing("Stories", "Gains and losses")
  tab.type("Last number", "60")
  tab.press("enter")
  tab.type("Last number", "8")
  tab
}

fn press(tab: BrowserTab, button: Str, is_tap: Bool) {
  if is_tap { tab.tap(button) } else { tab.click(button) }
}

test "Apply doesn't release a typed range until the trial has shown it" {
  set_time_limit(120s)
  tab = open_with_slip()
  (button, is_tap) = (each("Apply", "Apply only this: Stories"), each(false, true))
  press(tab, button, is_tap)
  expect saved(tab).released.get(1).range == Range { low: 1, high: 50 }
  expect changes(tab) == ["Stories", "Rollout: 1–50 → 1–8"]
  expect tab.texts(css(".totals"))[0] == "61 → 0" and says(tab, "Nothing was applied")

  wait(1s)
  press(tab, button, is_tap)
  expect saved(tab).released.get(1).range == Range { low: 1, high: 8 }
  expect figures(tab, "Stories") == ["0"] and not says(tab, "Nothing was applied")
}

test "after a range is typed, the headline lifts no rule that it hadn't named" {
  set_time_limit(120s)
  tab = open_editing("Media pipeline", "Gains and losses")
  tab.type("First number", "10")
  tab.click("Try it without that rule")
  expect changes(tab) == ["Media pipeline", "Rollout: 36–100 → 10–100"]
  expect says(tab, "No rule was lifted")
}

test "after a range is typed, Plan tries no plan that it hadn't offered" {
  set_time_limit(120s)
  tab = open_editing("Holdout", "Plan")
  tab.type("Target", "200")
  expect tab.texts(css(".widenings li")) == ["Stories Rollout: 1–50 → 1–82"]
  tab.type("Last number", "56")
  tab.click("Try this plan")
  expect saved(tab).trial.get(1).range == Range { low: 1, high: 50 }
  expect tab.texts(css(".widenings li")) == ["Stories Rollout: 1–50 → 1–83"]
  expect says(tab, "No plan was tried")
}
