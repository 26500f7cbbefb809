import test_tabs { BrowserTab, css, open_tab }
import ./helpers { apply_only, changes, figures, use_control }

with test_tabs

fn groups(tab: BrowserTab) -> List<Text> { tab.texts(css(".group h4")) }

// The rows of "Who gains or loses", such as "Stories 61 → 252".
fn report(tab: BrowserTab) -> List<Text> {
  (names, totals) = (tab.texts(css(".impact > :first-child")), tab.texts(css(".impact .totals")))
  List.filled_by(names.size, i => "{names[i]} {totals[i]}")
}

fn bar(tab: BrowserTab) -> List<Text> { tab.texts(css(".trial-bar p")) }

fn add_switch(tab: BrowserTab, name: Str) {
  tab.click("New switch")
  tab.type("Name", name)
  tab.click("Add")
}

// Stories and Ranked feed are on trial at 1–92.
fn open_planned() -> BrowserTab {
  tab = open_tab("/")
  tab.click("Plan")
  tab.type("Target", "250")
  tab.click("Try this plan")
  tab.click("Gains and losses")
  tab
}

test "a plan's switches can be applied one at a time, until there's no trial" {
  set_time_limit(120s)
  tab = open_planned()
  expect groups(tab) == ["Stories", "Ranked feed"]
  apply_only(tab, "Ranked feed")
  expect changes(tab) == ["Stories", "Rollout: 1–50 → 1–92"]
  expect report(tab) == ["Stories 61 → 252", "Story replies 39 → 153", "Status notes 939 → 748"]
  expect bar(tab) == ["191 people gain something, and 191 lose something"]
  apply_only(tab, "Stories")
  expect bar(tab).is_empty() and tab.has_text(css(".empty"), "Nothing is on trial.")
  expect figures(tab, "Stories") == ["252"] and figures(tab, "Ranked feed") == ["820"]
}

test "the rest of the trial is compared with the new release, is saved, and can be discarded" {
  set_time_limit(120s)
  tab = open_planned()
  apply_only(tab, "Stories")
  for _ in 0..2 {
    expect report(tab) == [
      "Stories 238 → 252",
      "Ranked feed 800 → 820",
      "Story replies 144 → 153",
      "Status notes 762 → 748",
    ]
    expect bar(tab) == ["20 people gain something, and 14 lose something"]
    expect figures(tab, "Stories") == ["+14", "252"]
    expect tab.texts(css(".key li"))[..2] == ["238 keep it", "14 gain it"]
    tab.reload()
    tab.click("Gains and losses")
  }

  tab.click("Discard")
  expect figures(tab, "Stories") == ["238"] and figures(tab, "Ranked feed") == ["800"]
  tab.click("Plan")
  expect tab.texts(css(".holds li")).has("Stories 1–92")
  expect tab.texts(css(".holds li")).has("Ranked feed 1–90")
}

test "applying one switch is one step of Undo" {
  set_time_limit(120s)
  tab = open_planned()
  apply_only(tab, "Stories")
  tab.click("Undo")
  expect groups(tab) == ["Stories", "Ranked feed"] and report(tab)[0] == "Stories 61 → 252"
  tab.click("Redo")
  expect groups(tab) == ["Ranked feed"] and report(tab)[0] == "Stories 238 → 252"
  tab.click("Undo")
  tab.click("Undo")
  expect bar(tab).is_empty() and figures(tab, "Stories") == ["61"]
}

test "a switch's changes have one button, and are applied together" {
  set_time_limit(120s)
  tab = open_tab("/")
  tab.click("Try Stories without “Platform is iOS or Android”")
  tab.click("Try Stories without “Data saver is off”")
  tab.click("Try Media pipeline without “Rollout number 36–100”")
  tab.click("Gains and losses")
  expect changes(tab) == [
    "Stories", "Platform: iOS or Android → any", "No longer needs Data saver to be off",
    "Media pipeline", "Rollout: 36–100 → 1–100",
  ]
  expect tab.texts(css(".group button")) == ["Apply only this", "Apply only this"]
  expect report(tab)[0] == "Stories 61 → 377"
  apply_only(tab, "Stories")
  expect groups(tab) == ["Media pipeline"]
  expect report(tab)[0] == "Stories 84 → 377" and report(tab).has("Media pipeline 650 → 1,000")

  tab.click("Apply")
  expect bar(tab).is_empty() and figures(tab, "Stories") == ["377"]
}

test "an added switch is released without another that was added before it" {
  set_time_limit(120s)
  tab = open_tab("/")
  names = tab.texts(css(".entry .name"))
  for name in ["Polls", "Quizzes"] { add_switch(tab, name) }
  tab.click("Gains and losses")
  apply_only(tab, "Quizzes")
  expect report(tab) == ["Polls 0 → 1,000"]
  tab.click("Discard")
  expect names.size == 12 and tab.texts(css(".entry .name")) == names + ["Quizzes"]
}

test "a removed switch takes the links to it out of the release" {
  set_time_limit(120s)
  tab = open_tab("/")
  tab.click("Edit switch")
  tab.type("Switch to edit", "Holdout")
  use_control(tab, :remove)
  tab.click("Try Stories without “Data saver is off”")
  tab.click("Gains and losses")
  expect groups(tab) == ["Stories", "Ranked feed", "Holdout"]
  apply_only(tab, "Holdout, removed")
  expect groups(tab) == ["Stories"] and report(tab)[0] == "Stories 81 → 111"
  expect not report(tab).any(row => row.starts_with("Ranked feed") or row.starts_with("Holdout"))
}
