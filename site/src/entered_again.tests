// A switch that's removed and entered again has a new id, which nobody should notice. A trial can
// even end that way, if the switch is entered just as it was.
import test_tabs { BrowserTab, css, open_tab }
import ./helpers {
  add_switch, apply_only, bar, changes, figures, groups, headline, open_as_trial, open_editor,
  rename, report, start_over, tick_protected, use_control,
}

with test_tabs

test "a switch that's removed and entered again isn't lost by those who keep it" {
  tab = open_tab("/")
  tab.click("Open Holdout")
  tab.click("Edit switch")
  use_control(tab, :remove)
  add_switch(tab, "Holdout")
  tab.click("See who")

  // Holdout goes from 100 people to everyone, and Status notes is lost by the 20 who gain Stories.
  expect figures(tab, "Holdout") == ["+900", "1,000"]
  expect bar(tab) == ["1,000 people gain something, and 20 lose something"]
  expect changes(tab) == [
    "Ranked feed", "No longer needs Holdout to be off",
    "Holdout", "Description changed", "Rollout: 46–55 → 1–100",
  ]
}

test "if it's renamed in that same trial, it counts as one removed and another added" {
  set_time_limit(120s)
  tab = open_editor(name: "Live video")
  use_control(tab, :remove)
  add_switch(tab, "Live video")
  tab.click("Gains and losses")
  expect groups(tab) == ["Live video"] and report(tab) == ["Live video 98 → 1,000"]
  rename(tab, "Broadcasts")
  expect report(tab) == ["Live video 98 → 0", "Broadcasts 0 → 1,000"]
}

fn expect_plain_rename(tab: BrowserTab, from: Str, to: Str) {
  tab.click("Open {from}")
  tab.click("Edit switch")
  rename(tab, to)
  tab.click("Gains and losses")
  expect changes(tab) == [to, "Renamed from {from}"] and tab.is_enabled("Apply")
  expect bar(tab) == ["Nobody gains or loses anything"]
}

// Polls is released, and is then removed and added again.
fn open_entered_again(is_protected: Bool) -> BrowserTab {
  tab = open_tab("/")
  add_switch(tab, "Polls")
  if is_protected { tick_protected(tab) }
  tab.click("Apply")
  use_control(tab, :remove)
  add_switch(tab, "Polls")
  if is_protected { tick_protected(tab) }
  tab
}

test "a protected switch that was entered again as it was can then be renamed" {
  set_time_limit(120s)
  tab = open_entered_again(true)
  expect headline(tab) == "Polls is rolled out to 1,000 people. They all get it."
  if each(false, true) { tab.reload() }
  expect_plain_rename(tab, "Polls", "Surveys")
  tab.click("Undo")
  expect_plain_rename(tab, "Polls", "Quizzes")
}

test "so can one whose trial was ended by applying another switch" {
  set_time_limit(120s)
  tab = open_entered_again(false)
  tab.click("Open Stories")
  tab.click("Try Stories without “Data saver is off”")
  tab.click("Gains and losses")
  apply_only(tab, "Stories")
  expect_plain_rename(tab, "Polls", "Surveys")
}

test "so can a file's switch, once it has been given the released one's name" {
  set_time_limit(120s)
  tab = open_tab("/")
  start_over(tab, "Start with no switches")
  add_switch(tab, "Polls")
  tab.click("Apply")
  open_as_trial(tab, `{"name": "Surveys"}`)
  rename(tab, "Polls")
  expect tab.count(css(".trial-bar")) == 0
  expect_plain_rename(tab, "Polls", "Quizzes")
}

test "so can one that was saved that way, even after another edit or a file" {
  set_time_limit(120s)
  tab = open_tab("/")
  tab.store(
    each(:unsent, :local),
    "switches",
    `{"released": {"switches": [{"id": 1, "name": "Polls"}]}, "trial": {"switches": [{"id": 2, "name": "Polls"}]}}`,
  )
  tab.reload()
  tab.click("Edit switch")
  if each(false, true) {
    open_as_trial(tab, `{"name": "Polls", "enabled": false}`)
  } else {
    tab.click("Enabled")
  }

  rename(tab, "Surveys")
  tab.click("Enabled")
  tab.click("Gains and losses")
  expect changes(tab) == ["Surveys", "Renamed from Polls"]
}
