// Tabs share the switches, and none may save over a change that it hasn't shown.
import json
import test_tabs { BrowserTab, css, open_tab }
import ./helpers {
  Control, add_switch, apply_only, bar, figures, offer, open_busy_tab, open_file,
  open_holdout_trial, open_planned, saved, toggle_protection, use_control,
}
import ./rules/boards { Boards }
import ./rules/edits { with_edit }
import ./rules/example { example }
import ./rules/switch { Range, Switch }

with test_tabs

test "two tabs share one trial, and neither can undo the other's work" {
  first = open_tab("/")
  second = open_tab("/")
  first.click("Try it without that rule")
  second.click("Try Ranked feed without “Holdout is off”")
  expect figures(first, "Media pipeline") == ["+350", "1,000"]
  expect figures(first, "Ranked feed") == ["+100", "900"]
  expect first.is_disabled("Undo") and not second.is_disabled("Undo")
}

test "an edit in one tab keeps what another has just applied" {
  (first, second) = (open_tab("/"), open_tab("/"))
  second.click("Edit switch")
  first.click("Try it without that rule")
  first.click("Apply")
  applied = saved(first).released
  second.click("Enabled")
  expect saved(first).released == applied and applied != example
  expect not saved(first).trial.get(1).is_enabled
}

test "two tabs can each apply a switch" {
  set_time_limit(120s)
  (first, second) = (open_planned(), open_tab("/"))
  second.click("Gains and losses")
  apply_only(first, "Stories")
  apply_only(second, "Ranked feed")
  expect bar(first).is_empty() and figures(first, "Stories") == ["252"]
}

test "a plan follows the central switch, and another tab's edit" {
  set_time_limit(120s)
  (tab, other) = (open_tab("/"), open_tab("/"))
  tab.click("Plan")
  tab.type("Target", "200")
  other.click("Try Stories without “Data saver is off”")
  expect offer(tab)[0] == "Stories Rollout: 1–50 → 1–72"
  tab.click("Open Holdout")
  expect offer(tab)[1] == "200" and tab.texts(css(".holds li")) == ["Holdout 46–55"]
}

// What another tab would save, once it had added Polls and applied that.
fn release_with_polls() -> Text {
  json.encode(Boards.releasing(example.with_switch(Switch { id: 13, name: "Polls" })))
}

// A tab that's frozen, or in the back/forward cache, can miss another's save.
test "Apply in a tab that missed another's release doesn't erase that release" {
  tab = open_tab("/")
  tab.click("Try it without that rule")
  tab.store(:unsent, "switches", release_with_polls(), is_heard: false)
  tab.click("Apply")
  tab.reload()
  expect figures(tab, "Polls") == ["1,000"]
}

test "Apply in a tab that missed another's tick doesn't take that switch from anyone" {
  lift_pipeline = "Try Media pipeline without “Rollout number 36–100”"
  other = open_tab("/", browser: "other")
  other.click(lift_pipeline)
  toggle_protection(other, "Retro filters")
  ticked = other.stored(:unsent, "switches")
  tab = open_tab("/")
  tab.click(lift_pipeline)
  tab.store(:unsent, "switches", ticked, is_heard: false)
  tab.click("Apply")
  expect tab.stored(:unsent, "switches") == ticked and tab.is_disabled("Apply")
}

test "no control saves over a change that its tab hasn't shown" {
  set_time_limit(240s)
  tab = open_busy_tab()
  tab.store(:unsent, "switches", release_with_polls(), is_heard: false)
  use_control(tab, each(Control.all))
  expect tab.stored(:unsent, "switches") == release_with_polls()
  expect figures(tab, "Polls") == ["1,000"] and tab.has_text(css("body"), "changed in another tab")
}

test "after such a refusal, the range's fields are right and a typed name can be sent again" {
  tab = open_busy_tab()
  before = tab.stored(:unsent, "switches")
  tab.store(:unsent, "switches", release_with_polls(), is_heard: false)
  use_control(tab, :range)
  expect tab.value("Last number") == "50"

  tab.store(:unsent, "switches", before, is_heard: false)
  use_control(tab, :slider)
  expect tab.value("End of range") == "50"

  tab.store(:unsent, "switches", release_with_polls(), is_heard: false)
  use_control(tab, :rename)
  tab.click("Save")
  expect figures(tab, "Clips") == ["61"] and figures(tab, "Polls") == ["1,000"]
}

// Pressing in one window takes the focus from a field in another.
test "a press doesn't act on what another tab saves while the button is down" {
  set_time_limit(120s)
  (detail, button) = each(
    ("Trail", "Apply"),
    ("Trail", "Download"),
    ("Trail", "Try it without that rule"),
    ("Plan", "Try this plan"),
    ("Gains and losses", "Apply only this: Stories"),
  )
  tab = open_busy_tab(on_trial: :slider, window: (1440, 1400))
  tab.click("Plan")
  tab.type("Target", "200")
  tab.click(detail)
  var other = saved(tab)
  other.set_trial(with_edit(other.trial, 1, :roll_out(Range { low: 1, high: 61 })))
  tab.hover(button)
  tab.pointer_down()
  tab.store(:unsent, "switches", json.encode(other))
  tab.pointer_up()
  expect saved(tab) == other and tab.downloads().is_empty()
  expect tab.has_text(css("body"), "changed in another tab")
}

test "a yes to one switch doesn't count if another tab has changed the switches meanwhile" {
  set_time_limit(120s)
  (first, second) = (open_holdout_trial(), open_tab("/"))
  apply_only(first, "Holdout")
  second.click("Edit switch")
  second.click(each("Japan", "Discard"))
  changed = saved(second)
  first.click("Apply it anyway")
  expect saved(first) == changed and first.has_text(css("body"), "changed in another tab")
}

test "a yes to removing one switch doesn't remove another that has taken its place" {
  (first, second) = (open_tab("/"), open_tab("/"))
  use_control(first, :add)
  first.click("Remove")
  second.click("Discard")
  add_switch(second, "Quizzes")
  expect first.is_visible("Remove Polls in the trial?")
  first.click("Remove it")
  expect figures(second, "Quizzes") == ["+1,000", "1,000"]
}

test "renaming keeps a description that another tab has written meanwhile" {
  (first, second) = (open_tab("/"), open_tab("/"))
  for tab in [first, second] {
    tab.click("Edit switch")
    tab.click("Rename")
  }

  first.type("Name", "Clips")
  second.type("Description (optional)", "Short videos.")
  second.click("Save")
  first.click("Save")
  expect second.texts(css(".identity p")) == ["Short videos."]
  expect figures(second, "Clips") == ["61"]
}

table Question | yes: Str {
  remove       | "Remove it"
  start_over   | "Replace them"
  open_file    | "Replace it"
}

fn ask(tab: BrowserTab, question: Question) {
  match question {
    :remove => tab.click("Remove")
    :start_over => {
      tab.click("Start over")
      tab.click("Start with no switches")
    }
    :open_file => open_file(tab, `{"switches": []}`)
  }
}

test "a yes counts only for the switches as they were when the question was asked" {
  set_time_limit(240s)
  (first, second) = (open_busy_tab(), open_tab("/"))
  second.click("Edit switch")
  question = each(Question.all)
  ask(first, question)
  use_control(second, each(Control.link, Control.rename, Control.apply))
  changed = second.stored(:unsent, "switches")
  first.click(question.yes)
  expect first.stored(:unsent, "switches") == changed
  expect first.has_text(css("body"), "changed in another tab")
}

test "each field of a switch's name dialog follows another tab until it's typed in" {
  (first, second) = (open_tab("/"), open_tab("/"))
  fields = ["Name", "Description (optional)"]
  (mine, theirs) = (each(fields), each(fields))
  for tab in [first, second] {
    tab.click("Edit switch")
    tab.click("Rename")
  }

  first.type(mine, "Mine")
  second.type(theirs, "Theirs")
  second.click("Save")
  first.click("Save")
  second.click("Rename")
  expect second.value(mine) == "Mine"
  expect theirs == mine or second.value(theirs) == "Theirs"
}
