import json
import test_tabs { BrowserTab, css, open_blank_tab, open_tab }
import ./helpers { Control, figures, headline, open_busy_tab, open_editor, saved, use_control }
import ./rules/board { Board }
import ./rules/boards { Boards }
import ./rules/example { example }
import ./rules/switch { Switch }

with test_tabs

// A test can't kill the browser. `:unsent` is the one area whose latest saves outlast that.
test "an applied trial is saved where it outlasts a crash" {
  tab = open_tab("/")
  tab.click("Try it without that rule")
  tab.click("Apply")
  expect tab.stored_keys(:unsent) == ["switches"]
}

test "whichever control is used, it saves there and nowhere else" {
  set_time_limit(240s)
  tab = open_busy_tab()
  before = tab.stored(:unsent, "switches")
  use_control(tab, each(Control.all))
  expect tab.stored(:unsent, "switches") != before
  expect tab.stored_keys(:local).is_empty()
}

fn open_with_earlier_save(text: Str) -> BrowserTab {
  tab = open_blank_tab()
  tab.store(:local, "switches", text)
  tab.visit("/")
  tab
}

test "what an earlier version saved is shown, edited and kept" {
  text = json.encode(Boards.releasing(Board.of([Switch { id: 1, name: "Polls" }])))
  tab = open_with_earlier_save(text)
  expect figures(tab, "Polls") == ["1,000"]
  tab.click("Edit switch")
  tab.click("Enabled")
  tab.reload()
  expect figures(tab, "Polls") == ["−1,000", "0"] and tab.stored(:local, "switches") == text
}

test "the page says if that can't be read, until something is saved" {
  tab = open_with_earlier_save("nonsense")
  expect tab.has_text(css(".alert"), "couldn’t be read")
  tab.click("Try it without that rule")
  expect tab.count(css(".alert")) == 0 and tab.stored(:local, "switches") == "nonsense"
}

test "changes that couldn't be saved aren't taken for another tab's" {
  tab = open_tab("/")
  tab.click("Try it without that rule")
  tab.set_storage_full(true)
  tab.click("Apply")
  tab.click("Try Ranked feed without “Holdout is off”")
  expect figures(tab, "Media pipeline") == ["1,000"]
  expect figures(tab, "Ranked feed") == ["+100", "900"]
}

test "each control changes the trial, and the release only changes with Apply" {
  set_time_limit(240s)
  tab = open_editor()
  var trial = copy example
  for control in Control.all.filter(control => control.is_edit) {
    use_control(tab, control)
    expect saved(tab).released == example and saved(tab).trial.listed() != trial.listed()
    trial = saved(tab).trial
  }

  tab.click("Apply")
  expect saved(tab).released == trial and saved(tab).trial == trial
}

test "a trial and its people are the same after a reload" {
  tab = open_tab("/")
  tab.click("Try it without that rule")
  profile = tab.texts(css(".profile"))
  tab.reload()
  expect figures(tab, "Stories") == ["+191", "252"]
  expect tab.texts(css(".profile")) == profile
}

test "a trial still works when nothing can be saved" {
  tab = open_tab("/")
  tab.set_storage_full(true)
  tab.click("Try it without that rule")
  expect figures(tab, "Media pipeline") == ["+350", "1,000"]
}

test "saved switches that can't be read give way to the example, and the page says so" {
  tab = open_tab("/")
  tab.click("Try it without that rule")
  text = tab.stored(:unsent, "switches") else panic("the trial was saved")
  tab.store(:unsent, "switches", text.replace(`"target":3`, `"target":1`))
  tab.reload()
  expect headline(tab) == "Stories is rolled out to 500 people. Only 61 get it."
  expect tab.has_text(css(".alert"), "couldn’t be read")
}

test "the next save ends that warning, and keeps the unread text under another key" {
  tab = open_tab("/")
  tab.store(:unsent, "switches", "nonsense")
  tab.reload()
  expect figures(tab, "Stories") == ["61"] and tab.has_text(css(".alert"), "couldn’t be read")
  tab.click("Try it without that rule")
  expect tab.count(css(".alert")) == 0 and tab.stored(:unsent, "switches.unread") == "nonsense"
}
