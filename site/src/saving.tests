import json
import test_tabs { BrowserTab, css, open_blank_tab, open_tab }
import ./helpers { Control, figures, open_busy_tab, use_control }
import ./rules/board { Board }
import ./rules/boards { Boards }
import ./rules/example { example }
import ./rules/switch { Switch }

with test_tabs

// A test can't kill the browser. `:unsent` is the one area whose latest saves outlast that.
test "an applied trial is saved where it outlasts a crash" {
  tab = open_tab("/")
  tab.click("Try it without that rule")
  tab.click("Apply")
  expect tab.stored_keys(:unsent) == ["switches"]
}

test "whichever control is used, it saves there and nowhere else" {
  set_time_limit(240s)
  tab = open_busy_tab()
  before = tab.stored(:unsent, "switches")
  use_control(tab, each(Control.all))
  expect tab.stored(:unsent, "switches") != before
  expect tab.stored_keys(:local).is_empty()
}

fn open_with_earlier_save(text: Str) -> BrowserTab {
  tab = open_blank_tab()
  tab.store(:local, "switches", text)
  tab.visit("/")
  tab
}

test "what an earlier version saved is shown, edited and kept" {
  text = json.encode(Boards.releasing(Board.of([Switch { id: 1, name: "Polls" }])))
  tab = open_with_earlier_save(text)
  expect figures(tab, "Polls") == ["1,000"]
  tab.click("Edit switch")
  tab.click("Enabled")
  tab.reload()
  expect figures(tab, "Polls") == ["−1,000", "0"] and tab.stored(:local, "switches") == text
}

test "the page says if that can't be read, until something is saved" {
  tab = open_with_earlier_save("nonsense")
  expect tab.has_text(css(".alert"), "couldn’t be read")
  tab.click("Try it without that rule")
  expect tab.count(css(".alert")) == 0 and tab.stored(:local, "switches") == "nonsense"
}

// What another tab would save, once it had added Polls and applied that.
fn release_with_polls() -> Text {
  json.encode(Boards.releasing(example.with_switch(Switch { id: 13, name: "Polls" })))
}

// A tab that's frozen, or in the back/forward cache, can miss another's save.
test "Apply in a tab that missed another's release doesn't erase that release" {
  tab = open_tab("/")
  tab.click("Try it without that rule")
  tab.store(:unsent, "switches", release_with_polls(), is_heard: false)
  tab.click("Apply")
  tab.reload()
  expect figures(tab, "Polls") == ["1,000"]
}

test "no control saves over a change that its tab hasn't shown" {
  set_time_limit(240s)
  tab = open_busy_tab()
  tab.store(:unsent, "switches", release_with_polls(), is_heard: false)
  use_control(tab, each(Control.all))
  expect tab.stored(:unsent, "switches") == release_with_polls()
  expect figures(tab, "Polls") == ["1,000"] and tab.has_text(css("body"), "changed in another tab")
}

test "after such a refusal, the range's fields are right and a typed name can be sent again" {
  tab = open_busy_tab()
  before = tab.stored(:unsent, "switches")
  tab.store(:unsent, "switches", release_with_polls(), is_heard: false)
  use_control(tab, :range)
  expect tab.value("Last number") == "50"

  tab.store(:unsent, "switches", before, is_heard: false)
  use_control(tab, :slider)
  expect tab.value("End of range") == "50"

  tab.store(:unsent, "switches", release_with_polls(), is_heard: false)
  use_control(tab, :rename)
  tab.click("Save")
  expect figures(tab, "Clips") == ["61"] and figures(tab, "Polls") == ["1,000"]
}

test "changes that couldn't be saved aren't taken for another tab's" {
  tab = open_tab("/")
  tab.click("Try it without that rule")
  tab.set_storage_full(true)
  tab.click("Apply")
  tab.click("Try Ranked feed without “Holdout is off”")
  expect figures(tab, "Media pipeline") == ["1,000"]
  expect figures(tab, "Ranked feed") == ["+100", "900"]
}
