import json
import test_tabs { BrowserTab, open_tab, role }
import ./helpers { open_file }
import ./rules/boards { Boards }
import ./rules/example { example }

with test_tabs

fn saved(tab: BrowserTab) -> Boards {
  json.decode<Boards>(tab.stored(:local, "switches") else panic("an edit was saved"))
}

type Control =
  | lift
  | range
  | slider
  | audience
  | enabled
  | link
  | unlink
  | rename
  | add
  | remove
  | file

fn use_control(tab: BrowserTab, control: Control) {
  match control {
    :lift => tab.click("Try it without that rule")
    :range => {
      tab.type("Last number", "70")
      tab.press("enter")
    }
    :slider => {
      tab.type("End of range", "60")
      tab.type("End of range", "80")
    }
    :audience => tab.click("Japan")
    :enabled => tab.click("Enabled")
    :link => {
      tab.click("Add exclusion")
      tab.click(role(:menuitem, "Holdout"))
    }
    :unlink => tab.click("Remove the link to New camera")
    :rename => {
      tab.click("Rename")
      tab.type("Name", "Clips")
      tab.click("Save")
    }
    :add => {
      tab.click("New switch")
      tab.type("Name", "Polls")
      tab.click("Add")
    }
    :remove => {
      tab.click("Remove")
      tab.click("Remove it")
    }
    :file => open_file(tab, `{"switches": [{"name": "Stories"}]}`)
  }
}

test "each control changes the trial, and the release only changes with Apply" {
  set_time_limit(240s)
  tab = open_tab("/")
  tab.click("Edit switch")
  var trial = copy example
  for control in Control.all {
    use_control(tab, control)
    expect saved(tab).released == example and saved(tab).trial.listed() != trial.listed()
    trial = saved(tab).trial
  }

  tab.click("Apply")
  expect saved(tab).released == trial and saved(tab).trial == trial
}

test "an edit in one tab keeps what another has just applied" {
  (first, second) = (open_tab("/"), open_tab("/"))
  second.click("Edit switch")
  first.click("Try it without that rule")
  first.click("Apply")
  applied = saved(first).released
  second.click("Enabled")
  expect saved(first).released == applied and applied != example
  expect not saved(first).trial.get(1).is_enabled
}

test "starting over changes nothing if it's canceled" {
  tab = open_tab("/")
  tab.click("Try it without that rule")
  before = saved(tab)
  tab.click("Start over")
  tab.click("Start with no switches")
  tab.press("escape")
  expect saved(tab) == before
}
