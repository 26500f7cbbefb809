import test_tabs { open_tab }
import ./helpers { Control, open_editor, saved, use_control }
import ./rules/example { example }

with test_tabs

test "each control changes the trial, and the release only changes with Apply" {
  set_time_limit(240s)
  tab = open_editor()
  var trial = copy example
  for control in Control.all.filter(control => control.is_edit) {
    use_control(tab, control)
    expect saved(tab).released == example and saved(tab).trial.listed() != trial.listed()
    trial = saved(tab).trial
  }

  tab.click("Apply")
  expect saved(tab).released == trial and saved(tab).trial == trial
}

test "an edit in one tab keeps what another has just applied" {
  (first, second) = (open_tab("/"), open_tab("/"))
  second.click("Edit switch")
  first.click("Try it without that rule")
  first.click("Apply")
  applied = saved(first).released
  second.click("Enabled")
  expect saved(first).released == applied and applied != example
  expect not saved(first).trial.get(1).is_enabled
}

test "starting over changes nothing if it's canceled" {
  tab = open_tab("/")
  tab.click("Try it without that rule")
  before = saved(tab)
  tab.click("Start over")
  tab.click("Start with no switches")
  tab.press("escape")
  expect saved(tab) == before
}
