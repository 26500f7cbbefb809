import test_tabs { open_tab }
import ./helpers { Control, open_busy_tab, use_control }

with test_tabs

// A test can't kill the browser. `:unsent` is the one area whose latest saves outlast that.
test "an applied trial is saved where it outlasts a crash" {
  tab = open_tab("/")
  tab.click("Try it without that rule")
  tab.click("Apply")
  expect tab.stored_keys(:unsent) == ["switches"]
}

test "whichever control is used, it saves there and nowhere else" {
  set_time_limit(240s)
  tab = open_busy_tab()
  before = tab.stored(:unsent, "switches")
  use_control(tab, each(Control.all))
  expect tab.stored(:unsent, "switches") != before
  expect tab.stored_keys(:local).is_empty()
}
