import test_tabs { open_tab }

with test_tabs

// A test can't kill the browser. `:unsent` is the one area whose latest saves outlast that.
test "an applied trial is saved where it outlasts a crash" {
  tab = open_tab("/")
  tab.click("Try it without that rule")
  tab.click("Apply")
  expect tab.stored_keys(:unsent) == ["switches"]
}
