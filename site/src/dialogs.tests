import test_tabs { css, open_tab }
import ./helpers { figures, use_control }

with test_tabs

test "a yes to removing one switch doesn't remove another that has taken its place" {
  (first, second) = (open_tab("/"), open_tab("/"))
  use_control(first, :add)
  first.click("Remove")
  second.click("Discard")
  second.click("New switch")
  second.type("Name", "Quizzes")
  second.click("Add")
  expect first.is_visible("Remove Polls in the trial?")
  first.click("Remove it")
  expect figures(second, "Quizzes") == ["+1,000", "1,000"]
}

test "renaming keeps a description that another tab has written meanwhile" {
  (first, second) = (open_tab("/"), open_tab("/"))
  for tab in [first, second] {
    tab.click("Edit switch")
    tab.click("Rename")
  }

  first.type("Name", "Clips")
  second.type("Description (optional)", "Short videos.")
  second.click("Save")
  first.click("Save")
  expect second.texts(css(".identity p")) == ["Short videos."]
  expect figures(second, "Clips") == ["61"]
}
