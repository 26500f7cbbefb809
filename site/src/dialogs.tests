import test_tabs { BrowserTab, css, open_tab }
import ./helpers { Control, add_switch, figures, open_busy_tab, open_file, use_control }

with test_tabs

test "a yes to removing one switch doesn't remove another that has taken its place" {
  (first, second) = (open_tab("/"), open_tab("/"))
  use_control(first, :add)
  first.click("Remove")
  second.click("Discard")
  add_switch(second, "Quizzes")
  expect first.is_visible("Remove Polls in the trial?")
  first.click("Remove it")
  expect figures(second, "Quizzes") == ["+1,000", "1,000"]
}

test "renaming keeps a description that another tab has written meanwhile" {
  (first, second) = (open_tab("/"), open_tab("/"))
  for tab in [first, second] {
    tab.click("Edit switch")
    tab.click("Rename")
  }

  first.type("Name", "Clips")
  second.type("Description (optional)", "Short videos.")
  second.click("Save")
  first.click("Save")
  expect second.texts(css(".identity p")) == ["Short videos."]
  expect figures(second, "Clips") == ["61"]
}

table Question | yes: Str {
  remove       | "Remove it"
  start_over   | "Replace them"
  open_file    | "Replace it"
}

fn ask(tab: BrowserTab, question: Question) {
  match question {
    :remove => tab.click("Remove")
    :start_over => {
      tab.click("Start over")
      tab.click("Start with no switches")
    }
    :open_file => open_file(tab, `{"switches": []}`)
  }
}

test "a yes counts only for the switches as they were when the question was asked" {
  set_time_limit(240s)
  (first, second) = (open_busy_tab(), open_tab("/"))
  second.click("Edit switch")
  question = each(Question.all)
  ask(first, question)
  use_control(second, each(Control.link, Control.rename, Control.apply))
  saved = second.stored(:unsent, "switches")
  first.click(question.yes)
  expect first.stored(:unsent, "switches") == saved
  expect first.has_text(css("body"), "changed in another tab")
}

test "each field of a switch's name dialog follows another tab until it's typed in" {
  (first, second) = (open_tab("/"), open_tab("/"))
  fields = ["Name", "Description (optional)"]
  (mine, theirs) = (each(fields), each(fields))
  for tab in [first, second] {
    tab.click("Edit switch")
    tab.click("Rename")
  }

  first.type(mine, "Mine")
  second.type(theirs, "Theirs")
  second.click("Save")
  first.click("Save")
  second.click("Rename")
  expect second.value(mine) == "Mine"
  expect theirs == mine or second.value(theirs) == "Theirs"
}
