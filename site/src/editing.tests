import test_tabs { BrowserTab, css, open_tab, role, wait }
import ./helpers {
  bar, bottom_of, changes, desktop, figures, headline, open_editor, saves_data, suits_stories,
}
import ./rules/sample { everyone }

with test_tabs

fn enter(tab: BrowserTab, field: Str, text: Str) {
  tab.type(field, text)
  tab.press("enter")
}

test "a prerequisite can be widened while the central switch stays in view" {
  tab = open_tab("/")
  tab.click("Change Media pipeline")
  tab.type("Start of range", "21")
  gained = everyone.count(person => 21 <= person.number <= 35 and suits_stories(person))
  expect headline(tab)
    == "In this trial, Stories is rolled out to 500 people. Only {61 + gained} get it."
  expect figures(tab, "Media pipeline") == ["+150", "800"] and tab.value("First number") == "21"
  expect tab.texts(css("aside h3 span")) == ["800 people"]

  tab.click("Discard")
  expect tab.value("First number") == "36" and tab.value("Start of range") == "36"
}

test "a whole drag of the slider is one step to undo" {
  tab = open_editor(name: "Holdout")
  box = tab.bounding_box("End of range")
  tab.point_at("End of range", box.width / 2.0, box.height / 2.0)
  tab.pointer_down()
  for part in [0.6, 0.7, 0.8] {
    tab.point_at("End of range", box.width * part, box.height / 2.0)
  }

  tab.pointer_up()
  expect tab.value("Last number") != "55"
  tab.click("Undo")
  expect tab.value("Last number") == "55" and tab.is_disabled("Undo")
}

test "each arrow key on the slider is a step of its own" {
  tab = open_editor()
  for _ in 0..3 { tab.press_in("End of range", "right") }
  expect tab.value("Last number") == "53"
  for number in ["52", "51", "50"] {
    tab.click("Undo")
    expect tab.value("Last number") == number
  }

  expect tab.is_disabled("Undo")
}

test "a typed range that makes no sense changes nothing until it does" {
  tab = open_editor(name: "Holdout")
  for text in ["", "abc", "0", "101", "4.5", "70"] {
    enter(tab, "First number", text)
    expect tab.has_text(css(".problem"), "The range is still 46–55.")
      and figures(tab, "Holdout") == ["100"]
  }

  enter(tab, "Last number", "72")
  expect tab.count(css(".problem")) == 0 and figures(tab, "Holdout") == ["+30", "−100", "30"]
}

test "a half-typed range doesn't follow the editor to another switch" {
  tab = open_editor(name: "Holdout")
  enter(tab, "First number", "70")
  tab.click("Open Live video")
  expect tab.value("First number") == "21" and tab.count(css(".problem")) == 0
}

test "an audience is narrowed and opened again, which ends the trial" {
  tab = open_editor(name: "Holdout")
  for group in ["Japan", "Germany", "Free"] { tab.click(group) }
  left = everyone.count(
    person => 46 <= person.number <= 55
      and person.country is :japan | :germany
      and person.plan == :free
  )
  expect figures(tab, "Holdout") == ["−{100 - left}", "{left}"]
  tab.click("Any country")
  tab.click("Free")
  expect figures(tab, "Holdout") == ["100"] and not tab.is_visible("Apply")
}

test "disabling a prerequisite takes away all that needs it, and the chain says so" {
  tab = open_editor(name: "Media pipeline")
  tab.click("Enabled")
  expect headline(tab) == "In this trial, Stories is rolled out to 500 people. Nobody gets it."
  tab.click("One user")
  expect tab.texts(css(".root p")) == ["It’s disabled for everyone."]
}

test "a link can be added, turned round and removed" {
  set_time_limit(120s)
  tab = open_editor(name: "Holdout")
  tab.click("Add prerequisite")
  tab.click(role(:menuitem, "Data saver"))
  saving = everyone.count(person => 46 <= person.number <= 55 and saves_data(person))
  expect figures(tab, "Holdout").last() == "{saving}"
  tab.click("Data saver must be off")
  expect figures(tab, "Holdout").last() == "{100 - saving}"
  tab.click("Remove the link to Data saver")
  expect figures(tab, "Holdout") == ["100"]
  tab.click("Add exclusion")
  tab.click(role(:menuitem, "Data saver"))
  expect figures(tab, "Holdout").last() == "{100 - saving}"
}

test "a link that would close a loop is refused, and the loop is spelled out" {
  tab = open_editor(name: "Media pipeline")
  tab.click("Add exclusion")
  tab.click(role(:menuitem, "Story ads"))
  expect tab.texts(css(".problem")) == [
    "Media pipeline can’t depend on itself: Media pipeline → Story ads → Stories → New camera → Media pipeline.",
  ]
  expect tab.is_disabled("Undo")
  tab.click("Enabled")
  expect tab.count(css(".problem")) == 0
}

test "a new switch needs a name of its own, and starts out on for everyone" {
  tab = open_tab("/")
  tab.click("New switch")
  tab.click("Add")
  expect tab.texts(css(".problem")) == ["A switch needs a name."]
  enter(tab, "Name", "stories ")
  expect tab.texts(css(".problem")) == ["There’s already a switch called Stories."]
  tab.click("Cancel")
  expect tab.is_disabled("Undo")

  tab.click("New switch")
  expect tab.value("Name") == ""
  enter(tab, "Name", " Polls ")
  expect figures(tab, "Polls") == ["+1,000", "1,000"] and tab.is_checked("Enabled")
  expect headline(tab) == "In this trial, Polls is rolled out to 1,000 people. They all get it."

  // The central switch goes with the trial.
  tab.click("Discard")
  expect headline(tab) == "Stories is rolled out to 500 people. Only 61 get it."
}

test "a renamed switch keeps its people and the links to it" {
  tab = open_editor(name: "Holdout")
  tab.click("Rename")
  enter(tab, "Name", "Holdout")
  expect tab.is_disabled("Undo")
  tab.click("Rename")
  enter(tab, "Name", "Control group")
  expect tab.texts(css(".level .rule")).last() == "Control group is off"
  expect bar(tab) == ["Nobody gains or loses anything"]
}

test "removing a switch warns of the links to it, and a new one doesn't take its place" {
  tab = open_editor(name: "Holdout")
  tab.click("Remove")
  expect tab.is_visible("The links to it from Ranked feed go with it.")
  tab.press("escape")
  expect tab.is_disabled("Undo")
  tab.click("Remove")
  tab.click("Remove it")
  expect figures(tab, "Ranked feed") == ["+100", "900"]

  tab.click("New switch")
  enter(tab, "Name", "Polls")
  tab.click("See who")
  expect changes(tab)
    == ["Ranked feed", "No longer needs Holdout to be off", "Holdout", "Removed", "Polls", "Added"]
  expect tab.is_visible("100 lose Holdout")
}

test "a question's title stands clear of its text" {
  tab = open_editor(window: each(desktop, (320, 640)))
  tab.click("Remove")
  wait(1s)
  gap = tab.bounding_box(css("dialog p")).y - bottom_of(tab, "dialog h2")
  expect 7.0 < gap < 9.0
}
