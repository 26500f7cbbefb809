import test_tabs { css, open_tab, wait }
import ./helpers { bar, bottom_of, changes, figures, headline, suits_stories, use_control }
import ./rules/sample { everyone }

with test_tabs

const as_released = "Stories is rolled out to 500 people. Only 61 get it."

// Those whom only Media pipeline keeps from Stories.
const let_in = everyone.count(person => person.number <= 35 and suits_stories(person))

test "lifting a rule shows who gains the feature, and who loses others" {
  tab = open_tab("/")
  tab.click("Try it without that rule")
  expect headline(tab)
    == "In this trial, Stories is rolled out to 500 people. {61 + let_in} get it."
  expect tab.texts(css(".key li"))[..2] == ["61 keep it", "{let_in} gain it"]
  expect figures(tab, "Stories") == ["+{let_in}", "{61 + let_in}"]
  expect figures(tab, "Holdout") == ["100"]

  upgraded = everyone.filter(
    person => person.number <= 35 and person.platform != :web and person.version != :v7
  )
  paying = upgraded.count(person => person.plan != :free)
  expect figures(tab, "Retro filters") == ["−{paying}", "{136 - paying}"]
  expect bar(tab) == ["350 people gain something, and {upgraded.size} lose something"]

  tab.click("Open Retro filters")
  expect tab.count(css(".crowd > svg .loses")) == paying
}

test "a discarded trial leaves nothing behind, and an applied one becomes the release" {
  tab = open_tab("/")
  tab.click("Try Media pipeline without “Rollout number 36–100”")
  tab.click("Discard")
  expect headline(tab) == as_released and tab.count(css(".delta")) == 0

  tab.click("Try it without that rule")
  tab.click("Apply")
  expect figures(tab, "Stories") == ["{61 + let_in}"] and not tab.is_visible("Discard")
}

test "edits, Apply and Discard can each be undone and redone" {
  tab = open_tab("/")
  expect tab.is_disabled("Undo") and tab.is_disabled("Redo")
  tab.click("Try it without that rule")
  for button in ["Discard", "Apply"] {
    tab.click(button)
    tab.click("Undo")
    expect figures(tab, "Stories") == ["+{let_in}", "{61 + let_in}"]
  }

  tab.click("Undo")
  expect headline(tab) == as_released and tab.is_disabled("Undo")
  tab.click("Redo")
  tab.click("Redo")
  expect figures(tab, "Stories") == ["{61 + let_in}"] and tab.is_disabled("Redo")
}

test "the report names the change, and each person who gains or loses by it" {
  set_time_limit(120s)
  tab = open_tab("/")
  tab.click("Gains and losses")
  expect tab.has_text(css(".empty"), "Nothing is on trial.")
  tab.click("Trail")
  tab.click("Try it without that rule")
  tab.click("See who")
  expect changes(tab) == ["Media pipeline", "Rollout: 36–100 → 1–100"]
  expect tab.texts(css(".impact .switch-link")) == [
    "Stories", "New camera", "Media pipeline", "Story replies", "Story ads", "Status notes",
    "Classic camera", "Retro filters", "Live video",
  ]
  expect tab.texts(css(".totals"))[0] == "61 → {61 + let_in}"
  expect tab.texts(css(".totals"))[5] == "939 → {939 - let_in}"

  gainers = everyone.filter(person => person.number <= 35 and suits_stories(person))
  tab.click("{let_in} gain Stories")
  expect tab.texts(css(".names button")) == gainers.map(person => person.name)
  tab.click("{let_in} gain Stories")

  losers = everyone.filter(
    person => person.number <= 35
      and person.platform != :web
      and person.version != :v7
      and person.plan != :free
  )
  tab.click("{losers.size} lose Retro filters")
  expect tab.texts(css(".names button")) == losers.map(person => person.name)
  tab.click(losers[0].name)
  expect tab.texts(css(".feature:has(.loss)")).has("Retro filters is off lost")
  expect tab.texts(css(".feature:has(.gain)")).has("New camera is on gained")
}

test "the keyboard undoes and redoes too" {
  tab = open_tab("/")
  tab.click("Try it without that rule")
  tab.press("ctrl+z")
  expect headline(tab) == as_released
  tab.press("ctrl+shift+z")
  expect figures(tab, "Media pipeline") == ["+350", "1,000"]
}

test "someone who loses a removed switch sees that among their own" {
  tab = open_tab("/")
  tab.click("Open Holdout")
  tab.click("Edit switch")
  use_control(tab, :remove)
  tab.click("See who")
  tab.click("100 lose Holdout")
  tab.click(css(".names button:first-child"))
  expect tab.texts(css(".feature:has(.loss)"))
    == ["Holdout is off lost", "Status notes is off lost"]
}

test "See who shows the report, and leaves the headline whole or out of sight" {
  set_time_limit(240s)
  tab = open_tab("/")
  tab.click("Try it without that rule")
  for (width, height) in [
    (1440, 900), (1440, 860), (1440, 940), (1440, 700), (1920, 1080), (1280, 720), (1000, 1000),
    (390, 844),
  ] {
    tab.resize(width, height)
    tab.click("Trail")
    tab.click("Open Stories")
    tab.click(css("h1"))
    tab.click("See who")
    wait(1s)
    bar = bottom_of(tab, "header")
    expect tab.bounding_box(css("h1")).y >= bar or bottom_of(tab, ".headline") <= bar
    expect tab.bounding_box(css(".changes")).y >= bar
    expect bottom_of(tab, ".impact:first-child") <= F64(height)
  }
}
