import test_tabs { css, open_tab }
import ./helpers { bar, headline, open_as_trial, report, saves_data }
import ./rules/sample { everyone }

with test_tabs

test "README.md's example runs as shown" {
  set_time_limit(120s)
  tab = open_tab("/")
  expect headline(tab) == "Stories is rolled out to 500 people. Only 61 get it."
  expect tab.has_text(css(".headline p"), "“Rollout number 36–100” stops 191 people.")
  expect tab.texts(css(".profile h2, .rollout-number b")) == ["Ana Singh", "23"]
  expect tab.texts(css(".cause .switch-link")) == ["Stories", "New camera", "Media pipeline"]

  tab.click("Try it without that rule")
  expect bar(tab) == ["350 people gain something, and 254 lose something"]
  tab.click("See who")
  for row in ["Status notes 939 → 748", "Classic camera 403 → 149", "Retro filters 136 → 45"] {
    expect report(tab).has(row)
  }

  tab.click("91 lose Retro filters")
  expect tab.count(css(".names button")) == 91
  tab.click("Apply")
  expect headline(tab) == "Stories is rolled out to 500 people. 252 get it."
}

test "the first screen says how few get Stories, and where the rest are lost" {
  tab = open_tab("/")
  expect tab.texts(css("h1")) == ["Stories is rolled out to 500 people. Only 61 get it."]

  // The trail is worked out again here, straight from the example's rules.
  in_range = everyone.filter(person => person.number <= 50)
  on_phones = in_range.filter(person => person.platform != :web)
  not_saving = on_phones.filter(person => not saves_data(person))
  up_to_date = not_saving.filter(person => person.version != :v7)
  on_pipeline = up_to_date.filter(person => person.number >= 36)
  not_held_out = on_pipeline.filter(person => person.number < 46)
  left = [
    in_range,
    on_phones,
    not_saving,
    not_saving,
    up_to_date,
    on_pipeline,
    on_pipeline,
    not_held_out,
  ]

  expect tab.texts(css(".level .rule")) == [
    "Rollout number 1–50", "Platform is iOS or Android", "Data saver is off", "Any rollout number",
    "App version is v8 or v9", "Rollout number 36–100", "Rollout number 1–90", "Holdout is off",
  ]
  expect tab.texts(css(".level .left")) == left.map(people => "{people.size}")
  drop = up_to_date.size - on_pipeline.size
  expect tab.texts(css(".level .stopped"))[5] == "−{drop}"
  expect tab.texts(css(".headline p")) == [
    "The biggest drop is at Media pipeline, where “Rollout number 36–100” stops {drop} people. If it alone were lifted, 191 would gain Stories. Try it without that rule",
  ]
  expect tab.texts(css(".place small"))
    == ["the central switch", "needed by Stories", "needed by New camera", "needed by Stories"]
}

test "each row says how many its rule's lifting would gain, and so does the headline" {
  tab = open_tab("/")
  expect tab.texts(css(".level .would-gain"))
    == ["+177", "+8", "+15", "0", "+12", "+191", "0", "+20"]
  expect tab.count(css(".lift button")) == 6

  // Here the biggest drop and its gain differ.
  gain =
    everyone.count(person => person.number <= 45 and person.version != :v7 and saves_data(person))
  tab.click("Try it without that rule")
  expect tab.has_text(
    css(".headline p"),
    "stops 110 people. If it alone were lifted, {gain} would gain Stories.",
  )
  tab.click("Try it without that rule")
  expect tab.has_text(css("h1"), "{252 + gain} get it.")
}

test "a rule that stops nobody has a flask if lifting it would gain someone" {
  tab = open_tab("/")
  open_as_trial(
    tab,
    `{"name": "Polls", "needs": {"Editor": "on", "Lite mode": "off"}}, {"name": "Editor", "rollout": {"low": 1, "high": 10}}, {"name": "Lite mode", "needs": {"Editor": "off"}}`,
  )
  tab.click("Apply")
  tab.click("Trail")
  expect tab.texts(css(".level .rule"))
    == ["Any rollout number", "Lite mode is off", "Rollout number 1–10"]
  expect tab.texts(css(".level .stopped")) == ["0", "−900", "0"]
  expect tab.texts(css(".level .would-gain")) == ["0", "0", "+900"]
  expect tab.has_text(
    css(".headline p"),
    "stops 900 people. If it alone were lifted, 0 would gain Polls.",
  )
  expect tab.count(css(".lift button")) == 2
  tab.click("Try Editor without “Rollout number 1–10”")
  expect tab.has_text(css("h1"), "They all get it.")
}

test "a switch can be opened from the list or from the trail" {
  tab = open_tab("/")
  tab.click(css(".place .switch-link", text: "Media pipeline"))
  expect tab.texts(css("h1")) == ["Media pipeline is rolled out to 650 people. They all get it."]
  expect tab.is_visible("Nothing else stands in their way.")
  tab.click("Open Ranked feed")
  expect tab.texts(css("h1")) == ["Ranked feed is rolled out to 900 people. 800 get it."]
  expect tab.texts(css(".entry .reach"))[..6]
    == ["61", "540", "650", "800", "{everyone.count(saves_data)}", "100"]
}

test "an exclusion says who has the other switch, and can be followed there" {
  tab = open_tab("/")
  expect tab.texts(css(".excluded"))
    == ["Data saver is on for Android · Brazil, India or Nigeria", "Holdout is on for no. 46–55"]
  tab.click("Open Classic camera")
  expect tab.texts(css(".excluded")) == ["New camera is on for v8 or v9 · if Media pipeline is on"]
  tab.click(css(".excluded .switch-link"))
  expect tab.texts(css(".place .switch-link")) == ["New camera", "Media pipeline"]
}

test "random clicking and typing breaks nothing" {
  set_time_limit(240s)
  for panel in ["One user", "Edit switch"] {
    tab = open_tab("/", browser: panel)
    tab.click(panel)
    tab.run_random_steps(60)
  }
}
