import test_tabs { css, open_tab, role, wait }
import ./helpers { find_user, open_as_trial, saves_data, someone, suits_stories }

with test_tabs

test "the page opens on someone who is blocked two links down" {
  tab = open_tab("/")
  person = someone(it => it.number == 23 and it.platform == :ios and it.version == :v9)
  name = person.first_name()
  expect tab.texts(css(".verdict")) == ["Stories is off for {name}"]
  expect tab.texts(css(".cause .switch-link")) == ["Stories", "New camera", "Media pipeline"]
  expect tab.texts(css(".cause p")) == [
    "It needs New camera to be on.",
    "It needs Media pipeline to be on.",
    "It’s rolled out to 36–100, and {name}’s number is 23.",
  ]
  expect tab.is_visible("That’s the only rule in {name}’s way.")
  expect tab.attribute(css(".picked"), "cx") == "225"
}

test "an exclusion is followed to why the other switch is on, and other obstacles are listed" {
  tab = open_tab("/")
  person = someone(
    it => 46 <= it.number <= 50 and saves_data(it) and it.country == :india and it.version == :v9
  )
  name = person.first_name()
  find_user(tab, person)
  expect tab.texts(css(".profile p")) == ["Android · India · {person.plan.label} · v9"]
  expect tab.texts(css(".cause .badge")) == ["off", "on"]
  expect tab.texts(css(".cause p")) == [
    "It needs Data saver to be off, but Data saver is on for {name}.",
    "{name} is on Android and in India.",
  ]
  expect tab.texts(css(".others p"))
    == ["It needs Holdout to be off, but Holdout is on for {name}."]
  expect tab.count(css(".only")) == 0
}

test "clicking a dot picks that person, and someone who has the switch sees why" {
  tab = open_tab("/")
  person =
    someone(it => it.number == 44 and suits_stories(it) and it.version == :v8 and it.plan == :free)
  tab.click(css(`circle[data-tip^="` + person.name + `,"]`))
  expect tab.texts(css(".verdict")) == ["Stories is on for {person.first_name()}"]
  expect tab.texts(css(".cause .switch-link"))
    == ["Stories", "New camera", "Media pipeline", "Ranked feed"]
  expect tab.texts(css(".cause p"))[3]
    == "{person.first_name()}’s number is within 1–90. Holdout is off."
  expect tab.texts(css(".feature.is-on"))
    == ["Stories is on", "New camera is on", "Media pipeline is on", "Ranked feed is on"]
}

test "an audience condition names what the person has instead" {
  tab = open_tab("/")
  person = someone(it => it.number == 40 and it.platform == :web)
  find_user(tab, person)
  expect tab.texts(css(".cause p"))
    == ["It’s only for iOS or Android, and {person.first_name()} is on Web."]
}

test "the buttons pick someone of the kind that they say, if there is anyone" {
  set_time_limit(120s)
  tab = open_tab("/")
  for _ in 0..3 {
    tab.click("Someone who gets it")
    expect tab.has_text(css(".verdict"), "Stories is on")
    tab.click("Someone blocked")
    expect tab.has_text(css(".verdict"), "Stories is off")
    expect (tab.texts(css(".rollout-number b"))[0].to_int() else 0) is 1..=50
  }

  tab.click("Open Holdout")
  expect tab.is_disabled("Someone blocked")
  tab.type("Find a user", "zzz")
  expect tab.is_visible("Nobody has that name.")
}

test "a full name picks that user, and not one whose name contains it" {
  tab = open_tab("/")
  tab.type("Find a user", "Ana Park")
  expect tab.texts(role(:option)) == ["Ana Park no. 48", "Dana Park no. 44"]
  tab.press("enter")
  expect tab.texts(css(".profile h2, .rollout-number b")) == ["Ana Park", "48"]
  expect tab.texts(css(".verdict")) == ["Stories is off for Ana"]
  expect tab.texts(css(".cause p"))
    == ["It needs New camera to be on.", "It’s only for v8 or v9, and Ana is on v7."]

  tab.type("Find a user", " lara novak ")
  tab.press("enter")
  expect tab.texts(css(".profile h2, .rollout-number b")) == ["Lara Novak", "73"]
}

test "names that begin with what's typed are listed before the others" {
  tab = open_tab("/")
  for (typed, first) in [
    ("ana p", "Ana Patel, Ana Park, Dana Patel, Dana Park"),
    ("Park", "Lucas Park"),
  ] {
    tab.type("Find a user", typed)
    names = tab.texts(role(:option)).map(row => Text(row.cut_text(" no. ").0))
    expect names.join(", ").starts_with(first)
  }
}

test "the table says where each user is stopped, and picks one" {
  tab = open_tab("/")
  tab.click("Users")
  cases = [
    (someone(it => it.number == 36 and suits_stories(it)), "Gets it"),
    (someone(it => it.number == 35 and suits_stories(it)), "Stopped at Media pipeline"),
    (someone(it => it.number == 51), "Stopped at Stories"),
  ]
  for (person, result) in cases {
    tab.type(css(".details input[type=search]"), person.name)
    wait(1s)
    expect tab.texts(css("tbody td")) == [
      person.name,
      "{person.number}",
      person.platform.label,
      person.country.label,
      person.plan.label,
      person.version.label,
      result,
    ]
    tab.click(css("tbody button"))
    expect tab.texts(css(".profile h2")) == [person.name]
  }
}

test "a filter on a result that a trial does away with can be cleared" {
  set_time_limit(120s)
  tab = open_tab("/")
  tab.click("Users")
  tab.click("Filter by Result")
  tab.click(css("label", text: "Stopped at Media pipeline 191"))
  tab.press("escape")
  expect tab.is_visible("1–25 of 191")
  tab.click("Try it without that rule")
  expect tab.count(css("tbody .switch-link")) == 0
  tab.click(css(".filters > button", text: "Clear"))
  expect tab.is_visible("1–25 of 1,000")
}

test "a rule isn't called the only one in someone's way if lifting it would leave them out" {
  tab = open_tab("/")
  name = someone(it => it.number == 23 and it.platform == :ios and it.version == :v9).first_name()
  open_as_trial(
    tab,
    `{"name": "A", "needs": {"B": "on", "C": "on"}}, {"name": "B", "enabled": false}, {"name": "C", "needs": {"B": "off"}}`,
  )
  expect tab.texts(css(".root p")) == ["It’s disabled for everyone."]
  expect tab.texts(css(".others .switch-link")) == ["C"] and tab.count(css(".only")) == 0
  expect tab.texts(css(".others p"))
    == ["It needs B to be off, but B would be on for {name} once the other rules were lifted."]

  tab.click("Trail")
  tab.click("Try B without “Disabled for everyone”")
  expect tab.texts(css(".root p")) == ["It needs B to be off, but B is on for {name}."]
  expect tab.texts(css(".only")) == ["That’s the only rule in {name}’s way."]
  tab.click("Try C without “B is off”")
  expect tab.texts(css(".verdict")) == ["A is on for {name}"]
  expect tab.count(css(".only, .others")) == 0
}

test "an exclusion that stops someone says that the other switch is on" {
  tab = open_tab("/")
  find_user(tab, someone(it => it.name == "Hana Gupta"))
  expect tab.texts(css(".cause p"))[0]
    == "It needs Data saver to be off, but Data saver is on for Hana."
}

test "an exclusion that would stop someone later says that the other switch would be on" {
  tab = open_tab("/")
  open_as_trial(
    tab,
    `{"name": "Editor", "rollout": {"low": 1, "high": 10}}, {"name": "Lite mode", "needs": {"Editor": "on"}}, {"name": "Polls", "needs": {"Editor": "on", "Lite mode": "off"}}`,
  )
  tab.click("Open Polls")
  find_user(tab, someone(it => it.name == "Dana Park"))
  expect tab.texts(css(".root p")) == ["It’s rolled out to 1–10, and Dana’s number is 44."]
  expect tab.texts(css(".others .switch-link")) == ["Polls"]
  expect tab.texts(css(".others p")) == [
    "It needs Lite mode to be off, but Lite mode would be on for Dana once the other rules were lifted.",
  ]
}
