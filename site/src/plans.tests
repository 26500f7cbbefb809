import test_tabs { BrowserTab, css, open_tab }
import ./rules/board { Board }
import ./rules/switch { Link, Range, Switch }
import ./rules/switch_file { write_file }
import ./helpers {
  add_switch, changes, figures, offer, open_as_trial, open_file, refusal, start_over,
  toggle_protection, use_control,
}

with test_tabs

fn open_plan() -> BrowserTab {
  tab = open_tab("/")
  tab.click("Plan")
  tab
}

fn verdict(tab: BrowserTab) -> Text { tab.texts(css(".planner .verdict")).join("") }

fn offer_for(tab: BrowserTab, target: Str) -> List<Text> {
  tab.type("Target", target)
  offer(tab)
}

test "a plan changes nothing until it's tried, and is then one step to undo" {
  set_time_limit(120s)
  tab = open_plan()
  expect offer(tab).is_empty() and tab.count(css(".problem")) == 0
  expect offer_for(tab, "200")
    == ["Stories Rollout: 1–50 → 1–82", "200", "139", "139 people would lose Status notes"]
  expect not tab.is_visible("Discard") and tab.is_disabled("Undo")

  tab.click("Try this plan")
  expect figures(tab, "Stories") == ["+139", "200"] and offer(tab).is_empty()
  expect verdict(tab) == "The target of 200 is met already. Stories reaches 200 people."
  expect tab.is_visible("Discard")
  tab.click("Undo")
  expect not tab.is_visible("Discard") and tab.is_disabled("Undo") and not offer(tab).is_empty()

  expect offer_for(tab, "61").is_empty()
  expect verdict(tab) == "The target of 61 is met already. Stories reaches 61 people."
  expect offer_for(tab, "62")[..2] == ["Stories Rollout: 1–50 → 1–56", "65"]
  for target in ["0", "1001", "2.5"] {
    expect offer_for(tab, target).is_empty() and verdict(tab) == ""
    expect tab.texts(css(".problem")) == ["A target has to be a whole number from 1 to 1,000."]
  }
}

test "larger targets widen more ranges, until they're out of reach" {
  set_time_limit(120s)
  tab = open_plan()
  expect offer_for(tab, "250") == [
    "Stories Rollout: 1–50 → 1–92",
    "Ranked feed Rollout: 1–90 → 1–92",
    "252",
    "197",
    "191 people would lose Status notes",
  ]
  expect offer_for(tab, "300") == [
    "Stories Rollout: 1–50 → 1–100",
    "Media pipeline Rollout: 36–100 → 35–100",
    "Ranked feed Rollout: 1–90 → 1–100",
    "304",
    "287",
    "243 people would lose Status notes",
    "8 people would lose Classic camera",
    "3 people would lose Retro filters",
  ]
  expect verdict(tab) == "This is the gentlest way to reach 300."
  expect offer_for(tab, "500")[..5] == [
    "Stories Rollout: 1–50 → 1–100", "Media pipeline Rollout: 36–100 → 1–100",
    "Ranked feed Rollout: 1–90 → 1–100", "490", "627",
  ]
  expect verdict(tab)
    == "The target of 500 is out of reach. The most that an allowed plan reaches is 490, and this is the gentlest way there."

  tab.click("Try this plan")
  expect figures(tab, "Stories") == ["+429", "490"]
  tab.click("Undo")
  expect tab.is_disabled("Undo")
}

test "a plan spares a protected switch, before that tick is applied and after" {
  set_time_limit(120s)
  tab = open_plan()
  tab.type("Target", "300")
  toggle_protection(tab, "Retro filters")
  if each(false, true) { tab.click("Apply") }
  expect offer(tab)[..4]
    == ["Stories Rollout: 1–50 → 1–100", "Ranked feed Rollout: 1–90 → 1–100", "299", "277"]
  expect verdict(tab).contains("out of reach. The most that an allowed plan reaches is 299,")
  tab.click("Try this plan")
  tab.click("Apply")
  expect figures(tab, "Stories") == ["299"] and figures(tab, "Retro filters") == ["136"]
}

test "a held range stays as it is, even if nothing can then be offered" {
  set_time_limit(120s)
  tab = open_plan()
  tab.click("Hold Stories")
  shown = offer_for(tab, "200")
  expect shown[..3] == ["Media pipeline Rollout: 36–100 → 11–100", "202", "250"]
  expect shown.has("62 people would lose Retro filters")
  toggle_protection(tab, "Retro filters")
  expect offer(tab).is_empty()
  expect verdict(tab)
    == "The target of 200 is out of reach. The most is 61, since no allowed plan gives Stories to anyone new."

  tab.click("Trail")
  tab.click("Plan")
  tab.click("Hold Stories")
  expect offer(tab)[0] == "Stories Rollout: 1–50 → 1–82"
}

test "while Apply is refused, Plan gives the same reason whatever the target" {
  set_time_limit(120s)
  tab = open_tab("/")
  toggle_protection(tab, "Retro filters")
  tab.click("Apply")
  tab.click("Try it without that rule")
  tab.click("Plan")
  for target in ["", "100", "300", "1000"] {
    expect offer_for(tab, target).is_empty() and verdict(tab) == ""
    expect refusal(tab) == ["91 people would lose Retro filters, which is protected."]
  }

  tab.click("Discard")
  expect refusal(tab).is_empty() and not offer(tab).is_empty()
}

test "a plan starts from the trial, and is added to it" {
  set_time_limit(120s)
  tab = open_tab("/")
  tab.click("Try Stories without “Data saver is off”")
  expect figures(tab, "Stories") == ["+15", "76"]
  tab.click("Plan")
  expect offer_for(tab, "200")[..3] == ["Stories Rollout: 1–50 → 1–72", "205", "129"]
  tab.click("Try this plan")
  tab.click("Gains and losses")
  expect changes(tab) == ["Stories", "Rollout: 1–50 → 1–72", "No longer needs Data saver to be off"]
  expect tab.is_visible("144 gain Stories")
}

fn plan_for_polls(tab: BrowserTab, switches: Str) {
  open_as_trial(tab, switches)
  tab.click("Apply")
  tab.click("Open Polls")
  tab.click("Plan")
}

test "ranges that don't overlap are joined by the lowest of the bands that tie" {
  set_time_limit(120s)
  tab = open_tab("/")
  plan_for_polls(
    tab,
    `{"name": "Editor", "rollout": {"low": 1, "high": 10}}, {"name": "Polls", "rollout": {"low": 21, "high": 30}, "needs": {"Editor": "on"}}`,
  )
  expect offer_for(tab, "25")
    == ["Polls Rollout: 21–30 → 8–30", "30", "30", "Nobody would lose anything"]
  tab.click("Hold Polls")
  expect offer(tab)[..3] == ["Editor Rollout: 1–10 → 1–23", "30", "130"]
  tab.click("Hold Editor")
  expect offer(tab).is_empty() and verdict(tab).contains("out of reach. The most is 0,")
}

test "of two plans that affect as many, the one that adds fewer numbers is offered" {
  tab = open_tab("/")
  plan_for_polls(
    tab,
    `{"name": "Quiet", "rollout": {"low": 31, "high": 40}}, {"name": "Polls", "rollout": {"low": 41, "high": 50}, "needs": {"Quiet": "off"}}`,
  )
  expect offer_for(tab, "101")[..3] == ["Polls Rollout: 41–50 → 41–51", "110", "10"]
}

test "the target and the holds stay when another switch is made central, until a reload" {
  set_time_limit(120s)
  tab = open_plan()
  tab.type("Target", "200")
  tab.click("Hold Stories")
  tab.click("Open Story replies")
  expect tab.value("Target") == "200" and tab.is_checked("Hold Stories")
  expect verdict(tab).contains("The most that an allowed plan reaches is 173,")
  expect offer(tab)[..2] == ["Media pipeline Rollout: 36–100 → 1–100", "173"]

  tab.reload()
  tab.click("Plan")
  expect tab.value("Target") == "" and not tab.is_checked("Hold Stories")
}

test "a hold stays with a renamed switch, and doesn't pass to one that takes its place" {
  set_time_limit(240s)
  tab = open_plan()
  use_control(tab, :add)
  tab.click("Hold Polls")
  use_control(tab, :rename)
  expect tab.is_checked("Hold Clips")
  match each("discard", "file", "start over") {
    "discard" => {
      tab.click("Discard")
      use_control(tab, :add)
    }
    "file" => {
      open_as_trial(tab, `{"name": "Polls"}`)
      tab.click("Replace it")
    }
    else => {
      tab.click("Open Stories")
      tab.click("Hold Stories")
      start_over(tab, "Start with the example")
    }
  }

  tab.click("Plan")
  expect not tab.is_checked(css(".holds li:first-child input"))
}

test "removing the central switch, or every switch, leaves Plan working" {
  set_time_limit(120s)
  tab = open_plan()
  tab.type("Target", "600")
  tab.click("Edit switch")
  use_control(tab, :remove)
  expect tab.texts(css(".figures dt"))[0] == "Would get New camera"
  use_control(tab, :start_over)
  tab.click("Undo")
  expect figures(tab, "New camera") == ["540"]
}

test "a protected switch that's removed and entered again is spared like any other" {
  set_time_limit(120s)
  tab = open_plan()
  toggle_protection(tab, "Holdout")
  tab.click("Apply")
  use_control(tab, :remove)
  add_switch(tab, "Holdout")
  tab.click("Open Stories")
  expect offer_for(tab, "82")[0] == "Stories Rollout: 1–50 → 1–51"
}

test "a chain of 200 gets a plan that widens every range" {
  set_time_limit(240s)
  tab = open_tab("/")
  switches = List.filled_by(200, id => Switch {
    id,
    name: "S{id}",
    range: Range { low: 41, high: 60 },
    links: if id == 199 { [] } else { [Link { target: id + 1, must_be: :on }] },
  })

  open_file(tab, write_file(Board.of(switches)))
  tab.click("Plan")
  expect offer_for(tab, "300")
    == switches.map(switch => "{switch.name} Rollout: 41–60 → 31–60")
      + ["300", "100", "Nobody would lose anything"]
}
