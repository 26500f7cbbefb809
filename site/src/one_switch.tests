import test_tabs { css, open_tab }
import ./helpers {
  add_switch, apply_only, bar, changes, edit_switch, figures, groups, headline, open_as_trial,
  open_editor, open_planned, refusal, refused, rename, report, switch_names, toggle_protection,
  use_control,
}

with test_tabs

test "a plan's switches can be applied one at a time, until there's no trial" {
  set_time_limit(120s)
  tab = open_planned()
  expect groups(tab) == ["Stories", "Ranked feed"]
  apply_only(tab, "Ranked feed")
  expect changes(tab) == ["Stories", "Rollout: 1–50 → 1–92"]
  expect report(tab) == ["Stories 61 → 252", "Story replies 39 → 153", "Status notes 939 → 748"]
  expect bar(tab) == ["191 people gain something, and 191 lose something"]
  apply_only(tab, "Stories")
  expect bar(tab).is_empty() and tab.has_text(css(".empty"), "Nothing is on trial.")
  expect figures(tab, "Stories") == ["252"] and figures(tab, "Ranked feed") == ["820"]
}

test "the rest of the trial is compared with the new release, is saved, and can be discarded" {
  set_time_limit(120s)
  tab = open_planned()
  apply_only(tab, "Stories")
  for _ in 0..2 {
    expect report(tab) == [
      "Stories 238 → 252",
      "Ranked feed 800 → 820",
      "Story replies 144 → 153",
      "Status notes 762 → 748",
    ]
    expect bar(tab) == ["20 people gain something, and 14 lose something"]
    expect figures(tab, "Stories") == ["+14", "252"]
    expect tab.texts(css(".key li"))[..2] == ["238 keep it", "14 gain it"]
    tab.reload()
    tab.click("Gains and losses")
  }

  tab.click("Discard")
  expect figures(tab, "Stories") == ["238"] and figures(tab, "Ranked feed") == ["800"]
  tab.click("Plan")
  expect tab.texts(css(".holds li")).has("Stories 1–92")
  expect tab.texts(css(".holds li")).has("Ranked feed 1–90")
}

test "applying one switch is one step of Undo" {
  set_time_limit(120s)
  tab = open_planned()
  apply_only(tab, "Stories")
  tab.click("Undo")
  expect groups(tab) == ["Stories", "Ranked feed"] and report(tab)[0] == "Stories 61 → 252"
  tab.click("Redo")
  expect groups(tab) == ["Ranked feed"] and report(tab)[0] == "Stories 238 → 252"
  tab.click("Undo")
  tab.click("Undo")
  expect bar(tab).is_empty() and figures(tab, "Stories") == ["61"]
}

test "a switch's changes have one button, and are applied together" {
  set_time_limit(120s)
  tab = open_tab("/")
  tab.click("Try Stories without “Platform is iOS or Android”")
  tab.click("Try Stories without “Data saver is off”")
  tab.click("Try Media pipeline without “Rollout number 36–100”")
  tab.click("Gains and losses")
  expect changes(tab) == [
    "Stories", "Platform: iOS or Android → any", "No longer needs Data saver to be off",
    "Media pipeline", "Rollout: 36–100 → 1–100",
  ]
  expect tab.texts(css(".group button")) == ["Apply only this", "Apply only this"]
  expect report(tab)[0] == "Stories 61 → 377"
  apply_only(tab, "Stories")
  expect groups(tab) == ["Media pipeline"]
  expect report(tab)[0] == "Stories 84 → 377" and report(tab).has("Media pipeline 650 → 1,000")

  tab.click("Apply")
  expect bar(tab).is_empty() and figures(tab, "Stories") == ["377"]
}

test "an added switch is released without another that was added before it" {
  set_time_limit(120s)
  tab = open_tab("/")
  names = switch_names(tab)
  for name in ["Polls", "Quizzes"] { add_switch(tab, name) }
  tab.click("Gains and losses")
  apply_only(tab, "Quizzes")
  expect report(tab) == ["Polls 0 → 1,000"]
  tab.click("Discard")
  expect names.size == 12 and switch_names(tab) == names + ["Quizzes"]
}

test "a removed switch takes the links to it out of the release" {
  set_time_limit(120s)
  tab = open_editor(name: "Holdout")
  use_control(tab, :remove)
  tab.click("Try Stories without “Data saver is off”")
  tab.click("Gains and losses")
  expect groups(tab) == ["Stories", "Ranked feed", "Holdout"]
  apply_only(tab, "Holdout, removed")
  expect groups(tab) == ["Stories"] and report(tab)[0] == "Stories 81 → 111"
  expect not report(tab).any(row => row.starts_with("Ranked feed") or row.starts_with("Holdout"))
}

test "a switch that needs another's change says so, and can be applied after it" {
  set_time_limit(120s)
  (released, trial, reason) = each(
    (
      `{"name": "Polls"}`,
      `{"name": "Polls", "needs": {"Editor": "on"}}, {"name": "Editor"}`,
      "It links to Editor, which has to be applied first.",
    ),
    (
      `{"name": "Polls"}, {"name": "Editor", "needs": {"Polls": "on"}}`,
      `{"name": "Polls", "needs": {"Editor": "on"}}, {"name": "Editor"}`,
      "The release would have a loop: Polls → Editor → Polls.",
    ),
  )
  tab = open_tab("/")
  open_as_trial(tab, released)
  tab.click("Apply")
  open_as_trial(tab, trial)
  expect refused(tab, "Polls") == "Polls can’t be applied by itself. {reason}"
  apply_only(tab, "Editor")
  expect groups(tab) == ["Polls"] and tab.count(css(".group [role=alert]")) == 0
  apply_only(tab, "Polls")
  expect bar(tab).is_empty()
}

test "a switch that's given a removed one's name has its own button, and waits for the removal" {
  set_time_limit(120s)
  tab = open_editor(name: "Live video")
  use_control(tab, :remove)
  rename(tab, "Live video")
  tab.click("Gains and losses")
  expect changes(tab) == ["Live video", "Renamed from Stories", "Live video", "Removed"]
  expect refused(tab, "Live video").ends_with("still has another switch called Live video.")
  apply_only(tab, "Live video, removed")
  apply_only(tab, "Live video")
  expect bar(tab).is_empty()
}

test "switches that swap names can only be applied together" {
  set_time_limit(120s)
  tab = open_editor(name: "Story ads")
  rename(tab, "Spare")
  edit_switch(tab, "Live video")
  rename(tab, "Story ads")
  edit_switch(tab, "Spare")
  rename(tab, "Live video")
  tab.click("Gains and losses")
  expect groups(tab) == ["Live video", "Story ads"]
  expect bar(tab) == ["Nobody gains or loses anything"]
  for name in groups(tab) {
    expect refused(tab, name).ends_with("The release still has another switch called {name}.")
  }

  tab.click("Apply")
  expect bar(tab).is_empty()
  expect figures(tab, "Live video") == ["23"] and figures(tab, "Story ads") == ["98"]
}

test "a new switch waits for room in a release of 200" {
  set_time_limit(240s)
  tab = open_tab("/")
  entries = List.filled_by(201, i => `{"name": "S` + "{i}" + `"}`)
  open_as_trial(tab, entries[..200].join(", "))
  tab.click("Apply")
  open_as_trial(tab, entries[1..].join(", "))
  expect refused(tab, "S200").ends_with("There can be at most 200 switches. Apply a removal first.")
  apply_only(tab, "S0, removed")
  apply_only(tab, "S200")
  expect bar(tab).is_empty()
}

test "one switch can't take a protected one from anyone, though the whole trial wouldn't" {
  set_time_limit(120s)
  tab = open_tab("/")
  toggle_protection(tab, "Retro filters")
  if each(false, true) { tab.click("Apply") }
  tab.click("Remove the link to Classic camera")
  tab.click("Try Media pipeline without “Rollout number 36–100”")
  tab.click("Gains and losses")
  expect tab.is_enabled("Apply")
  expect refused(tab, "Media pipeline")
    == "Media pipeline can’t be applied by itself. 91 people would lose Retro filters, which is protected."
  apply_only(tab, "Retro filters")
  apply_only(tab, "Media pipeline")
  expect bar(tab).is_empty() and figures(tab, "Stories") == ["252"]
}

test "while Apply is refused, a harmless switch can be applied, and so can an unticking" {
  set_time_limit(120s)
  tab = open_tab("/")
  toggle_protection(tab, "Retro filters")
  tab.click("Apply")
  toggle_protection(tab, "Retro filters")
  tab.click("Try Media pipeline without “Rollout number 36–100”")
  tab.click("Try Stories without “Data saver is off”")
  tab.click("Gains and losses")
  apply_only(tab, "Stories")
  expect groups(tab) == ["Media pipeline", "Retro filters"] and tab.is_disabled("Apply")
  expect refused(tab, "Media pipeline").contains("91 people would lose Retro filters")
  apply_only(tab, "Retro filters")
  expect groups(tab) == ["Media pipeline"] and tab.is_enabled("Apply")
}

test "applying one switch can leave the rest of the trial refused" {
  set_time_limit(120s)
  tab = open_tab("/")
  open_as_trial(
    tab,
    `{"name": "Editor"}, {"name": "Polls", "protected": true, "rollout": {"low": 1, "high": 10}, "needs": {"Editor": "on"}}`,
  )
  tab.click("Apply")
  for (name, end) in [("Editor", "50"), ("Polls", "100")] {
    edit_switch(tab, name)
    tab.type("End of range", end)
  }

  expect tab.is_enabled("Apply")
  apply_only(tab, "Polls")
  expect tab.count(css("dialog")) == 0 and groups(tab) == ["Editor"] and tab.is_disabled("Apply")
  expect refusal(tab) == ["500 people would lose Polls, which is protected."]
}

test "a switch that was entered again is applied as a change, or else keeps its place" {
  set_time_limit(120s)
  tab = open_tab("/")
  names = switch_names(tab)
  tab.click("Try Stories without “Data saver is off”")
  edit_switch(tab, "Holdout")
  use_control(tab, :remove)
  add_switch(tab, "Holdout")
  tab.click("Gains and losses")
  if each(false, true) {
    // Ranked feed still excludes it in the release, and everyone now has it.
    apply_only(tab, "Holdout")
    expect tab.has_text(css("dialog"), "Ranked feed (800 people)")
    tab.click("Apply it anyway")
    expect groups(tab) == ["Stories", "Ranked feed"]
    tab.click("Discard")
    expect figures(tab, "Ranked feed") == ["0"] and headline(tab).starts_with("Holdout")
  } else {
    apply_only(tab, "Stories")
    tab.click("Discard")
    expect switch_names(tab) == names and figures(tab, "Stories") == ["76"]
  }
}

test "the central switch, the user, the tab, the target and the holds all stay" {
  set_time_limit(120s)
  tab = open_planned()
  tab.click("Open Story replies")
  tab.click("Plan")
  tab.click("Hold Stories")
  tab.click("Gains and losses")
  tab.click("191 gain Stories")
  tab.click(css(".names button:last-child"))
  (title, profile) = (headline(tab), tab.texts(css(".profile")))
  apply_only(tab, "Stories")
  expect headline(tab) == title and tab.texts(css(".profile")) == profile
  expect groups(tab) == ["Ranked feed"] and tab.is_focused(css(".changes"))
  tab.click("Plan")
  expect tab.value("Target") == "250" and tab.is_checked("Hold Stories")
}

test "a double click doesn't apply the switch whose button moves under the pointer" {
  set_time_limit(120s)
  tab = open_planned()
  tab.resize(1440, 1400)
  button = tab.bounding_box("Apply only this: Stories")
  tab.double_click("Apply only this: Stories")
  expect groups(tab) == ["Ranked feed"]
  expect tab.bounding_box("Apply only this: Ranked feed") == button
}
