import json
import test_tabs { BrowserTab, css, open_tab }
import ./helpers { bar, changes, figures, open_as_trial, open_file, switch_names }
import ./rules/boards { Boards }
import ./rules/example { example }
import ./rules/switch { Switch }

with test_tabs

fn submit_name(tab: BrowserTab, name: Str) {
  tab.type("Name", name)
  tab.press("enter")
}

fn counts(tab: BrowserTab) -> List<Text> { tab.texts(css(".entry .reach")) }

// Whether a download comes with a warning. It's dismissed, since it would stay.
fn download_warns(tab: BrowserTab) -> Bool {
  tab.click("Download")
  is_warned = tab.has_text(css("body"), "won’t open here")
  if is_warned { tab.click("Dismiss") }
  is_warned
}

test "a file that spells a name with two spaces only renames that switch" {
  tab = open_tab("/")
  tab.click("Download")

  // This is either the switch's own entry, or that and the links to it.
  spelled = each(`"name": "New camera"`, `"New camera"`)
  open_file(tab, tab.downloads()[0].text().replace(spelled, spelled.replace("w c", "w  c")))
  expect changes(tab) == ["New camera", "Renamed from New camera"]
  expect bar(tab) == ["Nobody gains or loses anything"]
  expect counts(tab).size == 12 and counts(tab)[..2] == ["61", "540"]
  tab.click("Download")
  expect tab.downloads()[1].text().contains(`"name": "New  camera"`)
}

test "adding and renaming refuse a name that looks like another, or can't be seen" {
  set_time_limit(120s)
  tab = open_tab("/")
  tab.click("Open Live video")
  tab.click("Edit switch")
  tab.click(each("New switch", "Rename"))
  for (name, problem) in [
    ("new\u{A0}camera", "There’s already a switch called New camera."),
    ("New \u{200B} camera", "There’s already a switch called New camera."),
    ("Hold\u{200B}out", "There’s already a switch called Holdout."),
    ("\u{200B}", "A switch needs a name."),
    ("\u{7}", "A switch needs a name."),
  ] {
    submit_name(tab, name)
    expect tab.texts(css(".problem")) == [problem] and tab.is_disabled("Undo")
  }

  submit_name(tab, "Newcamera")
  expect switch_names(tab).last() == "Newcamera"
}

test "a file can't spell one name in two ways for two switches" {
  tab = open_tab("/")
  open_as_trial(tab, `{"name": "Lite mode"}, {"name": "Lite\tmode"}`)
  expect tab.is_visible("The file wasn’t opened. There’s already a switch called Lite mode.")
  expect tab.is_disabled("Undo") and counts(tab).size == 12
}

test "a file's link finds its switch under another spelling" {
  tab = open_tab("/")
  open_as_trial(
    tab,
    `{"name": "Lite mode", "rollout": {"low": 1, "high": 30}}, {"name": "Polls", "needs": {"lite  mode": "off"}}`,
  )
  expect figures(tab, "Lite mode") == ["+300", "300"] and figures(tab, "Polls") == ["+700", "700"]
}

test "a name that was saved before it clashed or counted as blank opens, and can be changed" {
  set_time_limit(120s)
  saved = example.with_switch(Switch { id: 13, name: each("New  camera", "\u{200B}") })
  tab = open_tab("/")
  example_counts = counts(tab)
  tab.store(:unsent, "switches", json.encode(Boards.releasing(saved)))
  tab.reload()
  expect counts(tab) == example_counts + ["1,000"] and counts(tab)[1] == "540"
  expect tab.count(css(".trial-bar")) == 0
  expect download_warns(tab)

  tab.click(css("li:last-child > .entry"))
  tab.click("Edit switch")
  tab.click("Rename")
  submit_name(tab, "Beta camera")
  expect bar(tab) == ["Nobody gains or loses anything"]
  expect not download_warns(tab)
}
