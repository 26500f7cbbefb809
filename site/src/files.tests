import json
import test_tabs { BrowserTab, css, open_tab, role }
import ./helpers {
  add_switch, changes, figures, headline, open_as_trial, open_editor, open_file, rename, report,
  saved, start_over, switch_names, use_control,
}
import ./rules/board { Board }
import ./rules/boards { Boards }
import ./rules/example { example }
import ./rules/switch { Switch }
import ./rules/switch_file { read_file, write_file }

with test_tabs

test "a downloaded trial opens as the same trial in another browser" {
  tab = open_tab("/")
  tab.click("Try it without that rule")
  tab.click("Download")

  other = open_tab("/", browser: "colleague")
  open_file(other, tab.downloads()[0].text())
  expect changes(other) == ["Media pipeline", "Rollout: 36–100 → 1–100"]
  expect figures(other, "Stories") == figures(tab, "Stories")
  other.click("Apply")
  open_file(other, tab.downloads()[0].text())
  expect other.is_visible("The file is the same as what’s released.")
}

test "a download doesn't keep a rename, so it opens as one switch removed and one added" {
  set_time_limit(120s)
  tab = open_editor(name: "Live video")
  rename(tab, "Broadcasts")
  text = downloaded(tab)
  tab.click("Discard")
  open_file(tab, text)
  expect changes(tab) == ["Live video", "Removed", "Broadcasts", "Added"]
  expect report(tab) == ["Live video 98 → 0", "Broadcasts 0 → 98"]
}

test "a file with a loop changes nothing" {
  tab = open_tab("/")
  open_as_trial(tab, `{"name": "A", "needs": {"A": "off"}}`)
  expect tab.is_visible("The file wasn’t opened. A depends on itself: A → A.")
  expect tab.is_disabled("Undo")
}

test "an empty file's trial can still be read and discarded" {
  tab = open_tab("/")
  open_file(tab, `{"switches": []}`)
  expect headline(tab) == "There are no switches yet" and tab.is_visible("61 lose Stories")
  tab.click("Discard")
  expect figures(tab, "Stories") == ["61"]
}

test "someone can start from nothing, and enter two switches that don't overlap" {
  set_time_limit(120s)
  tab = open_tab("/")
  start_over(tab, "Start with no switches")
  expect headline(tab) == "There are no switches yet"
  for (name, end, number) in [
    ("Servers", "Start of range", "51"), ("Polls", "End of range", "50"),
  ] {
    add_switch(tab, name)
    tab.type(end, number)
  }

  tab.click("Add prerequisite")
  tab.click(role(:menuitem, "Servers"))
  tab.click("Apply")
  tab.reload()
  tab.click("Open Polls")
  expect headline(tab) == "Polls is rolled out to 500 people. Nobody gets it."

  start_over(tab, "Start with the example")
  expect headline(tab) == "Stories is rolled out to 500 people. Only 61 get it."
  tab.click("Undo")
  expect figures(tab, "Servers") == ["500"]
}

fn open_with_switches(count: Int) -> BrowserTab {
  board = Board.of(List.filled_by(count, i => Switch { id: i + 1, name: "S{i + 1}" }))
  tab = open_tab("/")
  tab.store(:unsent, "switches", json.encode(Boards.releasing(board)))
  tab
}

test "switches can be added up to the limit on files, so what's downloaded opens again" {
  set_time_limit(240s)
  tab = open_with_switches(199)
  add_switch(tab, "The last")
  tab.click("New switch")
  expect tab.texts(css(".problem"))
    == ["There can be at most 200 switches. Remove one to make room."]
  expect tab.is_disabled("Add")
  tab.type("Name", "One more")
  tab.press("enter")
  tab.click("Cancel")
  tab.click("Download")
  expect not tab.has_text(css("body"), "won’t open here")

  other = open_tab("/", browser: "colleague")
  open_file(other, tab.downloads()[0].text())
  expect switch_names(other) == switch_names(tab)
  expect other.count(css(".entry")) == 200
}

test "more switches than that, saved by an earlier version, are kept and download with a warning" {
  set_time_limit(240s)
  tab = open_with_switches(201)
  tab.click("Download")
  expect tab.count(css(".entry")) == 201 and tab.downloads()[0].text().contains("S201")
  expect tab.has_text(css("body"), "won’t open here")
}

test "opening the release's file doesn't wipe out a trial unasked" {
  tab = open_tab("/")
  tab.click("Download")
  use_control(tab, :add)
  open_file(tab, tab.downloads()[0].text())
  tab.reload()
  expect figures(tab, "Polls") == ["+1,000", "1,000"]
}

test "a file asks first just if it would replace a trial that differs from it" {
  set_time_limit(240s)
  tab = open_tab("/")
  tab.click("Download")
  has_trial = each(false, true)
  if has_trial { tab.click("Try it without that rule") }
  tab.click("Download")
  texts = tab.downloads().map(file => file.text())
  (shown, text) = (texts[1], each(texts + [write_file(Board.empty())]))

  open_file(tab, text)
  expect tab.is_visible("Replace the trial?") == (has_trial and text != shown)
  if tab.is_visible("Replace the trial?") {
    tab.click("Cancel")
    expect downloaded(tab) == shown
    open_file(tab, text)
    tab.click("Replace it")
  }

  expect downloaded(tab) == text
}

fn downloaded(tab: BrowserTab) -> Text {
  tab.click("Download")
  tab.downloads().last().map(file => file.text()) else panic("a file was downloaded")
}

// Downloads the example, after its saved text has been changed by hand.
fn download_after_replacing(was: Str, now: Str) -> BrowserTab {
  tab = open_tab("/")
  tab.store(:unsent, "switches", json.encode(Boards.releasing(example)).replace(was, now))
  tab.click("Download")
  tab
}

test "a download that won't open, since two saved switches share a name, comes with a warning" {
  tab = download_after_replacing("Ranked feed", "New camera")
  expect tab.has_text(css("body"), "won’t open here")
}

test "a download has a warning just if it doesn't open again with the same links" {
  set_time_limit(240s)
  (was, now) = each(
    ("Holdout", "Control group"),
    ("Holdout", "STORIES"),
    ("Holdout", ""),
    ("Holdout", "H".repeat(41)),
    (`"target":4`, `"target":6`),
    (`"target":5`, `"target":4`),
  )
  tab = download_after_replacing(was, now)
  opened = read_file(tab.downloads()[0].text(), example) catch _ { Board.empty() }
  is_whole = opened.switches.sum(switch => switch.links.size) == 12
  expect tab.has_text(css("body"), "won’t open here") == not is_whole
}

test "starting over changes nothing if it's canceled" {
  tab = open_tab("/")
  tab.click("Try it without that rule")
  before = saved(tab)
  tab.click("Start over")
  tab.click("Start with no switches")
  tab.press("escape")
  expect saved(tab) == before
}
