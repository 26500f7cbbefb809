// What the page tests share: answers of their own, and ways to open, read and work the page.
import json
import test_tabs { BrowserTab, css, open_blank_tab, open_tab, role }
import ./rules/boards { Boards }
import ./rules/people { Person }
import ./rules/sample { everyone }

// These restate the example's rules, so that the tests have answers of their own.
pub fn saves_data(person: Person) -> Bool {
  person.platform == :android and person.country is :brazil | :india | :nigeria
}

// Whether only a rollout number could keep this person from Stories.
pub fn suits_stories(person: Person) -> Bool {
  person.platform != :web and person.version != :v7 and not saves_data(person)
}

pub fn someone(fits: fn(Person) -> Bool) -> Person {
  everyone.first_where(fits) else panic("the sample has nobody like that")
}

pub const desktop = (1440, 900)

pub fn open_sized(width: Int, height: Int, has_touch: Bool = false) -> BrowserTab {
  tab = open_blank_tab()
  if has_touch { tab.add_touch_screen() }
  tab.visit("/")
  tab.resize(width, height)
  tab
}

// With no name, the editor follows the central switch.
pub fn open_editor(
  name: Str? = none,
  window: (Int, Int)? = none,
  browser: Str = "tab",
) -> BrowserTab {
  tab = open_tab("/", browser: browser)
  if window is some((width, height)) { tab.resize(width, height) }
  if name is some(chosen) { edit_switch(tab, chosen) } else { tab.click("Edit switch") }
  tab
}

// The editor is open, one edit is on trial and another can be redone, so any control can be used.
pub fn open_busy_tab(
  on_trial: Control = :audience,
  window: (Int, Int)? = none,
  browser: Str = "tab",
) -> BrowserTab {
  tab = open_editor(window: window, browser: browser)
  use_control(tab, on_trial)
  for label in ["Plus", "Undo"] { tab.click(label) }
  tab
}

// Stories and Ranked feed are on trial at 1–92, and the report is open.
pub fn open_planned() -> BrowserTab {
  tab = open_tab("/")
  try_plan(tab, "250")
  tab.click("Gains and losses")
  tab
}

// Holdout is for everyone, and Ranked feed no longer excludes it. The editor is on Ranked feed.
pub fn open_holdout_trial() -> BrowserTab {
  tab = open_editor(name: "Holdout")
  tab.type("Start of range", "1")
  tab.type("End of range", "100")
  tab.type("Switch to edit", "Ranked feed")
  tab.click("Remove the link to Holdout")
  tab.click("Gains and losses")
  tab
}

pub fn find_user(tab: BrowserTab, person: Person) {
  tab.type("Find a user", person.name)
  tab.press("enter")
}

pub fn headline(tab: BrowserTab) -> Text { tab.texts(css("h1")).join("") }

// The figures beside a switch in the list: any gains, any losses, and then how many get it.
pub fn figures(tab: BrowserTab, name: Str) -> List<Text> {
  tab.texts(css(`[aria-label="Open ` + name + `"] :is(.delta, .reach)`))
}

// "What changes": each switch's name, and then its changes.
pub fn changes(tab: BrowserTab) -> List<Text> { tab.texts(css(".group :is(h4, .phrases li)")) }

// The switches in "What changes".
pub fn groups(tab: BrowserTab) -> List<Text> { tab.texts(css(".group h4")) }

// The rows of "Who gains or loses", such as "Stories 61 → 252".
pub fn report(tab: BrowserTab) -> List<Text> {
  (names, totals) = (tab.texts(css(".impact > :first-child")), tab.texts(css(".impact .totals")))
  List.filled_by(names.size, i => "{names[i]} {totals[i]}")
}

// What the trial's bar says of gains and losses. It's empty if there's no trial.
pub fn bar(tab: BrowserTab) -> List<Text> { tab.texts(css(".trial-bar p")) }

// A plan's changed ranges, its audience, how many are affected, and then the losses.
pub fn offer(tab: BrowserTab) -> List<Text> {
  shown =
    tab.texts(css(".widenings li")) + tab.texts(css(".figures dd")) + tab.texts(css(".losses li"))
  expect tab.is_visible("Try this plan") == not shown.is_empty()
  shown
}

pub fn switch_names(tab: BrowserTab) -> List<Text> { tab.texts(css(".entry .name")) }

pub fn bottom_of(tab: BrowserTab, selector: Str) -> F64 {
  box = tab.bounding_box(css(selector))
  box.y + box.height
}

pub fn saved(tab: BrowserTab) -> Boards {
  json.decode<Boards>(tab.stored(:unsent, "switches") else panic("an edit was saved"))
}

pub fn add_switch(tab: BrowserTab, name: Str) {
  tab.click("New switch")
  tab.type("Name", name)
  tab.click("Add")
}

// It leaves the central switch as it is.
pub fn edit_switch(tab: BrowserTab, name: Str) {
  tab.click("Edit switch")
  tab.type("Switch to edit", name)
}

// Renames the switch that's in the editor.
pub fn rename(tab: BrowserTab, name: Str) {
  tab.click("Rename")
  tab.type("Name", name)
  tab.click("Save")
}

pub fn try_plan(tab: BrowserTab, target: Str) {
  tab.click("Plan")
  tab.type("Target", target)
  tab.click("Try this plan")
}

pub fn apply_only(tab: BrowserTab, name: Str) { tab.click("Apply only this: {name}") }

// Presses a switch's button, which has to change nothing, and returns the reason that's given.
pub fn refused(tab: BrowserTab, name: Str) -> Text {
  before = tab.stored(:unsent, "switches")
  apply_only(tab, name)
  expect tab.stored(:unsent, "switches") == before
  tab.texts(css(`.group:has([aria-label$=": ` + name + `"]) [role=alert]`)).join("")
}

pub fn open_file(tab: BrowserTab, text: Str) {
  tab.add_file("switches.json", "application/json", text.bytes)
  tab.type(css("input[type=file]"), "switches.json")
}

// `switches` are the entries of a file's list.
pub fn open_as_trial(tab: BrowserTab, switches: Str) {
  open_file(tab, `{"switches": [` + switches + "]}")
}

pub fn start_over(tab: BrowserTab, choice: Str) {
  tab.click("Start over")
  tab.click(choice)
  tab.click("Replace them")
}

pub fn tick_protected(tab: BrowserTab) { tab.click(role(:checkbox, "Protected")) }

// Ticks or unticks a switch's Protected, and leaves the central switch as it is.
pub fn toggle_protection(tab: BrowserTab, name: Str) {
  edit_switch(tab, name)
  tick_protected(tab)
}

// The reasons why Apply is refused, on whichever tab gives them.
pub fn refusal(tab: BrowserTab) -> List<Text> { tab.texts(css(".refusal li")) }

// Every control that saves.
pub table Control | is_edit: Bool {
  lift            | true
  plan            | true
  range           | true
  slider          | true
  slider_again    | true
  audience        | true
  enabled         | true
  protected       | true
  link            | true
  unlink          | true
  rename          | true
  add             | true
  remove          | true
  file            | true
  apply           | false
  apply_only      | false
  discard         | false
  undo            | false
  redo            | false
  start_over      | false
}

pub fn use_control(tab: BrowserTab, control: Control) {
  match control {
    :lift => tab.click("Try it without that rule")
    :plan => try_plan(tab, "1000")
    :range => {
      tab.type("Last number", "70")
      tab.press("enter")
    }
    :slider => tab.type("End of range", "60")
    :slider_again => tab.type("End of range", "80")
    :audience => tab.click("Japan")
    :enabled => tab.click("Enabled")
    :protected => tick_protected(tab)
    :link => {
      tab.click("Add exclusion")
      tab.click(role(:menuitem, "Holdout"))
    }
    :unlink => tab.click("Remove the link to New camera")
    :rename => rename(tab, "Clips")
    :add => add_switch(tab, "Polls")
    :remove => {
      tab.click("Remove")
      tab.click("Remove it")
    }
    :file => {
      open_as_trial(tab, `{"name": "Stories"}`)
      tab.click("Replace it")
    }
    :apply => tab.click("Apply")
    :apply_only => {
      tab.click("Gains and losses")
      apply_only(tab, "Stories")
    }
    :discard => tab.click("Discard")
    :undo => tab.click("Undo")
    :redo => tab.click("Redo")
    :start_over => start_over(tab, "Start with no switches")
  }
}
