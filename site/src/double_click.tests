import test_tabs { BrowserTab, css, wait }
import ./helpers { changes, desktop, figures, open_editor, saved }
import ./rules/boards { Boards }
import ./rules/example { example }

with test_tabs

test "a double click lifts one rule, or removes one link" {
  set_time_limit(120s)
  (button, count, change) = each(
    ("Try Stories without “Platform is iOS or Android”", "69", "Platform: iOS or Android → any"),
    ("Try it without that rule", "252", "Rollout: 36–100 → 1–100"),
    ("Remove the link to New camera", "303", "No longer needs New camera to be on"),
  )
  tab = open_editor(window: desktop)
  tab.double_click(button)
  expect figures(tab, "Stories").last() == count
  tab.click("Gains and losses")
  expect changes(tab)[1..] == [change]
  tab.click("Undo")
  expect tab.count(css(".trial-bar")) == 0
}

test "a double click on Apply doesn't release the range that its first half put on trial" {
  set_time_limit(120s)
  tab = open_editor(window: desktop)
  tab.type("End of range", "60")
  tab.type("Last number", "8")
  tab.double_click("Apply")
  expect saved(tab).released == example and figures(tab, "Stories") == ["−61", "0"]
  expect tab.has_text(css("body"), "Nothing was applied.")
}

test "a double click or tap doesn't move the slider that its first half brings under the pointer" {
  set_time_limit(120s)
  tab = open_editor(window: desktop)
  tab.resize(412, 800)
  tab.click("Change Stories")
  slider = tab.bounding_box("Start of range")
  tab.hover("Change Stories")
  tab.scroll_by("Change Stories", 0.0, tab.bounding_box("Change Stories").y - slider.y)
  wait(1s)
  pencil = tab.bounding_box("Change Stories")
  if each(false, true) {
    tab.double_click("Change Stories")
  } else {
    tab.tap("Change Stories")
    tab.finger_down("Start of range", pencil.x + pencil.width / 2.0 - slider.x, pencil.height / 2.0)
    tab.finger_up()
  }

  expect tab.bounding_box("Start of range").overlaps(pencil)
  expect tab.count(css(".trial-bar")) == 0 and tab.value("Start of range") == "1"

  wait(1s)
  tab.click("Start of range")
  expect tab.count(css(".trial-bar")) == 1
}

test "both halves of a double click count on Undo, Redo, the walk's steps and the zoom" {
  set_time_limit(120s)
  tab = open_editor(window: desktop)
  for label in ["Plus", "Japan"] { tab.click(label) }
  edited = saved(tab)
  tab.double_click("Undo")
  expect tab.count(css(".trial-bar")) == 0
  tab.double_click("Redo")
  expect saved(tab) == edited

  for _ in 0..2 { tab.double_click("Next step") }
  expect tab.texts(css(".caption b")) == ["Step 3 of 10: Stories"]
  tab.double_click("Previous step")
  expect tab.texts(css(".caption b")) == ["Step 1 of 10: Stories"]

  tab.click("Map")
  width = map_width(tab)
  for _ in 0..2 { tab.click("Zoom in") }
  expect map_width(tab) > width
  tab.double_click("Zoom out")
  expect map_width(tab) == width
}

fn map_width(tab: BrowserTab) -> F64 {
  wait(1s)
  tab.bounding_box(css(".zoomable-picture")).width
}

// Every flask, every button in a link's row, and the other buttons that move things about.
fn buttons_to_try(tab: BrowserTab) -> List<Text> {
  var selectors: List<Text> = [".headline button"]
  for row in 1..=4 {
    for item in 1..=4 {
      selectors.push(".stop:nth-child({row}) .level:nth-child({item}) .lift button")
      selectors.push(".editor li:nth-child({row}) button:nth-child({item}):not([aria-pressed])")
    }

    selectors.push(".editor li:nth-child({row}) button[aria-pressed=false]")
    selectors.push(".stop:nth-child({row}) .pencil")
  }

  selectors += [".trial-bar button:nth-of-type(2)", ".trial-bar button:nth-of-type(3)"]
  selectors.map(selector => css(selector)).filter(button => tab.count(button) == 1)
}

test "whichever button it's on, a double click saves just what one click does" {
  set_time_limit(240s)
  tab = open_editor(window: desktop)
  (width, height) = each((1440, 900), (360, 800))
  tab.resize(width, height)
  tab.type("End of range", "60")
  start = tab.stored(:unsent, "switches")
  buttons = buttons_to_try(tab)
  expect buttons.size >= 20
  for button in buttons {
    var results = List<Boards>()
    for is_double in [false, true] {
      tab.store(:unsent, "switches", start)
      tab.click("Change Stories")
      wait(1s)
      if is_double { tab.double_click(button) } else { tab.click(button) }
      results.push(saved(tab))
    }

    expect results[0] == results[1]
  }
}
