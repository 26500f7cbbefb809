import test_tabs { BrowserTab, css, open_tab, wait }
import ./rules/sample { everyone }

with test_tabs

test "the crowd shows who gets the central switch, under the ranges that bear on it" {
  tab = open_tab("/")
  expect tab.texts(css(".key li"))
    == ["61 get it", "439 in range, but blocked", "500 outside its range"]
  expect tab.count(css(".crowd > svg .has")) == 61
    and tab.count(css(".crowd > svg .blocked")) == 439
  expect tab.texts(css(".band"))
    == ["Stories 1–50", "Media pipeline 36–100", "Ranked feed 1–90", "Holdout 46–55, must be off"]

  // Number 35 is just short of Media pipeline, and 36 is the first column to get through.
  expect tab.count(css(`.crowd > svg .blocked[cx="345"]`)) == 10
  expect tab.count(css(`.crowd > svg .has[cx="355"]`)) > 0
}

test "stepping shrinks the crowd one rule at a time" {
  tab = open_tab("/")
  tab.click("Next step")
  expect tab.texts(css(".key li")) == ["1,000 still in"] and tab.is_disabled("Previous step")
  tab.click("Next step")
  tab.click("Next step")
  on_web = everyone.count(person => person.number <= 50 and person.platform == :web)
  expect tab.texts(css(".caption > *")) == ["Step 2 of 8: Stories", "Platform is iOS or Android"]
  expect tab.texts(css(".key li"))
    == ["{500 - on_web} still in", "{on_web} stopped by this rule", "500 stopped earlier"]
  tab.click("Previous step")
  expect tab.texts(css(".level.current .rule")) == ["Rollout number 1–50"]
  tab.click("Show result")
  expect tab.count(css(".crowd > svg .has")) == 61
}

test "playing walks the whole trail, and can be paused" {
  tab = open_tab("/")
  tab.click("Follow the links")
  wait(3s)
  tab.click("Pause")
  wait(10s)
  expect tab.texts(css(".level.current .rule")) == ["Platform is iOS or Android"]
  tab.click("Follow the links")
  wait(9s)
  expect tab.texts(css(".level.current .rule")) == ["Holdout is off"]
  wait(2s)
  expect tab.is_visible("Follow the links") and tab.count(css(".crowd > svg .has")) == 61
}

test "opening another switch ends the walk" {
  tab = open_tab("/")
  tab.click(css(".level .rule", text: "Holdout is off"))
  tab.click("Follow the links")
  tab.click("Open Holdout")
  expect tab.texts(css(".key li")) == ["100 get it", "900 outside its range"]
  expect tab.is_visible("Follow the links")
  tab.click("Open Stories")
  expect tab.count(css(".level.current")) == 0
}

test "bands and bars are drawn to scale" {
  set_time_limit(120s)
  tab = open_tab("/")
  tab.click("Try Ranked feed without “Holdout is off”")
  wait(1s)

  for (whole, part, start, width) in [
    (".ranges", ".band:nth-of-type(3)", 350, 650),
    (".stop:first-child .level:nth-child(2) .bar", ".bar-left", 0, 440),
    (".stop:first-child .level:nth-child(2) .bar", ".bar-stopped", 440, 60),
    (`[aria-label="Open Stories"] .meter`, ".promised", 0, 500),
    (`[aria-label="Open Stories"] .meter`, ".reached", 0, 81),
  ] {
    expect extent(tab, whole, part) == (start, width)
  }

  tab.click("See who")
  expect extent(tab, ".impact:first-child .bar", ".gained") == (61, 20)
  expect extent(tab, ".impact:last-child .bar", ".lost") == (919, 20)
}

// Where a part starts and how wide it is, in thousandths of the whole.
fn extent(tab: BrowserTab, whole: Str, part: Str) -> (Int, Int) {
  outer = tab.bounding_box(css(whole))
  inner = tab.bounding_box(css("{whole} {part}"))
  (thousandths((inner.x - outer.x) / outer.width), thousandths(inner.width / outer.width))
}

fn thousandths(fraction: F64) -> Int { (fraction * 1000.0).round().to_int_clamped(-1, 1001) }

test "a walk that an edit has ended doesn't start again at the next edit" {
  tab = open_tab("/")
  tab.click(css(".level .rule", text: "Holdout is off"))
  tab.click("Try Ranked feed without “Holdout is off”")
  tab.click("Edit switch")
  tab.click("Japan")
  expect tab.texts(css(".caption b")) == ["1,000 sample users"]
  expect tab.count(css(".crowd > svg .loses")) > 0
}

test "lifting the last rule under a walk ends the walk" {
  tab = open_tab("/")
  tab.click(css(".level .rule", text: "Holdout is off"))
  tab.click("Try Ranked feed without “Holdout is off”")
  expect tab.texts(css(".key li"))[..2] == ["61 keep it", "20 gain it"]
}
