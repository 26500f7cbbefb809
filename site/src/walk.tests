import test_tabs { css, open_tab, wait }
import ./rules/sample { everyone }

with test_tabs

test "the crowd shows who gets the central switch, under the ranges that bear on it" {
  tab = open_tab("/")
  expect tab.texts(css(".key li"))
    == ["61 get it", "439 in range, but blocked", "500 outside its range"]
  expect tab.count(css(".crowd > svg .has")) == 61
    and tab.count(css(".crowd > svg .blocked")) == 439
  expect tab.texts(css(".band"))
    == ["Stories 1–50", "Media pipeline 36–100", "Ranked feed 1–90", "Holdout 46–55, must be off"]

  // Number 35 is just short of Media pipeline, and 36 is the first column to get through.
  expect tab.count(css(`.crowd > svg .blocked[cx="345"]`)) == 10
  expect tab.count(css(`.crowd > svg .has[cx="355"]`)) > 0
}

test "stepping shrinks the crowd one rule at a time" {
  tab = open_tab("/")
  tab.click("Next step")
  expect tab.texts(css(".key li")) == ["1,000 still in"] and tab.is_disabled("Previous step")
  tab.click("Next step")
  tab.click("Next step")
  on_web = everyone.count(person => person.number <= 50 and person.platform == :web)
  expect tab.texts(css(".caption > *")) == ["Step 2 of 8: Stories", "Platform is iOS or Android"]
  expect tab.texts(css(".key li"))
    == ["{500 - on_web} still in", "{on_web} stopped by this rule", "500 stopped earlier"]
  tab.click("Previous step")
  expect tab.texts(css(".level.current .rule")) == ["Rollout number 1–50"]
  tab.click("Show result")
  expect tab.count(css(".crowd > svg .has")) == 61
}

test "playing walks the whole trail, and can be paused" {
  tab = open_tab("/")
  tab.click("Follow the links")
  wait(3s)
  tab.click("Pause")
  wait(10s)
  expect tab.texts(css(".level.current .rule")) == ["Platform is iOS or Android"]
  tab.click("Follow the links")
  wait(9s)
  expect tab.texts(css(".level.current .rule")) == ["Holdout is off"]
  wait(2s)
  expect tab.is_visible("Follow the links") and tab.count(css(".crowd > svg .has")) == 61
}

test "opening another switch ends the walk" {
  tab = open_tab("/")
  tab.click(css(".level .rule", text: "Holdout is off"))
  tab.click("Follow the links")
  tab.click("Open Holdout")
  expect tab.texts(css(".key li")) == ["100 get it", "900 outside its range"]
  expect tab.is_visible("Follow the links")
  tab.click("Open Stories")
  expect tab.count(css(".level.current")) == 0
}
