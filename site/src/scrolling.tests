import test_tabs { BrowserTab, css, open_tab, wait }
import ./helpers { open_sized, toggle_protection }

with test_tabs

fn bottom_of(tab: BrowserTab, selector: Str) -> F64 {
  box = tab.bounding_box(css(selector))
  box.y + box.height
}

test "See who shows the report, and leaves the headline whole or out of sight" {
  set_time_limit(240s)
  tab = open_tab("/")
  tab.click("Try it without that rule")
  for (width, height) in [
    (1440, 900), (1440, 860), (1440, 940), (1440, 700), (1920, 1080), (1280, 720), (1000, 1000),
    (390, 844),
  ] {
    tab.resize(width, height)
    tab.click("Trail")
    tab.click("Open Stories")
    tab.click(css("h1"))
    tab.click("See who")
    wait(1s)
    bar = bottom_of(tab, "header")
    expect tab.bounding_box(css("h1")).y >= bar or bottom_of(tab, ".headline") <= bar
    expect tab.bounding_box(css(".changes")).y >= bar
    expect bottom_of(tab, ".impact:first-child") <= F64(height)
  }
}

test "on a phone, one tap beside the dots shows the picked user's chain" {
  set_time_limit(240s)
  (width, height) = each((360, 640), (390, 844))
  tab = open_sized(width, height, has_touch: true)
  tab.tap("Edit switch")
  tab.tap(css(".crowd .caption"))
  expect 0.0 <= tab.bounding_box(css(".crowd > svg")).y - bottom_of(tab, ".to-chain") < 20.0
  tab.tap("Why is it off for Ana Singh?")
  wait(1s)
  expect tab.texts(css(".verdict")) == ["Stories is off for Ana"]
  expect tab.bounding_box(css(".explanation")).y >= bottom_of(tab, "header")
  expect bottom_of(tab, ".explanation") <= F64(height)

  tab.tap("Try it without that rule")
  expect tab.is_visible("Why is it on for Ana Singh?")
  tab.resize(1440, 900)
  expect not tab.is_visible("Why is it on for Ana Singh?")
}

test "on a phone, the trial's bar has all of the reason, and leaves the end of the page clear" {
  set_time_limit(120s)
  tab = open_sized(360, 740)
  toggle_protection(tab, "Retro filters")
  tab.click("Try it without that rule")
  expect not tab.overflows_horizontally(css(".trial-bar small"))
  expect bottom_of(tab, "aside") - bottom_of(tab, ".editor")
    >= 740.0 - tab.bounding_box(css(".trial-bar")).y
}
