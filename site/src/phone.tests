// Phones and narrow windows, with a mouse and with an emulated touch screen.
import test_tabs { BoundingBox, css, role, wait }
import ./helpers { bottom_of, open_as_trial, open_sized, refused, rename, toggle_protection }

with test_tabs

const bar_buttons: List<Text> = ["See who", "Discard", "Apply"]
const top_buttons: List<Text> = ["Undo", "Redo", "Open a file", "Download", "Start over"]

fn is_within(box: BoundingBox, width: Int, height: Int) -> Bool {
  0.0 <= box.x <= F64(width) - box.width and 0.0 <= box.y <= F64(height) - box.height
}

test "on a touch phone, both bars' buttons are wholly in view, and as large as a finger needs" {
  set_time_limit(120s)
  (width, height) = each((320, 640), (360, 800), (390, 800))
  tab = open_sized(width, height, has_touch: true)
  tab.tap("Try it without that rule")
  expect not tab.overflows_horizontally(css("html"))
  for button in top_buttons + bar_buttons {
    expect is_within(tab.bounding_box(button), width, height)
  }

  for box in tab.bounding_boxes(css(".tools button")) {
    expect box.width >= 44.0 and box.height >= 44.0
  }

  for button in bar_buttons { expect tab.bounding_box(button).height >= 36.0 }
}

// The style sheets have a `@media (max-width: …)` rule for each of these.
const style_changes: List<Int> = [350, 385, 440, 520, 640, 860, 1000, 1180]

// It tries the least width, a common phone's, and those on either side of where the styles change.
test "from 320 px up, with or without touch, every tab fits and both bars are in view" {
  set_time_limit(240s)
  tab = open_sized(1280, 640, has_touch: each(false, true))

  // The widest that things get: a long name, a refusal and a walk.
  toggle_protection(tab, "New camera")
  rename(tab, "W".repeat(40))
  tab.click("Enabled")
  tab.type("Switch to edit", "Stories")
  tab.click("Next step")
  expect tab.is_disabled("Apply") and tab.is_visible("Show result")

  for opened in ["Trail", "Map", "Users", "Plan", "Gains and losses", "One user"] {
    tab.click(role(:tab, opened))
    for width in [320, 360] + style_changes.flat_map(last => [last, last + 1]) {
      tab.resize(width, 640)
      expect not tab.overflows_horizontally(css("html"))
      for box in tab.bounding_boxes(css("header button, .trial-bar, .logo")) {
        expect is_within(box, width, 640)
      }
    }
  }
}

test "on a phone, the walk's steps stay under the finger" {
  set_time_limit(120s)
  tab = open_sized(each(320, 360, 390), 800, has_touch: true)
  place = tab.bounding_box("Next step")
  for _ in 0..4 {
    tab.tap("Next step")

    // A pressed button is drawn a fraction of a pixel smaller.
    now = tab.bounding_box("Next step")
    expect (now.x - place.x).abs() < 1.0 and (now.y - place.y).abs() < 1.0
  }

  expect tab.texts(css(".caption b")) == ["Step 3 of 8: Stories"]
}

test "every tab fits a phone, even with a long name on trial" {
  set_time_limit(120s)
  tab = open_sized(360, 740)
  tab.click("Change Media pipeline")
  rename(tab, "W".repeat(40))
  tab.type("End of range", "40")
  for name in ["Map", "Users", "Plan", "Gains and losses", "Trail", "One user"] {
    tab.click(name)
    expect not tab.overflows_horizontally(css("html"))
  }

  bar = tab.bounding_box(css(".trial-bar"))
  expect bar.x >= 0.0 and bar.x + bar.width <= 360.0
}

test "on a phone, a group with a long name, its button and its reason all fit" {
  set_time_limit(120s)
  tab = open_sized(360, 740)
  name = "W".repeat(40)
  open_as_trial(tab, `{"name": "` + name + `", "needs": {"Polls": "on"}}, {"name": "Polls"}`)
  expect refused(tab, name).contains("It links to Polls")
  button = tab.bounding_box("Apply only this: {name}")
  expect button.x >= 0.0 and button.x + button.width <= 360.0 and button.height < 50.0
  expect not tab.overflows_horizontally(css(".changes"))
}

test "on a phone, one tap beside the dots shows the picked user's chain" {
  set_time_limit(240s)
  (width, height) = each((360, 640), (390, 844))
  tab = open_sized(width, height, has_touch: true)
  tab.tap("Edit switch")
  tab.tap(css(".crowd .caption"))
  expect 0.0 <= tab.bounding_box(css(".crowd > svg")).y - bottom_of(tab, ".to-chain") < 20.0
  tab.tap("Why is it off for Ana Singh?")
  wait(1s)
  expect tab.texts(css(".verdict")) == ["Stories is off for Ana"]
  expect tab.bounding_box(css(".explanation")).y >= bottom_of(tab, "header")
  expect bottom_of(tab, ".explanation") <= F64(height)

  tab.tap("Try it without that rule")
  expect tab.is_visible("Why is it on for Ana Singh?")
  tab.resize(1440, 900)
  expect not tab.is_visible("Why is it on for Ana Singh?")
}

test "on a phone, the trial's bar has all of the reason, and leaves the end of the page clear" {
  set_time_limit(120s)
  tab = open_sized(360, 740)
  toggle_protection(tab, "Retro filters")
  tab.click("Try it without that rule")
  expect not tab.overflows_horizontally(css(".trial-bar small"))
  expect bottom_of(tab, "aside") - bottom_of(tab, ".editor")
    >= 740.0 - tab.bounding_box(css(".trial-bar")).y
}
