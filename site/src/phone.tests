import test_tabs { BoundingBox, css, role }
import ./helpers { open_sized, rename, toggle_protection }

with test_tabs

const bar_buttons: List<Text> = ["See who", "Discard", "Apply"]
const top_buttons: List<Text> = ["Undo", "Redo", "Open a file", "Download", "Start over"]

fn is_within(box: BoundingBox, width: Int, height: Int) -> Bool {
  0.0 <= box.x <= F64(width) - box.width and 0.0 <= box.y <= F64(height) - box.height
}

test "on a touch phone, both bars' buttons are wholly in view, and as large as a finger needs" {
  set_time_limit(120s)
  (width, height) = each((320, 640), (360, 800), (390, 800))
  tab = open_sized(width, height, has_touch: true)
  tab.tap("Try it without that rule")
  expect not tab.overflows_horizontally(css("html"))
  for button in top_buttons + bar_buttons {
    expect is_within(tab.bounding_box(button), width, height)
  }

  for box in tab.bounding_boxes(css(".tools button")) {
    expect box.width >= 44.0 and box.height >= 44.0
  }

  for button in bar_buttons { expect tab.bounding_box(button).height >= 36.0 }
}

// The widths are the least, and those on either side of where the styles change.
test "from 320 px up, with or without touch, every tab fits and both bars are in view" {
  set_time_limit(240s)
  tab = open_sized(1280, 640, has_touch: each(false, true))

  // The widest that things get: a long name, a refusal and a walk.
  toggle_protection(tab, "New camera")
  rename(tab, "W".repeat(40))
  tab.click("Enabled")
  tab.type("Switch to edit", "Stories")
  tab.click("Next step")
  expect tab.is_disabled("Apply") and tab.is_visible("Show result")

  for opened in ["Trail", "Map", "Users", "Plan", "Gains and losses", "One user"] {
    tab.click(role(:tab, opened))
    for width in [320, 360, 440, 441, 640, 641, 860, 861, 1000, 1001, 1180, 1181] {
      tab.resize(width, 640)
      expect not tab.overflows_horizontally(css("html"))
      for box in tab.bounding_boxes(css("header button, .trial-bar, .logo")) {
        expect is_within(box, width, 640)
      }
    }
  }
}

test "on a phone, the walk's steps stay under the finger" {
  set_time_limit(120s)
  tab = open_sized(each(320, 360, 390), 800, has_touch: true)
  place = tab.bounding_box("Next step")
  for _ in 0..4 {
    tab.tap("Next step")

    // A pressed button is drawn a fraction of a pixel smaller.
    now = tab.bounding_box("Next step")
    expect (now.x - place.x).abs() < 1.0 and (now.y - place.y).abs() < 1.0
  }

  expect tab.texts(css(".caption b")) == ["Step 3 of 8: Stories"]
}
