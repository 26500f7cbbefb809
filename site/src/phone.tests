import test_tabs { BrowserTab, css, open_blank_tab }

with test_tabs

const bar_buttons: List<Text> = ["See who", "Discard", "Apply"]
const top_buttons: List<Text> = ["Undo", "Redo", "Open a file", "Download", "Start over"]

fn open_sized(width: Int, height: Int, has_touch: Bool) -> BrowserTab {
  tab = open_blank_tab()
  if has_touch { tab.add_touch_screen() }
  tab.visit("/")
  tab.resize(width, height)
  tab
}

fn is_in_view(tab: BrowserTab, target: Str, width: Int, height: Int) -> Bool {
  box = tab.bounding_box(target)
  0.0 <= box.x <= F64(width) - box.width and 0.0 <= box.y <= F64(height) - box.height
}

test "on a touch phone, both bars' buttons are wholly in view, and as large as a finger needs" {
  set_time_limit(120s)
  (width, height) = each((320, 640), (360, 800), (390, 800))
  tab = open_sized(width, height, true)
  tab.tap("Try it without that rule")
  expect not tab.overflows_horizontally(css("html"))
  for button in top_buttons + bar_buttons { expect is_in_view(tab, button, width, height) }
  for box in tab.bounding_boxes(css(".tools button")) {
    expect box.width >= 44.0 and box.height >= 44.0
  }

  for button in bar_buttons { expect tab.bounding_box(button).height >= 36.0 }
}
