import test_tabs { BoundingBox, BrowserTab, css, open_tab, wait }
import ./helpers { headline, open_file, open_sized }
import ./rules/board { Board }
import ./rules/layout { box_width }
import ./rules/switch { Link, Switch }
import ./rules/switch_file { write_file }

with test_tabs

test "the map has every switch and link, and marks the chain that blocks the picked person" {
  tab = open_tab("/")
  tab.click("Map")
  expect tab.count(css(".node")) == 12
  expect tab.count(css(".wire.must-be-on")) == 7 and tab.count(css(".wire.must-be-off")) == 5
  expect tab.texts(css(".node .count"))[..4] == ["61", "540", "650", "800"]
  expect tab.texts(css(".node.blocking .name")) == ["Stories", "New camera", "Media pipeline"]
  expect tab.count(css(".wire.blocking")) == 2
  expect tab.texts(css(".node.is-on .name"))
    == ["Ranked feed", "Status notes", "Classic camera", "Retro filters"]
}

test "a box on the map opens its switch, by a click or a key" {
  tab = open_tab("/")
  tab.click("Map")
  tab.click("Holdout, 100 people")
  expect headline(tab) == "Holdout is rolled out to 100 people. They all get it."
  tab.press_in("Ranked feed, 800 people", "enter")
  expect tab.texts(css(".node.central .name")) == ["Ranked feed"]
}

test "the map follows the trial" {
  tab = open_tab("/")
  tab.click("Map")
  tab.click("Edit switch")
  tab.click("Remove the link to New camera")
  expect tab.count(css(".wire")) == 11 and tab.count(css(".blocking.node")) == 0
}

// Opens chains of switches, each of which is a row of the map.
fn open_chains(tab: BrowserTab, count: Int, length: Int) {
  switches = List.filled_by(count * length, id => Switch {
    id,
    name: "S{id}",
    links: if id % length == 0 { [] } else { [Link { target: id - 1, must_be: :on }] },
  })

  open_file(tab, write_file(Board.of(switches)))
}

// The boxes on the map of a chain of this many switches, zoomed in as far as it goes.
fn zoomed_boxes(tab: BrowserTab, length: Int) -> List<BoundingBox> {
  open_chains(tab, 1, length)
  tab.click("Map")
  while tab.is_enabled("Zoom in") {
    tab.click("Zoom in")
    wait(1s)
  }

  tab.bounding_boxes(css(".node .box"))
}

test "the map of a long chain zooms in far enough to be read" {
  set_time_limit(120s)
  expect zoomed_boxes(open_tab("/"), 100)[0].width >= F64(box_width)
}

test "at any length, on a phone too, zooming in brings a box into view at full size" {
  set_time_limit(240s)
  tab = open_sized(each(360, 1280), 800)
  boxes = zoomed_boxes(tab, each(3, 25, 200))
  frame = tab.bounding_box(css(".zoomable-frame"))
  expect boxes[0].width >= F64(box_width) and boxes.any(box => box.overlaps(frame))
}

fn open_zoomed_map(tab: BrowserTab, presses: Int) {
  tab.click("Map")
  for _ in 0..presses {
    tab.click("Zoom in")
    wait(1s)
  }
}

fn middle(box: BoundingBox) -> BoundingBox {
  BoundingBox { x: box.x + box.width / 2.0, y: box.y + box.height / 2.0, width: 0.1, height: 0.1 }
}

// Tabs through this many boxes and back. Each has to be in view, and no larger or smaller.
fn tab_through_boxes(tab: BrowserTab, count: Int, window_height: Int) {
  width = tab.bounding_boxes(css(".node .box"))[0].width
  tab.focus(css(".zoomable-frame"))
  for press in 1..2 * count {
    tab.press(if press <= count { "tab" } else { "shift+tab" })
    spot = middle(tab.bounding_box(css(".node:focus .box")))
    expect spot.overlaps(tab.bounding_box(css(".zoomable-frame")))
    expect 0.0 < spot.y < F64(window_height)
    expect not tab.bounding_boxes(css("header, .trial-bar, .zoomable-buttons"))
      .any(cover => cover.overlaps(spot))
    expect (tab.bounding_boxes(css(".node .box"))[0].width / width - 1.0).abs() < 0.03
  }
}

test "on a zoomed map, each box comes into view as Tab reaches it" {
  set_time_limit(240s)
  tab = open_tab("/")
  (width, height) = each((1440, 900), (360, 800))
  tab.resize(width, height)
  open_zoomed_map(tab, each(1, 2))
  tab_through_boxes(tab, 12, height)

  // The map stops at its edge, even for a box in the first column.
  tab.press("tab")
  tab.press("tab")
  expect tab.is_focused("Media pipeline, 650 people") and place_in_frame(tab).0.abs() < 1.0
}

test "Tab shows each box on a wide map and on one that's taller than the window, at any zoom" {
  set_time_limit(240s)
  tab = open_tab("/")
  (width, height) = each((1280, 800), (360, 500))
  tab.resize(width, height)
  (count, length) = each((1, 14), (24, 1))
  open_chains(tab, count, length)
  open_zoomed_map(tab, each(0, 1, 3))
  tab_through_boxes(tab, count * length, height)
}

test "clicking or tapping a box that the frame cuts off doesn't move the map" {
  set_time_limit(120s)
  tab = open_sized(1440, 900)
  open_zoomed_map(tab, 1)
  tab.click("Open Holdout")
  (frame, before) = (tab.bounding_box(css(".zoomable-frame")), place_in_frame(tab))
  at = tab.bounding_boxes(css(".node .box"))
      .find_where(box => box.y < frame.y and middle(box).overlaps(frame))
    else panic("the frame cuts off the top of a box")
  name = tab.texts(css(".node .name"))[at]
  target = css(".node", showing: name)
  if each(true, false) { tab.click(target) } else { tab.tap(target) }
  wait(1s)
  expect tab.texts(css(".node.central .name")) == [name] and place_in_frame(tab) == before
}

fn place_in_frame(tab: BrowserTab) -> (F64, F64, F64) {
  (map, frame) =
    (tab.bounding_box(css(".zoomable-picture")), tab.bounding_box(css(".zoomable-frame")))
  (map.x - frame.x, map.y - frame.y, map.width)
}
