import test_tabs { css, open_tab }
import ./helpers { headline, open_file, switch_names, use_control }
import ./rules/board { Board }
import ./rules/switch { Switch }
import ./rules/switch_file { write_file }

with test_tabs

test "part of a name narrows the list, and leaves the central switch as it is" {
  tab = open_tab("/")
  tab.type("Find a switch", "CAM")
  expect switch_names(tab) == ["New camera", "Classic camera"]
  expect headline(tab).starts_with("Stories is")
  tab.click("Open Classic camera")
  expect headline(tab).starts_with("Classic camera is")
  expect not tab.is_visible("No switch has that in its name.")

  tab.type("Find a switch", "zebra")
  expect switch_names(tab).is_empty() and tab.is_visible("No switch has that in its name.")
  tab.type("Find a switch", "")
  expect switch_names(tab).size == 12
}

test "a search doesn't hide a switch that's just been added" {
  tab = open_tab("/")
  tab.type("Find a switch", "cam")
  use_control(tab, :add)
  expect switch_names(tab).last() == "Polls"
}

test "with 40 long names, the search stays in view and each name is shown whole" {
  set_time_limit(240s)
  tab = open_tab("/")
  width = each(360, 900, 1440)
  tab.resize(width, 900)
  switches = List.filled_by(40, id => Switch {
    id,
    name: if id == 39 { "W".repeat(40) } else { "Checkout redesign for returning users {id}" },
    is_protected: true,
  })

  open_file(tab, write_file(Board.of(switches)))
  tab.click("Open {"W".repeat(40)}")
  search = tab.bounding_box("Find a switch")
  expect search.y >= 52.0 and search.x >= 0.0 and search.x + search.width <= F64(width)
  for typed in ["www", "users 38"] {
    tab.type("Find a switch", typed)
    name = tab.bounding_box(css(".entry .name"))
    expect not tab.overflows_horizontally(css(".entry .name"))
    expect name.x >= 0.0 and name.x + name.width <= F64(width)
    expect not tab.overflows_horizontally(css("html"))
  }
}
