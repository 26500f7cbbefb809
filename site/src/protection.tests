import json
import test_tabs { BrowserTab, css, open_tab }
import ./helpers { open_file, start_over, toggle_protection }
import ./rules/boards { Boards }
import ./rules/example { example }

with test_tabs

fn marked(tab: BrowserTab) -> List<Text> { tab.texts(css(".entry:has(.protected) .name")) }

test "ticking Protected is an edit like any other, and is marked in the list" {
  tab = open_tab("/")
  expect marked(tab).is_empty()
  toggle_protection(tab, "Retro filters")
  tab.click("See who")
  expect marked(tab) == ["Retro filters"]
  expect tab.texts(css(".changes li")) == ["Retro filters Protected"]
  tab.click("Undo")
  expect marked(tab).is_empty() and not tab.is_visible("Discard")

  tab.click("Redo")
  tab.click("Apply")
  toggle_protection(tab, "Retro filters")
  expect marked(tab).is_empty()
  expect tab.texts(css(".changes li")) == ["Retro filters No longer protected"]
}

test "the tick outlasts a reload, and a download that's opened after starting over" {
  set_time_limit(120s)
  tab = open_tab("/")
  toggle_protection(tab, "Retro filters")
  if each(false, true) { tab.click("Apply") }
  tab.reload()
  expect marked(tab) == ["Retro filters"]
  tab.click("Download")
  start_over(tab, "Start with the example")
  expect marked(tab).is_empty()
  open_file(tab, tab.downloads()[0].text())
  expect marked(tab) == ["Retro filters"]
}

test "what was saved before there was a tick opens with none protected" {
  text = json.encode(Boards.releasing(example))
  older = text.replace(`,"is_protected":false`, "").replace("Holdout", "Control group")
  expect text.contains("is_protected") and not older.contains("is_protected")
  tab = open_tab("/")
  tab.store(:unsent, "switches", older)
  tab.reload()
  expect tab.is_visible("Open Control group") and marked(tab).is_empty()
}
