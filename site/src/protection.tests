import json
import test_tabs { BrowserTab, css, open_tab }
import ./helpers {
  add_switch, changes, figures, open_file, refusal, start_over, toggle_protection, use_control,
}
import ./rules/boards { Boards }
import ./rules/example { example }

with test_tabs

fn marked(tab: BrowserTab) -> List<Text> { tab.texts(css(".entry:has(.protected) .name")) }

test "ticking Protected is an edit like any other, and is marked in the list" {
  tab = open_tab("/")
  expect marked(tab).is_empty()
  toggle_protection(tab, "Retro filters")
  tab.click("See who")
  expect marked(tab) == ["Retro filters"]
  expect changes(tab) == ["Retro filters", "Protected"]
  tab.click("Undo")
  expect marked(tab).is_empty() and not tab.is_visible("Discard")

  tab.click("Redo")
  tab.click("Apply")
  toggle_protection(tab, "Retro filters")
  expect marked(tab).is_empty()
  expect changes(tab) == ["Retro filters", "No longer protected"]
}

test "the tick outlasts a reload, and a download that's opened after starting over" {
  set_time_limit(120s)
  tab = open_tab("/")
  toggle_protection(tab, "Retro filters")
  if each(false, true) { tab.click("Apply") }
  tab.reload()
  expect marked(tab) == ["Retro filters"]
  tab.click("Download")
  start_over(tab, "Start with the example")
  expect marked(tab).is_empty()
  open_file(tab, tab.downloads()[0].text())
  expect marked(tab) == ["Retro filters"]
}

test "what was saved before there was a tick opens with none protected" {
  text = json.encode(Boards.releasing(example))
  older = text.replace(`,"is_protected":false`, "").replace("Holdout", "Control group")
  expect text.contains("is_protected") and not older.contains("is_protected")
  tab = open_tab("/")
  tab.store(:unsent, "switches", older)
  tab.reload()
  expect tab.is_visible("Open Control group") and marked(tab).is_empty()
}

const lift_pipeline = "Try Media pipeline without “Rollout number 36–100”"

fn open_protecting(name: Str) -> BrowserTab {
  tab = open_tab("/")
  toggle_protection(tab, name)
  tab.click("Apply")
  tab
}

test "Retro filters can't be taken from anyone until its unticking has been applied" {
  set_time_limit(120s)
  tab = open_protecting("Retro filters")
  tab.click(lift_pipeline)
  tab.click("See who")
  expect figures(tab, "Stories") == ["+191", "252"] and tab.is_disabled("Apply")
  expect tab.is_visible("Can’t be applied: 91 people would lose Retro filters")
  expect refusal(tab) == ["91 people would lose Retro filters, which is protected."]
  toggle_protection(tab, "Retro filters")
  expect tab.is_disabled("Apply")
  expect refusal(tab) == ["91 people would lose Retro filters, which is protected."]

  tab.click("Discard")
  use_control(tab, :remove)
  expect tab.is_disabled("Apply")
  expect refusal(tab) == ["136 people would lose Retro filters, which is protected."]

  tab.click("Discard")
  toggle_protection(tab, "Retro filters")
  tab.click("Apply")
  tab.click("Trail")
  tab.click(lift_pipeline)
  tab.click("Apply")
  expect figures(tab, "Stories") == ["252"] and figures(tab, "Retro filters") == ["45"]
}

test "a tick that's only in the trial protects too, and each switch has its own figure" {
  tab = open_tab("/")
  tab.click(lift_pipeline)
  for name in ["Retro filters", "Stories", "Classic camera"] { toggle_protection(tab, name) }
  tab.click("See who")
  expect tab.is_disabled("Apply")
    and refusal(tab) == [
      "254 people would lose Classic camera, which is protected.",
      "91 people would lose Retro filters, which is protected.",
    ]
  expect tab.is_visible(
    "Can’t be applied: 254 people would lose at least one of 2 protected switches"
  )
}

test "those who'd gain a protected switch don't make up for those who'd lose it" {
  tab = open_protecting("Holdout")
  tab.type("End of range", "100")
  expect tab.is_enabled("Apply")
  tab.type("Start of range", "47")
  expect figures(tab, "Holdout") == ["+450", "−10", "540"] and tab.is_disabled("Apply")
}

test "a protected switch that's removed and entered again is lost only by those who don't get it" {
  tab = open_protecting("Holdout")
  use_control(tab, :remove)
  expect tab.is_disabled("Apply")
  add_switch(tab, "holdout")
  expect tab.is_enabled("Apply")
  tab.type("End of range", "50")
  expect tab.is_visible("Can’t be applied: 50 people would lose holdout")
}

test "a file can't take a protected switch away, but Start over, Undo and Redo still can" {
  tab = open_protecting("Retro filters")
  open_file(tab, `{"switches": []}`)
  expect tab.is_disabled("Apply")
  expect refusal(tab) == ["136 people would lose Retro filters, which is protected."]
  start_over(tab, "Start with no switches")
  expect not tab.is_visible("Discard") and tab.count(css(".entry")) == 0
  tab.click("Undo")
  expect tab.is_disabled("Apply")
  tab.click("Redo")
  expect not tab.is_visible("Discard") and tab.count(css(".entry")) == 0
}
