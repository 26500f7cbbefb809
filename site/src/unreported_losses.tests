// "Apply only this" asks before it takes a switch from someone who keeps it in the whole trial.
import json
import random
import test_tabs { BrowserTab, css, open_tab, role }
import ./helpers {
  apply_only, edit_switch, figures, groups, open_editor, open_holdout_trial, open_planned, report,
  saved, toggle_protection, use_control,
}
import ./rules/board { Board }
import ./rules/boards { Boards }
import ./rules/helpers as model { Tweak, board_from, boards_of, plainly_loses }
import ./rules/sample { everyone }
import ./rules/switch { State }
import ./rules/words { people_count, series }

with test_tabs

fn question(tab: BrowserTab) -> Text { tab.texts(css("dialog p")).join("") }

fn asking(losses: Str) -> Text {
  "This step alone would take switches from people who keep them in the whole trial: {losses}."
}

test "the question names each loss, Cancel changes nothing, and a yes applies the step" {
  set_time_limit(120s)
  tab = open_holdout_trial()
  before = saved(tab)
  apply_only(tab, "Holdout")
  expect question(tab) == asking(
    "Stories (61 people), Ranked feed (800 people), Story replies (39 people) and Story ads (23 people)"
  )
  tab.click("Cancel")
  expect saved(tab) == before and groups(tab) == ["Ranked feed", "Holdout"]
  tab.click("Undo")
  expect groups(tab) == ["Holdout"]
  tab.click("Redo")

  apply_only(tab, "Holdout")
  tab.click("Apply it anyway")
  expect groups(tab) == ["Ranked feed"] and tab.is_focused(css(".changes"))
  tab.click("Discard")
  expect figures(tab, "Ranked feed") == ["0"] and figures(tab, "Stories") == ["0"]
  for _ in 0..2 { tab.click("Undo") }
  expect saved(tab) == before
}

test "the question leaves out those whom the report has counted" {
  set_time_limit(120s)
  tab = open_holdout_trial()
  tab.type("Last number", "40")
  tab.press("enter")
  apply_only(tab, "Holdout")
  expect question(tab) == asking(
    "Stories (29 people), Ranked feed (400 people), Story replies (19 people) and Story ads (23 people)"
  )
}

test "a removal is asked about too, and Escape is a no" {
  set_time_limit(120s)
  tab = open_editor(name: "Data saver")
  use_control(tab, :remove)
  edit_switch(tab, "Status notes")
  tab.click("Remove the link to Stories")
  tab.click("Gains and losses")
  before = saved(tab)
  apply_only(tab, "Data saver, removed")
  expect question(tab) == asking("Status notes (15 people)")
  tab.press("escape")
  expect groups(tab) == ["Stories", "Data saver", "Status notes", "Live video"]
  expect saved(tab) == before

  apply_only(tab, "Data saver, removed")
  tab.click("Apply it anyway")
  expect groups(tab) == ["Status notes"] and report(tab) == ["Status notes 924 → 1,000"]
}

test "a refusal comes first, with no question" {
  set_time_limit(120s)
  tab = open_holdout_trial()
  toggle_protection(tab, "Ranked feed")
  before = saved(tab)
  apply_only(tab, "Holdout")
  expect tab.count(role(:dialog)) == 0 and saved(tab) == before
  expect tab.has_text(css(".group [role=alert]"), "800 people would lose Ranked feed")
}

test "steps that take nothing unreported need one press each" {
  set_time_limit(120s)
  tab = open_holdout_trial()
  for name in ["Ranked feed", "Holdout"] { apply_only(tab, name) }
  expect tab.count(css(".trial-bar")) == 0 and figures(tab, "Ranked feed") == ["900"]
}

test "a loss that the report has counted isn't asked about" {
  set_time_limit(120s)
  tab = open_planned()
  apply_only(tab, "Stories")
  expect tab.count(role(:dialog)) == 0
  tab.click("Discard")
  expect figures(tab, "Status notes") == ["{939 - 177}"]
}

// Those who have a switch in the release and in the trial, and don't in the next release.
fn plain_losses(boards: Boards, next: Board) -> List<Text> {
  boards.released.listed().filter_map(switch => {
    count = everyone.count(
      person => plainly_loses(boards.released, next, switch.id, person)
        and not plainly_loses(boards.released, boards.trial, switch.id, person)
    )
    if count == 0 { none } else { "{switch.name} ({people_count(count)})" }
  })
}

// A page takes seconds for each board, so it gets a few. rules/one_switch.tests draws hundreds.
fn drawn_board(seed: Int) -> Board {
  var rng = random.new(seed)
  var tweaks = List<Tweak>()
  for id in 1..=6 {
    tweaks.push(:range(id, 1 + rng.below(40), 100 - rng.below(40)))
    tweaks.push(:link(id, 1 + rng.below(6), State.all[rng.below(2)]))
  }

  board_from(tweaks)
}

test "whatever a step takes from anyone, the report counted it or the question did" {
  set_time_limit(240s)
  seed = each(0..10)
  boards = boards_of(drawn_board(2 * seed), drawn_board(2 * seed + 1))
  tab = open_tab("/")
  tab.store(:unsent, "switches", json.encode(boards))
  tab.click("Gains and losses")
  for name in groups(tab) {
    before = saved(tab)
    apply_only(tab, name)
    asked = question(tab)
    if not asked.is_empty() {
      expect saved(tab) == before
      tab.click("Apply it anyway")
    }

    losses = plain_losses(before, saved(tab).released)
    expect asked == if losses.is_empty() { "" } else { asking(series(losses, "and")) }
  }
}
