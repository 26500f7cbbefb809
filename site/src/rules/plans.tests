import ./changes { changes_between }
import ./edits { lifting, with_edit }
import ./example { example }
import ./helpers {
  PlainPlan, Tweak, board_from, excludes, needs, plain_plan, plainly_has, plainly_loses,
  some_people,
}
import ./people { Person }
import ./sample { everyone }
import ./switch { Link, Range, Switch }
import ./trail { route_from }

fn plan_text(was: Board, plan: Plan) -> Text {
  ranges = changes_between(was, plan.board)
    .map(change => "{change.name} {change.text.cut_text("→ ").1 else "?"}")
  "{ranges.join(", ")} reaches {plan.figures.audience} and affects {plan.figures.affected}"
}

// The advice for the switch whose id is 1.
fn advice_text(board: Board, target: Int, held: [Id] = []) -> Text {
  match advise(Survey(board, board, 1, everyone), held, target) {
    :met(audience) => "met by {audience}"
    :within_reach(plan) => plan_text(board, plan)
    :out_of_reach(plan) => "at most, {plan_text(board, plan)}"
    :stuck(audience) => "stuck at {audience}"
  }
}

test "Stories gets the plan that affects the fewest, and then the one with the fewest losses" {
  expect advice_text(example, 61) == "met by 61"
  expect advice_text(example, 62) == "Stories 1–56 reaches 65 and affects 4"
  expect advice_text(example, 200) == "Stories 1–82 reaches 200 and affects 139"
  expect advice_text(example, 250) == "Stories 1–92, Ranked feed 1–92 reaches 252 and affects 197"
  expect advice_text(example, 300)
    == "Stories 1–100, Media pipeline 35–100, Ranked feed 1–100 reaches 304 and affects 287"
  expect advice_text(example, 500)
    == "at most, Stories 1–100, Media pipeline 1–100, Ranked feed 1–100 reaches 490 and affects 627"
}

test "a plan leaves held ranges and protected switches alone" {
  guarded = with_edit(example, 11, :protect(true))
  expect advice_text(guarded, 300)
    == "at most, Stories 1–100, Ranked feed 1–100 reaches 299 and affects 277"
  expect advice_text(example, 200, held: [1]) == "Media pipeline 11–100 reaches 202 and affects 250"
  expect advice_text(guarded, 200, held: [1]) == "stuck at 61"

  // Holdout isn't on the trail, so no plan would change its range anyway.
  expect advice_text(example, 200, held: [6]) == advice_text(example, 200)
}

fn polls_with(polls: Range, other: Str, range: Range, link: Link) -> Board {
  Board.of([
    Switch { id: 1, name: "Polls", range: polls, links: [link] },
    Switch { id: 2, name: other, range },
  ])
}

test "a tie goes to the fewest numbers added, and then to the lowest band" {
  apart = polls_with(Range { low: 21, high: 30 }, "Editor", Range { low: 1, high: 10 }, needs(2))
  expect advice_text(apart, 25) == "Polls 8–30 reaches 30 and affects 30"
  expect advice_text(apart, 25, held: [1]) == "Editor 1–23 reaches 30 and affects 130"
  expect advice_text(apart, 25, held: [1, 2]) == "stuck at 0"

  quiet = polls_with(Range { low: 41, high: 50 }, "Quiet", Range { low: 31, high: 40 }, excludes(2))
  expect advice_text(quiet, 101) == "Polls 41–51 reaches 110 and affects 10"
}

test "a target is a whole number from 1 to 1,000" {
  for target in 1..=1000 { expect read_target("{target}") == target }
  expect read_target(" 1,000 ") == 1000
  for typed in ["", "0", "1001", "1,001", "2.5", "2,5", "-5", "1e2", "ten", "9".repeat(30)] {
    expect read_target(typed) is none
  }
}

fn is_gentler(a: PlainPlan, b: PlainPlan) -> Bool {
  if a.affected != b.affected { return a.affected < b.affected }
  if a.losses != b.losses { return a.losses < b.losses }
  if a.added != b.added { return a.added < b.added }
  a.band.low < b.band.low
}

// Tries each of the 5,050 bands in full, and compares the advice for each target with the best.
fn check_advice(released: Board, was: Board, center: Id, people: [Person], held: [Id]) {
  var allowed = List<PlainPlan>()
  for low in 1..=100 {
    for high in low..=100 {
      plan = plain_plan(released, was, center, people, Range { low, high })
      if plan.is_accepted and held.all(id => plan.board.get(id).range == was.get(id).range) {
        allowed.push(plan)
      }
    }
  }

  survey = Survey(released, was, center, people)
  now = people.count(person => plainly_has(was, center, person))
  most = allowed.map(plan => plan.audience).max() else now
  for target in 1..=min(most + 1, people.size) {
    advice = advise(survey, held, target)
    if target <= now or most == now {
      expect advice == if target <= now { Advice.met(now) } else { Advice.stuck(now) }
      continue
    }

    (:within_reach(plan) | :out_of_reach(plan)) = advice else panic("no plan was offered")
    expect (advice is :within_reach(_)) == (target <= most)
    rivals = allowed.filter(rival => rival.audience >= min(target, most))
    same =
      rivals.first_where(rival => rival.band == plan.figures.band) else panic("it isn't allowed")
    expect not rivals.any(rival => is_gentler(rival, same))
    expect plan.board.listed() == same.board.listed()
    expect plan.figures.audience == same.audience and plan.figures.affected == same.affected
    expect plan.losses.map(loss => (loss.switch.id, loss.losers.size))
      == was.listed()
        .map(
          switch => (
            switch.id,
            people.count(person => plainly_loses(was, plan.board, switch.id, person)),
          )
        )
        .filter(((_, losers)) => losers > 0)
  }
}

// Half of these are no switch's id, so that few ranges are held.
type Hold = Int where 1 <= it <= 12

test "on any board, the advice is what trying every band gives" (
  first: [Tweak],
  more: [Tweak],
  held: [Hold],
) {
  set_time_limit(240s)
  board = board_from(first + more)
  center =
    board.switches.max_by(switch => route_from(board, switch.id).size) else panic("it has six")
  check_advice(board_from(first), board, center.id, some_people, held.filter(id => id <= 6))
}

test "so it is on the example, with a trial and a protected switch" {
  set_time_limit(240s)
  trial = with_edit(example, 1, lifting(:link(excludes(5))))
  people = everyone.filter(person => person.id % 7 == 0)
  check_advice(
    with_edit(example, 11, :protect(each(false, true))),
    trial,
    each(1, 8, 11, 12),
    people,
    [],
  )
}
