// What each person's dot shows in the picture of the crowd.
import ./census { Outcome }
import ./switch { Switch }
import ./trail { Step, steps_passed }

pub table Dot  | label: Str {
  has          | "get it"
  blocked      | "in range, but blocked"
  outside      | "outside its range"
  still_in     | "still in"
  just_stopped | "stopped by this rule"
  gone         | "stopped earlier"
}

// The crowd at the end of the trail.
pub fn final_dots(census: [Outcome], center: Switch) -> List<Dot> {
  census.map(outcome => if outcome.on.has(center.id) {
    Dot.has
  } else if center.range.has(outcome.person.number) {
    :blocked
  } else {
    :outside
  })
}

// The crowd once the first `taken` steps of the trail have been taken.
pub fn dots_after(census: [Outcome], steps: [Step], taken: Int) -> List<Dot> {
  census.map(outcome => {
    passed = steps_passed(steps, outcome)
    if passed >= taken { Dot.still_in } else if passed == taken - 1 { :just_stopped } else { :gone }
  })
}
