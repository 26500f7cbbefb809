// What each person's dot shows in the picture of the crowd.
import ./census { Outcome }
import ./impact { shift }
import ./meaning { is_in_range }
import ./switch { Switch }
import ./trail { Step, steps_passed }

pub table Dot  | label: Str {
  has          | "get it"
  gains        | "gain it"
  loses        | "lose it"
  blocked      | "in range, but blocked"
  outside      | "outside its range"
  still_in     | "still in"
  just_stopped | "stopped by this rule"
  gone         | "stopped earlier"
}

// The crowd at the end of the trail, with those whom the trial changes marked.
pub fn final_dots(released: [Outcome], census: [Outcome], center: Switch) -> List<Dot> {
  require released.size == census.size
  claim result.size == census.size
  claim every i in 0..census.size {
    (had, has) = (released[i].on.has(center.id), census[i].on.has(center.id))
    (result[i] == :has) == (had and has)
      and (result[i] == :gains) == (has and not had)
      and (result[i] == :loses) == (had and not has)
      and (result[i] == :blocked)
        == (not had and not has and is_in_range(census[i].person, center.range))
      and (result[i] == :outside)
        == (not had and not has and not is_in_range(census[i].person, center.range))
  }

  List.filled_by(census.size, i => match shift(released[i], census[i], center.id) {
    :gains => Dot.gains
    :loses => :loses
    :same if census[i].on.has(center.id) => :has
    :same if center.range.has(census[i].person.number) => :blocked
    :same => :outside
  })
}

// The crowd once the first `taken` steps of the trail have been taken.
pub fn dots_after(census: [Outcome], steps: [Step], taken: Int) -> List<Dot> {
  claim result.size == census.size
  claim if 0 <= taken <= steps.size {
    every i in 0..census.size {
      (result[i] == :still_in) == steps[..taken].all(step => step.admits(census[i]))
    }
  }

  claim if 1 <= taken <= steps.size {
    every i in 0..census.size {
      was_in = steps[..taken - 1].all(step => step.admits(census[i]))
      (result[i] == :gone) == not was_in
        and (result[i] == :just_stopped) == (was_in and not steps[taken - 1].admits(census[i]))
    }
  }

  census.map(outcome => {
    passed = steps_passed(steps, outcome)
    if passed >= taken { Dot.still_in } else if passed == taken - 1 { :just_stopped } else { :gone }
  })
}
