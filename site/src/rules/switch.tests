import ./helpers { ana, excludes, needs }

fn is_on_for_ana(switch: Switch, on: [Id] = []) -> Bool { switch.is_on_for(ana, Set.of(on)) }

test "a range includes both of its ends, and nothing beyond them" {
  for (low, high, expected) in [
    (40, 60, true), (1, 40, true), (40, 40, true), (41, 60, false), (1, 39, false),
  ] {
    expect is_on_for_ana(Switch { id: 1, name: "A", range: Range { low, high } }) == expected
  }
}

test "an audience takes any of one attribute's groups, and asks about each attribute" {
  expect is_on_for_ana(Switch { id: 1, name: "A" })
  expect is_on_for_ana(Switch { id: 1, name: "A", audience: [:ios, :android, :free] })
  expect not is_on_for_ana(Switch { id: 1, name: "A", audience: [:ios, :plus] })
  expect not is_on_for_ana(Switch { id: 1, name: "A", audience: [:web, :brazil] })
  expect not is_on_for_ana(Switch { id: 1, name: "A", audience: [:india] })
  expect not is_on_for_ana(Switch { id: 1, name: "A", audience: [:v7, :v8] })
}

test "a disabled switch is off" {
  expect not is_on_for_ana(Switch { id: 1, name: "A", is_enabled: false })
}

test "a prerequisite has to be on, and an exclusion has to be off" {
  switch = Switch { id: 1, name: "A", links: [needs(2), excludes(3)] }

  expect is_on_for_ana(switch, on: [2])
  expect not is_on_for_ana(switch, on: [])
  expect not is_on_for_ana(switch, on: [2, 3])
}
