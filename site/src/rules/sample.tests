test "there are 1,000 people, and ten have each rollout number" {
  expect everyone.size == 1000
  for number in 1..=100 {
    expect everyone.count(person => person.number == number) == 10
  }
}

test "a person's id is their position, and nobody shares a name" {
  for position, person in everyone { expect person.id == position }
  expect Set.of(everyone.map(person => person.name)).size == everyone.size
}

test "each person is in one group of each attribute, and no group is empty" {
  for attribute in Attribute.all {
    expect everyone.all(person => person.group(attribute).attribute == attribute)
  }

  for group in Group.all {
    expect everyone.any(person => person.group(group.attribute) == group)
  }
}

// Saved switches only mean the same thing next year if the people are the same.
test "a person keeps their number and groups from one build to the next" {
  expect everyone[372] == Person {
    id: 372,
    name: "Amara Abe",
    number: 38,
    platform: :ios,
    country: :usa,
    plan: :free,
    version: :v8,
  }
}
