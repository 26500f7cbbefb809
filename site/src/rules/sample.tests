test "there are 1,000 people, and ten have each rollout number" {
  expect everyone.size == 1000
  for number in 1..=100 {
    expect everyone.count(person => person.number == number) == 10
  }
}

test "a person's id is their position, and nobody shares a name" {
  for position, person in everyone { expect person.id == position }
  expect Set.of(everyone.map(person => person.name)).size == everyone.size
}

test "each person is in one group of each attribute, and no group is empty" {
  for attribute in Attribute.all {
    expect everyone.all(person => person.group(attribute).attribute == attribute)
  }

  for group in Group.all {
    expect everyone.any(person => person.group(group.attribute) == group)
  }
}
