import codec
import sha256 { sha256 }

test "there are 1,000 people, and ten have each rollout number" {
  expect everyone.size == 1000
  for number in 1..=100 {
    expect everyone.count(person => person.number == number) == 10
  }
}

test "a person's id is their position, and nobody shares a name" {
  for position, person in everyone { expect person.id == position }
  expect Set.of(everyone.map(person => person.name)).size == everyone.size
}

test "each person is in one group of each attribute, and no group is empty" {
  for attribute in Attribute.all {
    expect everyone.all(person => person.group(attribute).attribute == attribute)
  }

  for group in Group.all {
    expect everyone.any(person => person.group(group.attribute) == group)
  }
}

// Saved switches only mean the same thing next year if the people are the same.
test "a person keeps their number and groups from one build to the next" {
  expect everyone[372] == Person {
    id: 372,
    name: "Amara Abe",
    number: 38,
    platform: :ios,
    country: :usa,
    plan: :free,
    version: :v8,
  }
}

// A new seed, name or weight, or a change in how Stet draws random numbers, would fail this. Don't
// just update the digest, since every count that anyone has relied on would have changed too.
test "all 1,000 people keep their names, numbers and groups from one build to the next" {
  lines = everyone.map(person => {
    groups = [person.platform, person.country, person.plan, person.version]
    "{person.id},{person.name},{person.number},{groups.map(group => group.name).join(",")}"
  })

  expect codec.hex(sha256(lines.join("\n")))
    == "ac3f2d01272a541547e20c5119c9269e1e0448d36c9ba17b18b6ea9cab38c2b3"
}
