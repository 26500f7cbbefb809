import ./sample { everyone }

test "every user's full name finds that user first" {
  set_time_limit(120s)
  for person in everyone {
    for typed in [person.name, " {person.name.lower_ascii()} "] {
      expect people_found(everyone, typed).first()?.name == person.name
    }
  }

  expect Set.of(everyone.map(person => person.name)).size == everyone.size
}

type Who = Int where 0 <= it < 1000
type Place = Int where 0 <= it <= 7

test "part of a name lists those that begin with it, and then the others, each in order" (
  who: Who,
  start: Place,
  length: Place,
) {
  name = everyone[who].name
  typed = name[min(start, name.size)..min(start + length, name.size)].upper_ascii()
  var beginning = List<Person>(), others = List<Person>()
  for person in everyone {
    match person.name.upper_ascii().bytes.find_bytes(typed.trim()) {
      some(0) => beginning.push(person)
      some(_) => others.push(person)
      none => {}
    }
  }

  expect people_found(everyone, typed).map(it => it.id) == (beginning + others).map(it => it.id)
}

test "a switch is found by any part of its name, whatever the case, accents and spacing" {
  names = ["New  camera", "Café", "Classic cam\u{200B}era", "Straße"]
  switches = List.filled_by(names.size, id => Switch { id, name: names[id] })
  for (typed, ids) in [
    (" ", "0 1 2 3"), ("CAMERA ", "0 2"), ("w c", "0"), ("cafe", "1"), ("FÉ", "1"), ("aß", "2 3"),
    ("polls", ""),
  ] {
    expect switches_found(switches, typed).map(switch => "{switch.id}").join(" ") == ids
  }
}
