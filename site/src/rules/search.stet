// Finding users by name. Case and accents are ignored.
import text_search
import ./people { Person }

// Enter picks the first of these, so names that begin with what's typed come before the others.
pub fn people_found(people: [Person], typed: Str) -> List<Person> {
  start = text_search.fold(typed.trim())
  people
    .filter(person => text_search.contains(person.name, typed.trim()))
    .sorted_by(person => not text_search.fold(person.name).starts_with(start))
}
