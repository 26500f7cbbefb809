// Finding users by name. Case and accents are ignored.
import text_search
import ./people { Person }

// Enter picks the first of these.
pub fn people_found(people: [Person], typed: Str) -> List<Person> {
  people.filter(person => text_search.contains(person.name, typed.trim()))
}
