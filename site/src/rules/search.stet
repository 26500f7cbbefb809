// Finding users and switches by name. Case and accents are ignored.
import text_search
import ./names { name_key }
import ./people { Person }
import ./switch { Switch }

// Enter picks the first of these, so names that begin with what's typed come before the others.
pub fn people_found(people: [Person], typed: Str) -> List<Person> {
  start = text_search.fold(typed.trim())
  people
    .filter(person => text_search.contains(person.name, typed.trim()))
    .sorted_by(person => not text_search.fold(person.name).starts_with(start))
}

// Spaces and what can't be seen count as they do wherever else switches' names are compared.
pub fn switches_found(switches: [Switch], typed: Str) -> List<Switch> {
  part = name_key(typed)
  switches.filter(switch => part.is_empty() or text_search.contains(name_key(switch.name), part))
}
