import test_tabs { BrowserTab }
import ./rules/people { Person }
import ./rules/sample { everyone }

// These restate the example's rules, so that the tests have answers of their own.
pub fn saves_data(person: Person) -> Bool {
  person.platform == :android and person.country is :brazil | :india | :nigeria
}

// Whether only a rollout number could keep this person from Stories.
pub fn suits_stories(person: Person) -> Bool {
  person.platform != :web and person.version != :v7 and not saves_data(person)
}

pub fn someone(fits: fn(Person) -> Bool) -> Person {
  everyone.first_where(fits) else panic("the sample has nobody like that")
}

pub fn find_user(tab: BrowserTab, person: Person) {
  tab.type("Find a user", person.name)
  tab.press("enter")
}
