import test_tabs { BrowserTab, css }
import ./rules/people { Person }
import ./rules/sample { everyone }

// These restate the example's rules, so that the tests have answers of their own.
pub fn saves_data(person: Person) -> Bool {
  person.platform == :android and person.country is :brazil | :india | :nigeria
}

// Whether only a rollout number could keep this person from Stories.
pub fn suits_stories(person: Person) -> Bool {
  person.platform != :web and person.version != :v7 and not saves_data(person)
}

pub fn someone(fits: fn(Person) -> Bool) -> Person {
  everyone.first_where(fits) else panic("the sample has nobody like that")
}

pub fn find_user(tab: BrowserTab, person: Person) {
  tab.type("Find a user", person.name)
  tab.press("enter")
}

pub fn headline(tab: BrowserTab) -> Text { tab.texts(css("h1")).join("") }

// The figures beside a switch in the list: any gains, any losses, and then how many get it.
pub fn figures(tab: BrowserTab, name: Str) -> List<Text> {
  tab.texts(css(`[aria-label="Open ` + name + `"] :is(.delta, .reach)`))
}

pub fn open_file(tab: BrowserTab, text: Str) {
  tab.add_file("switches.json", "application/json", text.bytes)
  tab.type(css("input[type=file]"), "switches.json")
}
