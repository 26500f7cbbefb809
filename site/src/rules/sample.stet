// The made-up users. They are a constant, so nothing that happens on the page can change them.
import random
import ./people { Attribute, Group, Person, RolloutNumber, last_number }

// Each rollout number has equally many users, so a range of 50 numbers is exactly half of them.
pub const people_per_number = 10

// A person's id is their position here.
pub const everyone: List<Person> = make_up_people()

// A number of people, as a percentage of the sample.
pub fn share(count: Int) -> F64 { F64(count) * 100.0 / F64(everyone.size) }

const first_names = """
  Aiko Amara Ana Arjun Ben Bruno Carla Chidi Clara Dana Dev Diego Elif Emeka Emil Farah Felix
  Gabi Grace Hana Haruto Ines Isha Jonas Jules Kavya Kenji Lara Leo Lucas Maya Mei Mila Nadia
  Ngozi Noah Omar Priya Rafa Ravi Rosa Sam Sora Tariq Theo Tunde Uma Vera Yuki Zoe
  """

const last_names = """
  Abe Adeyemi Almeida Bauer Bello Brooks Carter Costa Das Diaz Eze Fischer Gupta Hayes Ito Iyer
  Keller Khan Kim Lima Mehta Mori Nair Novak Obi Okafor Park Patel Reed Rocha Sato Schmidt Silva
  Singh Souza Tanaka Vogel Walker Weber Young
  """

// How common a group is, beside the others of its attribute.
table weight(group: Group) -> F64 {
  :ios     => 38.0
  :android => 48.0
  :web     => 14.0
  :brazil  => 17.0
  :germany => 12.0
  :india   => 22.0
  :japan   => 11.0
  :nigeria => 10.0
  :usa     => 28.0
  :free    => 70.0
  :plus    => 22.0
  :creator => 8.0
  :v7      => 18.0
  :v8      => 30.0
  :v9      => 52.0
}

fn pick_group(edit rng: random.Rng, attribute: Attribute) -> Group {
  groups = attribute.groups()
  groups[rng.weighted(groups.map(weight)) else panic("every attribute has groups")]
}

fn every_full_name() -> List<Text> {
  var names = List<Text>()
  for first in first_names.words() {
    for last in last_names.words() { names.push("{first} {last}") }
  }

  names
}

fn make_up_people() -> List<Person> {
  var rng = random.new(2027), names = every_full_name()
  rng.shuffle(edit names)
  List.filled_by(last_number * people_per_number, id => Person {
    id,
    name: names[id],
    number: RolloutNumber(id / people_per_number + 1),
    platform: pick_group(edit rng, :platform),
    country: pick_group(edit rng, :country),
    plan: pick_group(edit rng, :plan),
    version: pick_group(edit rng, :version),
  })
}
