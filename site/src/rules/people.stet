// What a switch can know about a user.
import json { Json }

pub const last_number = 100

// A user has one rollout number, which every switch reads, and which never changes.
pub type RolloutNumber = Int where 1 <= it <= last_number, "must be from 1 to 100"

pub table Attribute | label: Str {
  platform          | "Platform"
  country           | "Country"
  plan              | "Plan"
  version           | "App version"
}

pub table Group | attribute: Attribute | label: Str {
  ios           | :platform            | "iOS"
  android       | :platform            | "Android"
  web           | :platform            | "Web"
  brazil        | :country             | "Brazil"
  germany       | :country             | "Germany"
  india         | :country             | "India"
  japan         | :country             | "Japan"
  nigeria       | :country             | "Nigeria"
  usa           | :country             | "USA"
  free          | :plan                | "Free"
  plus          | :plan                | "Plus"
  creator       | :plan                | "Creator"
  v7            | :version             | "v7"
  v8            | :version             | "v8"
  v9            | :version             | "v9"
}

pub Group is Json

pub fn Attribute.groups(self) -> List<Group> { Group.all.filter(group => group.attribute == self) }

pub data Person {
  key id: Int,
  name: Text,
  number: RolloutNumber,
  platform: Group,
  country: Group,
  plan: Group,
  version: Group,
}
  where platform.attribute == :platform
    and country.attribute == :country
    and plan.attribute == :plan
    and version.attribute == :version

pub fn Person.group(self, attribute: Attribute) -> Group {
  match attribute {
    :platform => @platform
    :country => @country
    :plan => @plan
    :version => @version
  }
}

pub fn Person.first_name(self) -> Str { @name.cut(' ').0 }
