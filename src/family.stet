// A family as it's saved.
import tzdata

// A form shows the message that follows each `where`.
pub type Name = Text
  where not it.is_blank() and it.char_count() <= 30, "Enter a name of up to 30 characters."

pub type Role = parent | child

// A person's id is their account's.
pub data Parent { key id: Text, name: Name }

pub data Settings { name: Name, time_zone: Text }

pub data Family { settings: Settings, parents: List<Parent> } where not parents.is_empty()

// Returns none for anyone who isn't in the family.
pub fn Family.role_of(self, id: Str) -> Role? {
  if @parents.any(parent => parent.id == id) { :parent } else { none }
}

pub fn Family.member_ids(self) -> List<Text> { @parents.map(parent => parent.id) }

pub fn is_time_zone(name: Str) -> Bool { tzdata.load(name) is not none }
