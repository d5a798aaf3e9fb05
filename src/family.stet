// A family as it's saved.
import calls
import time { Date }
import tzdata
import ../share/chore_limits { Day }
import ../share/mascots { Mascot }

// A family is one row, so it has to stay small.
const max_people = 30

// A form shows the message that follows each `where`.
pub type Name = Text
  where not it.is_blank() and it.char_count() <= 30, "Enter a name of up to 30 characters."

// It has no @, so a child's account can't take a grown-up's email address.
pub type Username = Text
  where 3 <= it.size <= 30
      and it.bytes.all(c => c is 'a'..='z' | 'A'..='Z' | '0'..='9' | '.' | '-'),
    "Use 3 to 30 letters, digits, dots or dashes."

pub type Role = parent | child

// A person's id is their account's.
pub data Parent { key id: Text, name: Name }

pub data Profile { name: Name, mascot: Mascot }

// A child who has left is kept, so that their old squares still have their name.
pub data Child {
  key id: Text,
  profile: Profile,
  username: Username,
  has_left: Bool = false,
  can_return: Bool = false,  // The first release deleted a leaver's account, so those can't.
  needs_new_password: Bool = false,  // A parent who has left may know this one.
} where has_left or not can_return

pub fn Child.is_gone_for_good(self) -> Bool { @has_left and not @can_return }

pub data Settings { name: Name, time_zone: Text }

pub type CodeHash = [u8; 32]

// Whoever has the code may join as a parent.
pub data Invitation { code_hash: CodeHash, expires: Moment }

pub data Family {
  settings: Settings,
  parents: List<Parent>,
  children: List<Child> = [],
  invitation: Invitation? = none,
} where not parents.is_empty()

// Returns none for anyone who isn't in the family.
pub fn Family.role_of(self, id: Str) -> Role? {
  // The rules and access.stet both call this, so no other proof would notice a mistake in it.
  spec is_parent = any parent in @parents { parent.id == id }
  spec is_child = any child in @children { child.id == id and not child.has_left }
  claim (result == :parent) == is_parent and (result is none) == not (is_parent or is_child)

  if @parents.any(parent => parent.id == id) { return :parent }
  if @children.any(child => child.id == id and not child.has_left) { :child } else { none }
}

// The children who are still in the family. `children` has those who have left too.
pub fn Family.players(self) -> List<Child> { @children.filter(child => not child.has_left) }

// The children who have been removed, and can be brought back.
pub fn Family.removed_children(self) -> List<Child> { @children.filter(child => child.can_return) }

pub fn Family.member_ids(self) -> List<Text> {
  claim every id: Text { result.has(id) == (@role_of(id) is not none) }

  @parents.map(parent => parent.id) + @players().map(child => child.id)
}

pub fn Family.profile_of(self, id: Str) -> Profile? {
  @children.first_where(child => child.id == id)?.profile
}

pub fn Family.name_of(self, id: Str) -> Text {
  if @profile_of(id) is some(profile) { return profile.name }
  @parents.first_where(parent => parent.id == id)?.name else panic("they were never in this family")
}

pub fn Family.has_open_invitation(self, code_hash: CodeHash, now: Moment) -> Bool {
  @invitation is some(open) and open.code_hash == code_hash and now < open.expires
}

pub fn Family.check_has_room(self) {
  if @parents.size + @children.size >= max_people {
    fail calls.invalid(
      "A family can have up to {max_people} people, counting children who have left."
    )
  }
}

// A week is known by its Monday, and begins at midnight where the family lives.
pub fn Family.this_week(self, now: Moment) -> Date { @today(now).monday() }

pub fn Family.next_week(self, now: Moment) -> Date {
  @this_week(now).plus_days(7) else panic("the calendar has run out")
}

pub fn Family.can_plan(self, week: Date, now: Moment) -> Bool {
  week == @this_week(now) or week == @next_week(now)
}

pub fn Family.today(self, now: Moment) -> Date {
  tzdata.load(@settings.time_zone)?.to_local(now).date else panic("an unknown zone isn't saved")
}

pub fn Family.weekday(self, now: Moment) -> Day { chore_limits.day_of(@today(now)) }

pub fn is_time_zone(name: Str) -> Bool { tzdata.names().has(name) }
