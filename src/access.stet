// Who may see and do what. Saved rows are private, so queries and mutations get them from here, and
// don't test the user themselves.
//
// Where a row is opened or saved, a `prove identical` step shows the proofs of `State.rules` which
// two rows they're comparing. So a mutation doesn't have to.
import calls
import time { Date }
import server/backend { User }
import server/private_rows { Private, Reader }
import ./board { Board }
import ./family { Child, CodeHash, Family, Name, Parent, Role }
import ./moves { Turn }
import ./state { State }

// Someone who is in a family. Only this module can make one, so an export can't skip the check.
pub check Viewer {
  reader: Reader,
  pub readonly id: Text,
  pub readonly role: Role,
  pub readonly family: Family,
}

// Returns none if the user isn't in a family.
pub fn find_viewer(db: State, user: User) -> Viewer? {
  // A viewer can only read the rows of a family that lists them.
  claim if result is some(viewer) {
    db.families.row(viewer.reader.owner)?.read(viewer.reader)?.role_of(user.id) == viewer.role
  }

  (family_id, stored) = try db.families.find(it => it.member, user.id)
  reader = private_rows.read_as(family_id)
  found = copy try stored.read(reader)
  prove identical(db.family_at(family_id), some(found))
  Viewer { reader, id: user.id, role: try found.role_of(user.id), family: found }
}

pub fn member(db: State, user: User) -> Viewer {
  find_viewer(db, user)
    else fail calls.forbidden("You aren't in a family yet.").with_code("no_family")
}

pub fn parent(db: State, user: User) -> Viewer {
  viewer = member(db, user)
  if viewer.role is not :parent { fail calls.forbidden("Only a parent can do that.") }
  viewer
}

pub fn check_has_no_family(db: State, user: User) {
  if find_viewer(db, user) is not none { fail calls.forbidden("You're already in a family.") }
}

// A parent, and where one of their children is in the family's list. It takes one of these to
// change another person's account, and only this module can make one.
pub type OwnChild {
  pub readonly parent_id: Text,
  pub readonly family_id: Text,
  pub readonly family: Family,
  pub readonly at: Size,
}
  claim @family.role_of(@parent_id) == :parent and @at < @family.children.size

pub fn OwnChild.child(self) -> Child { @family.children[@at] }

// Finds one of the family's present children.
pub fn Viewer.own_child(self, id: Str) -> OwnChild {
  claim if succeeds {
    result.parent_id == @id
      and identical(result.family, @family)
      and result.child().id == id
      and not result.child().has_left
  }

  @own_child_where(child => child.id == id and not child.has_left)
    else fail calls.not_found("That child isn't in your family.")
}

pub fn Viewer.own_removed_child(self, id: Str) -> OwnChild {
  claim if succeeds {
    result.parent_id == @id
      and identical(result.family, @family)
      and result.child().id == id
      and result.child().can_return
  }

  @own_child_where(child => child.id == id and child.can_return)
    else fail calls.not_found("That child is back already, or isn't yours to bring back.")
}

fn Viewer.own_child_where(self, is_wanted: fn(Child) -> Bool) -> OwnChild? {
  if @family.role_of(@id) != :parent { return none }
  at = try @family.children.find_where(is_wanted)
  OwnChild { parent_id: @id, family_id: @reader.owner, family: @family, at }
}

pub spec fn Viewer.family_id(self) -> Text { @reader.owner }

pub fn Viewer.save_family(self, edit db: State, take changed: Family) {
  spec kept = changed
  db.families.put(@reader.owner, Private(@reader.owner, changed))
  prove identical(db.family_at(@reader.owner), some(kept))
}

pub fn Viewer.is_alone(self) -> Bool { @family.member_ids().size == 1 }

pub fn Viewer.delete_family(self, edit db: State) {
  if not @is_alone() {
    fail calls.forbidden("A family can only be deleted once everyone else has left it.")
  }

  db.families.remove(@reader.owner)
  _ = db.boards.remove_range(:under(@reader.owner))
}

// The weeks for which the viewer's family has a board, oldest first.
pub fn Viewer.weeks(self, db: State) -> List<Date> {
  db.boards.all().under(@reader.owner).keys().map(((_, week)) => week)
}

pub fn Viewer.find_board(self, db: State, week: Date) -> Board? {
  stored = try db.boards.get((@reader.owner, week))
  found = stored.read(@reader) else panic("a board is saved under its own family's id")
  prove identical(db.board_at(@reader.owner, week), some(found))
  found
}

pub fn Viewer.board(self, db: State, week: Date) -> Board {
  @find_board(db, week) else fail calls.not_found("That week has no board.")
}

pub fn Viewer.save_board(self, edit db: State, week: Date, take changed: Board) {
  spec kept = changed
  db.boards.put((@reader.owner, week), Private(@reader.owner, changed))
  prove identical(db.board_at(@reader.owner, week), some(kept))
}

// The week of the board on which a child holds a square, if they do.
pub fn Viewer.week_held_by(self, db: State, child_id: Str) -> Date? {
  claim every week: Date {
    (result == week) == db.holds_in(@reader.owner, week, child_id)
  }

  ((family_id, week), _) = try db.boards.find(it => it.holder, child_id)
  if family_id == @reader.owner { week } else { none }
}

// This is asked of the whole family, so it reads just the keys, where `find` would copy each board.
fn Viewer.is_busy_elsewhere(self, db: State, id: Text, week: Date) -> Bool {
  claim result == any other: Date { other != week and db.holds_in(@reader.owner, other, id) }

  db.boards
    .all_with_key(it => it.holder, id)
    .keys()
    .any(((family_id, other)) => family_id == @reader.owner and other != week)
}

pub fn Viewer.turn(self, db: State, week: Date, now: Moment) -> Turn {
  claim result.is_this_week == (week == @family.this_week(now))
  claim result.today == @family.weekday(now)
  claim every id in @family.member_ids() {
    result.busy_elsewhere.has(id)
      == any other: Date { other != week and db.holds_in(@reader.owner, other, id) }
  }

  Turn {
    user_id: @id,
    role: @role,
    children: @family.children,
    now,
    today: @family.weekday(now),
    is_this_week: week == @family.this_week(now),
    busy_elsewhere: @family.member_ids().filter(id => @is_busy_elsewhere(db, id, week)),
  }
}

// Someone who has a family's invitation. All that they can do is learn its name, and join it.
pub check Invitee { id: Text, family_id: Text, family: Family }

pub fn invitee(db: State, user: User, code_hash: CodeHash, now: Moment) -> Invitee {
  claim if succeeds {
    result.family.invitation is some(open) and open.code_hash == code_hash and now < open.expires
  }

  check_has_no_family(db, user)
  if db.families.find(it => it.invitation, code_hash) is some((family_id, stored))
      and stored.read(private_rows.read_as(family_id)) is some(found)
      and found.has_open_invitation(code_hash, now) {
    prove identical(db.family_at(family_id), some(found))
    return Invitee { id: user.id, family_id, family: found }
  }

  fail calls.not_found("That invitation doesn't work any more. Ask for a new link.")
}

pub fn Invitee.family_name(self) -> Text { @family.settings.name }

pub fn Invitee.join(self, edit db: State, name: Name) {
  @family.check_has_room()
  var joined = Family { ..@family, invitation: none }
  joined.parents.push(Parent { id: @id, name })
  spec kept = joined
  db.families.put(@family_id, Private(@family_id, joined))
  prove identical(db.family_at(@family_id), some(kept))
}
