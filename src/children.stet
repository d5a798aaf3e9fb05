// Children's accounts. A child needs no email address, since a parent chooses their username and
// password.
import calls { Edit, Seen }
import unicode
import server/backend { After, Password, Tx, User }
import server/members { PasswordHash }
import ./access { Viewer }
import ./child_accounts
import ./family { Child, Family, Profile, Username }
import ./held_squares { HeldSquare }
import ./membership
import ./state { database, State }

// A child as Family lists them. The page passes this back to remove them, so nobody frees a square
// that they weren't told of.
pub data ListedChild { key id: Text, profile: Profile, username: Username, held: HeldSquare? }

pub fn listed(db: State, viewer: Viewer, now: Moment, child: Child) -> ListedChild {
  claim if succeeds {
    held_squares.names_the_square(result.held?.square, db, viewer, child.id)
  }

  ListedChild {
    id: child.id,
    profile: child.profile,
    username: child.username,
    held: held_squares.held_by(db, viewer, now, child.id),
  }
}

// Hashing a password is too slow for a transaction, so it comes first, and `save` is the change.
export mutation add(
  _user: User,
  profile: Profile,
  username: Username,
  password: Password,
) -> After<NewChild, Text> {
  After(NewChild { profile, username, password: backend.hash_password(password, database) })
}

data NewChild { profile: Profile, username: Username, password: PasswordHash }

NewChild is backend.Change {
  fn save(self, user: User, edit db: State, edit tx: Tx) -> Text {
    viewer = access.parent(db, user)

    // This comes first, since a full family can still bring a child back.
    check_stands_out(viewer.family, viewer.family.children.size, @profile)
    viewer.family.check_has_room()
    check_is_free(tx, @username)

    id = copy members.add_account(edit tx, @username, @password, database).id
    var changed = copy viewer.family
    changed.children.push(Child { id, profile: @profile, username: @username })
    viewer.save_family(edit db, changed)
    id
  }
}

export mutation change(user: User, edit db: State, id: Text, profile: Edit<Profile>) -> Profile {
  viewer = access.parent(db, user)
  at = viewer.own_child(id).at
  edited = profile.over(viewer.family.children[at].profile)
  check_stands_out(viewer.family, at, edited)

  var changed = copy viewer.family
  changed.children[at].profile = edited
  viewer.save_family(edit db, changed)
  edited
}

// This is a record so that a refusal can name its field, and is then shown there.
pub data Login { username: Username }

// The child stays signed in.
export mutation change_username(
  user: User,
  edit db: State,
  edit tx: Tx,
  id: Text,
  login: Edit<Login>,
) -> Login {
  claim identical(db.boards, (old db).boards)

  viewer = access.parent(db, user)
  own = viewer.own_child(id)
  edited = login.over(Login { username: own.child().username })
  check_is_free(tx, edited.username, except_for: id)

  var changed = copy viewer.family
  changed.children[own.at].username = edited.username
  viewer.save_family(edit db, changed)
  child_accounts.change(edit tx, own, :set_username(edited.username))
  edited
}

// This also signs the child out everywhere.
export mutation set_password(_user: User, id: Text, password: Password) -> After<NewPassword, ()> {
  After(NewPassword { id, password: backend.hash_password(password, database) })
}

data NewPassword { id: Text, password: PasswordHash }

NewPassword is backend.Change {
  fn save(self, user: User, edit db: State, edit tx: Tx) {
    viewer = access.parent(db, user)
    own = viewer.own_child(@id)
    var changed = copy viewer.family
    changed.children[own.at].needs_new_password = false
    viewer.save_family(edit db, changed)
    child_accounts.change(edit tx, own, :set_password(@password))
  }
}

// Closes a child's account. The squares that they finished still count.
export mutation remove(user: User, edit db: State, edit tx: Tx, seen: Seen<ListedChild>) {
  claim if succeeds { db.has_same_wins(old db) }

  claim if succeeds {
    access.find_viewer(old db, user) is some(parent)
      and held_squares.names_the_square(seen.value.held?.square, old db, parent, seen.value.id)
  }

  viewer = access.parent(db, user)
  id = seen.value.id
  own = viewer.own_child(id)
  seen.check_unchanged(listed(db, viewer, tx.now, own.child()))
  if viewer.week_held_by(db, id) is some(week) {
    held_squares.free_square_of(edit db, viewer, id, week, tx.now)
  }

  var changed = copy viewer.family
  changed.children[own.at] = Child { ..own.child(), has_left: true, can_return: true }
  viewer.save_family(edit db, changed)
  child_accounts.change(edit tx, own, :close)
}

// The child keeps their id, and so their place in the family and on every board.
export mutation bring_back(
  _user: User,
  id: Text,
  username: Username,
  password: Password,
) -> After<ReturningChild, ()> {
  After(ReturningChild { id, username, password: backend.hash_password(password, database) })
}

data ReturningChild { id: Text, username: Username, password: PasswordHash }

ReturningChild is backend.Change {
  fn save(self, user: User, edit db: State, edit tx: Tx) {
    claim identical(db.boards, (old db).boards)

    viewer = access.parent(db, user)
    own = viewer.own_removed_child(@id)
    check_is_free(tx, @username)

    var changed = copy viewer.family
    changed.children[own.at] = Child {
      ..own.child(),
      username: @username,
      has_left: false,
      can_return: false,
      needs_new_password: false,
    }

    viewer.save_family(edit db, changed)
    child_accounts.change(edit tx, own, :reopen(@username, @password))
  }
}

fn check_is_free(tx: Tx, username: Username, except_for: Str? = none) {
  if tx.members.by_name(username) is some(holder) and holder.id != except_for {
    fail calls.invalid("That username is taken. Try adding your last name.", field: "username")
  }
}

// The board names the children who can win a line, so they mustn't share a name. `at` is where this
// child is in the family's list, or will be.
fn check_stands_out(owners: Family, at: Size, profile: Profile) {
  claim succeeds == membership.is_name_free(owners, at, profile.name)

  for other_at, other in owners.children {
    if other_at == at or other.is_gone_for_good() { continue }
    if unicode.name_key(other.profile.name) != unicode.name_key(profile.name) { continue }
    reason: Text = if other.can_return {
      "{other.profile.name} was removed. If this is the same child, use “Bring back”. If not, choose another name."
    } else {
      "Another child in your family has that name."
    }

    fail calls.invalid(reason, field: "name")
  }
}
