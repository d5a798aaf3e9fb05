// Children's accounts. A child needs no email address, since a parent chooses their username and
// password.
import calls
import unicode
import server/backend { After, Password, Tx, User }
import server/members { PasswordHash }
import ./access
import ./family { Child, Family, Profile, Username }
import ./state { database, State }

// Hashing a password is too slow for a transaction, so it comes first, and `save` is the change.
export mutation add(
  _user: User,
  profile: Profile,
  username: Username,
  password: Password,
) -> After<NewChild, Text> {
  After(NewChild { profile, username, password: backend.hash_password(password, database) })
}

data NewChild { profile: Profile, username: Username, password: PasswordHash }

NewChild is backend.Change {
  fn save(self, user: User, edit db: State, edit tx: Tx) -> Text {
    viewer = access.parent(db, user)
    viewer.family.check_has_room()
    check_stands_out(viewer.family.players(), @profile)
    if tx.members.by_name(@username) is not none {
      fail calls.invalid("That username is taken. Try adding your last name.", field: "username")
    }

    id = copy members.add_account(edit tx, @username, @password, database).id
    var changed = copy viewer.family
    changed.children.push(Child { id, profile: @profile, username: @username })
    viewer.save_family(edit db, changed)
    id
  }
}

// The board names the children who can win a line, so they mustn't share a name.
fn check_stands_out(others: [Child], profile: Profile) {
  if others.any(other => unicode.name_key(other.profile.name) == unicode.name_key(profile.name)) {
    fail calls.invalid("Another child in your family has that name.", field: "name")
  }
}
