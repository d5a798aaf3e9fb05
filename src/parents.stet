// Bringing another grown-up into a family, and removing one.
import calls
import sha256 { sha256 }
import server/auth
import server/backend { Now, ShownOnce, Tx, User }
import ./access
import ./family { Child, CodeHash, Family, Invitation, Name, Parent }
import ./state { State }

const invitation_lifetime = 7 * 24h

// Returns the code for a link, which works once. Any earlier link stops working.
export mutation invite(user: User, edit db: State, now: Now) -> ShownOnce {
  viewer = access.parent(db, user)
  code = auth.new_token()
  var changed = copy viewer.family
  changed.invitation = Invitation { code_hash: code.hash, expires: now + invitation_lifetime }
  viewer.save_family(edit db, changed)
  backend.show_once(code)
}

// This takes a hash, since a page repeats its queries in a header that a proxy may log.
export query link_works(user: User, db: State, now: Now, code_hash: CodeHash) -> Bool {
  access.parent(db, user).family.has_open_invitation(code_hash, now)
}

// The name of the family that a code is for, so that nobody joins one unawares.
export query inviting_family(user: User, db: State, now: Now, code: Text) -> Text {
  access.invitee(db, user, sha256(code), now).family_name()
}

export mutation accept(user: User, edit db: State, edit tx: Tx, code: Text, name: Name) {
  access.invitee(db, user, sha256(code), tx.now).join(edit db, name)
}

// A parent may remove themselves too.
export mutation remove(user: User, edit db: State, edit tx: Tx, id: Text) {
  viewer = access.parent(db, user)
  if viewer.family.role_of(id) != :parent {
    fail calls.not_found("That parent isn't in your family.")
  }

  others = viewer.family.parents.filter(parent => parent.id != id)
  if others.is_empty() { fail calls.forbidden("A family needs at least one parent.") }

  // They may know the children's passwords, or have kept a link with which they could come back.
  children =
    viewer.family.children.map(child => Child { ..child, needs_new_password: not child.has_left })
  viewer.save_family(edit db, Family {
    ..viewer.family,
    parents: others,
    children,
    invitation: none,
  })

  tx.withhold_stored_responses(id)
}
