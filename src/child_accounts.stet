// The one place where someone changes another person's account. `State.rules` can't see such a
// change, so claims in main.stet rule out every other way.
import calls
import server/backend { Tx }
import server/members { PasswordHash }
import ./access { OwnChild }
import ./family { Family, Username }
import ./state { database }

// A closed account is kept, since the boards know a child by its id.
pub type AccountChange =
  | set_password(PasswordHash)
  | set_username(Username)
  | close
  | reopen(Username, PasswordHash)
  | erase

pub fn change(edit tx: Tx, own: OwnChild, wanted: AccountChange) {
  spec caller = (old tx).user_id
  claim before members.set_password(_, id, _, _, _) { is_parent_of(own.family, caller, id) }
  claim before members.set_name(_, id, _, _, _) { is_parent_of(own.family, caller, id) }
  claim before members.disable(_, id, _, _) { is_parent_of(own.family, caller, id) }
  claim before members.enable(_, id, _, _) { is_parent_of(own.family, caller, id) }
  claim before members.remove_account(_, id, _, _) { is_parent_of(own.family, caller, id) }

  // This spares the proofs of `State.rules` from looking inside.
  claim tx.user_id == caller and tx.now == (old tx).now

  (id, allowed) = (own.child().id, members.allowed_by_app())
  if own.parent_id != tx.user_id { fail calls.forbidden("Only their own parent can do that.") }

  // Otherwise one mutation could list anyone as a child, and then rename their account to match.
  if tx.members.by_name(account_name(own))?.id != id {
    fail calls.forbidden("That isn't your child's account.")
  }

  match wanted {
    :set_password(password) => members.set_password(edit tx, id, password, allowed, database)
    :set_username(username) => members.set_name(edit tx, id, username, allowed, database)
    :close => {
      members.set_name(edit tx, id, closed_name(own), allowed, database)
      members.set_password(edit tx, id, members.no_password(), allowed, database)
      members.disable(edit tx, id, allowed, database)
    }
    :reopen(username, password) => {
      members.set_name(edit tx, id, username, allowed, database)
      members.set_password(edit tx, id, password, allowed, database)
      members.enable(edit tx, id, allowed, database)
    }
    :erase => members.remove_account(edit tx, id, allowed, database)
  }
}

fn account_name(own: OwnChild) -> Text {
  if own.child().has_left { closed_name(own) } else { own.child().username }
}

// This frees the child's username. Nobody can take it, since it's neither a Username nor an
// address.
fn closed_name(own: OwnChild) -> Text { "closed:{own.family_id}:{own.child().id}" }

spec fn is_parent_of(owners: Family, user_id: Str, child_id: Str) -> Bool {
  any parent in owners.parents { parent.id == user_id }
    and any child in owners.children { child.id == child_id }
}
