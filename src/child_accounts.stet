// The one place where someone changes another person's account. `State.rules` can't see such a
// change, so claims in main.stet rule out every other way.
import server/backend { Tx }
import server/members { PasswordHash }
import ./access { OwnChild }
import ./family { Family }
import ./state { database }

pub type AccountChange = set_password(PasswordHash) | erase

pub fn change(edit tx: Tx, own: OwnChild, wanted: AccountChange) {
  require own.parent_id == tx.user_id

  claim before members.set_password(_, id, _, _, _) {
    is_parent_of(own.family, (old tx).user_id, id)
  }

  claim before members.remove_account(_, id, _, _) {
    is_parent_of(own.family, (old tx).user_id, id)
  }

  (id, allowed) = (own.child().id, members.allowed_by_app())
  match wanted {
    :set_password(password) => members.set_password(edit tx, id, password, allowed, database)
    :erase => members.remove_account(edit tx, id, allowed, database)
  }
}

spec fn is_parent_of(owners: Family, user_id: Str, child_id: Str) -> Bool {
  any parent in owners.parents { parent.id == user_id }
    and any child in owners.children { child.id == child_id }
}
