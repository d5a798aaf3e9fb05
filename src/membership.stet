// The rules about who is in a family, each as a test of one change to a saved one. `State.rules`
// holds every mutation to them.
import ./family { Family }

pub data FamilyChange {
  before: Family?,  // none if the family is new
  after: Family?,   // none if it has been deleted
  user_id: Text,
  at: Moment,
}

pub fn only_parents_change_it(change: FamilyChange) -> Bool {
  was = change.before else return true
  was.role_of(change.user_id) == :parent or joins_by_invitation(change)
}

// Whether all that has changed is that a newcomer has used up an invitation, and become a parent.
fn joins_by_invitation(change: FamilyChange) -> Bool {
  (some(was), some(now)) = (change.before, change.after) else return false
  was.role_of(change.user_id) is none
    and was.invitation is some(open)
    and change.at < open.expires
    and now.invitation is none
    and now.settings == was.settings
    and now.children == was.children
    and now.parents.size == was.parents.size + 1
    and now.parents[..was.parents.size] == was.parents
    and now.parents[was.parents.size].id == change.user_id
}

pub fn starts_with_its_founder(change: FamilyChange) -> Bool {
  (none, some(now)) = (change.before, change.after) else return true
  now.parents.size == 1 and now.parents[0].id == change.user_id and now.children.is_empty()
}

// Otherwise a founder could still list anyone, by a second change.
pub fn parents_add_themselves(change: FamilyChange) -> Bool {
  (some(was), some(now)) = (change.before, change.after) else return true
  now.parents.all(parent => parent.id == change.user_id or was.role_of(parent.id) == :parent)
}

pub fn only_its_last_member_deletes_it(change: FamilyChange) -> Bool {
  (some(was), none) = (change.before, change.after) else return true
  was.parents.size == 1 and was.children.all(child => child.has_left)
}
