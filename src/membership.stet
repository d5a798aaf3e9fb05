// The rules about who is in a family, each as a test of one change to a saved one. `State.rules`
// holds every mutation to them.
import unicode
import ./family { Family }

pub data FamilyChange {
  before: Family?,  // none if the family is new
  after: Family?,   // none if it has been deleted
  user_id: Text,
  at: Moment,
}

pub fn only_parents_change_it(change: FamilyChange) -> Bool {
  was = change.before else return true
  was.role_of(change.user_id) == :parent or joins_by_invitation(change)
}

// Whether all that has changed is that a newcomer has used up an invitation, and become a parent.
fn joins_by_invitation(change: FamilyChange) -> Bool {
  (some(was), some(now)) = (change.before, change.after) else return false
  was.role_of(change.user_id) is none
    and was.invitation is some(open)
    and change.at < open.expires
    and now.invitation is none
    and now.settings == was.settings
    and now.children == was.children
    and now.parents.size == was.parents.size + 1
    and now.parents[..was.parents.size] == was.parents
    and now.parents[was.parents.size].id == change.user_id
}

pub fn starts_with_its_founder(change: FamilyChange) -> Bool {
  (none, some(now)) = (change.before, change.after) else return true
  now.parents.size == 1 and now.parents[0].id == change.user_id and now.children.is_empty()
}

// Otherwise a founder could still list anyone, by a second change.
pub fn parents_add_themselves(change: FamilyChange) -> Bool {
  (some(was), some(now)) = (change.before, change.after) else return true
  now.parents.all(parent => parent.id == change.user_id or was.role_of(parent.id) == :parent)
}

// Boards know a child by their id. So one who was dropped from the list, or couldn't be brought
// back, could only play again as a second child.
pub fn children_are_kept(change: FamilyChange) -> Bool {
  (some(was), some(now)) = (change.before, change.after) else return true
  was.children.size <= now.children.size and every at, child in now.children {
    match was.children.get(at) {
      some(known) => child.id == known.id and child.is_gone_for_good() == known.is_gone_for_good()
      none => not child.has_left
    }
  }
}

// A name is all that shows that a new child is really one who was removed.
pub fn no_child_takes_anothers_name(change: FamilyChange) -> Bool {
  (some(was), some(now)) = (change.before, change.after) else return true
  every at, child in now.children {
    was.children.get(at)?.profile.name == child.profile.name
      or is_name_free(now, at, child.profile.name)
  }
}

// Whether no child who is present or can be brought back has this name, apart from the one at `at`.
pub fn is_name_free(owners: Family, at: Size, name: Str) -> Bool {
  every other_at, other in owners.children {
    other_at == at
      or other.is_gone_for_good()
      or unicode.name_key(other.profile.name) != unicode.name_key(name)
  }
}

pub fn a_leaving_parent_marks_the_children(change: FamilyChange) -> Bool {
  (some(was), some(now)) = (change.before, change.after) else return true
  was.parents.all(parent => now.role_of(parent.id) == :parent)
    or now.children.all(child => child.has_left or child.needs_new_password)
}

pub fn only_its_last_member_deletes_it(change: FamilyChange) -> Bool {
  (some(was), none) = (change.before, change.after) else return true
  was.parents.size == 1 and was.children.all(child => child.has_left)
}
