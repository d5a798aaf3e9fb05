// No export gives `change` a reason to refuse, so these tests do.
import calls { CallError }
import server/private_rows { Private }
import server/saved_state
import ./family { Child, Parent, Profile, Settings }
import ./state { State }

// Partway through a change, Mom's family lists an account as that of her child "kid".
fn rename_listed_account(caller: Str, real_name: Str, has_left: Bool) {
  var db = State {}, tx = saved_state.fake_tx(caller, Moment.epoch())
  id = copy members.add_account(edit tx, real_name, members.no_password(), database).id
  profile = Profile { name: "Kid", mascot: :fox }
  owners = Family {
    settings: Settings { name: "The Parkers", time_zone: "UTC" },
    parents: [Parent { id: "mom", name: "Mom" }],
    children: [Child { id, profile, username: "kid", has_left, can_return: has_left }],
  }

  db.families.put("parkers", Private("parkers", owners))
  mom = access.parent(db, backend.fake_user("mom"))
  own = if has_left { mom.own_removed_child(id) } else { mom.own_child(id) }
  change(edit tx, own, :set_username("renamed"))
  expect tx.members.by_name("renamed")?.id == id
}

test "only the parent who is making the change may use an OwnChild" {
  rename_listed_account("mom", "kid", false)
  expect rename_listed_account(each("neighbor", ""), "kid", false) fails CallError(e)
    and e.message == "Only their own parent can do that."
}

test "listing someone else's account as a child's isn't enough to change it" {
  real_name = each("dad@example.com", "neighbors.kid", "closed:neighbors:kid")
  expect rename_listed_account("mom", real_name, each(false, true)) fails CallError(e)
    and e.message == "That isn't your child's account."
}
