import calls { Edit, Seen }
import sha256 { sha256 }
import server/access_test { Customer }
import server/request_search
import server/scenarios { TestClient, anonymous }
import server/two_worlds
import ./board { Treat }
import ./children
import ./families
import ./helpers/parkers { finish, get_ready, limit, seen }
import ./helpers/people {
  child_of, founder, id_of, joined, listed_child, partner_of, remove_child, set_username, signed_in,
}
import ./helpers/sample_plans { monday, plan_week, small_plan }
import ./main { play }
import ./parents
import ./plans { Plan }
import ./squares
import ./treats

// This finds each export by itself, and fails if one lets anyone see or change another family's
// data.
test "each route keeps families apart" with scenarios {
  set_time_limit(5m)
  access_test.run(play, set_up_family, [
    :shared("/_calls/account/join"),
    :shared("/_calls/reset/*"),

    // An invitation works for whoever has it.
    :shared("/_calls/parents/inviting_family"),
    :shared_input("/_calls/parents/accept", "code"),
  ])
}

// This plays a scene with a secret and without it, and fails if any route then sends an outsider
// something different.
test "nobody outside a family can tell what's on its board" with scenarios {
  set_time_limit(5m)
  two_worlds.run(play, worlds => {
    (mom, neighbor) = (founder("mom"), founder("neighbor"))
    _ = worlds.secretly(owner: mom, outsiders: [neighbor, joined("drifter"), anonymous()], () => {
      mom.post_call(Server.plans.save(monday, Edit.of(none, some(small_plan()))))
    })
  })
}

// Each seed takes half a minute, so this has a few fixed ones.
test "no request breaks a rule or makes the server panic" with scenarios {
  set_time_limit(10m)
  request_search.run(play, each(1, 2, 3, 4), set_up_family)
}

// This lists what a child may use, so that a route that's added later is refused too.
const not_for_children = """
  /_calls/* except /_calls/account/* /_calls/reset/* /_calls/session /_calls/sign_out
  /_calls/families/me /_calls/weeks/* /_calls/treats/shelf /_calls/history/all
  /_calls/squares/claim /_calls/squares/mark_ready /_calls/squares/release
  """

// This is called for each of two families, on one server.
fn set_up_family(name: Str) -> Customer {
  signed_out = joined("old-{name}")
  expect signed_out.post("/_calls/sign_out", "").status() == 204
  parent = founder(name)
  (second_device, partner) = (signed_in(name), partner_of(parent, "ex-{name}"))
  (child, sibling) = (child_of(parent, "kid-{name}"), child_of(parent, "sib-{name}"))
  plan_week(parent, plan: Plan { ..small_plan(), treats: List.filled(8, Treat("{name} pie")) })
  limit(parent, "Sweep", [], [:friday])  // The search can't replay a plan that has a child's id.
  make_every_move(parent, child)
  finish(parent, sibling, ["Trash", "Toys"])
  parent.send(Server.treats.set_given(Seen.of(parent.send(Server.treats.shelf()).owed[0]), true))
  listed = listed_child(parent, "sib-{name}")
  _ = parent.send(Server.children.change(listed.id, Edit.of(listed.profile, listed.profile)))
  settings = parent.send(Server.families.roster()).settings
  _ = parent.send(Server.families.change_settings(Edit.of(settings, settings)))
  newcomer = joined("new-{name}")
  newcomer.send(Server.families.start("UTC", "{name} by mistake", "new-{name}"))
  newcomer.send(Server.families.delete())
  code = parent.send(Server.parents.invite())
  expect parent.send(Server.parents.link_works(sha256(code)))
  _ = newcomer.send(Server.parents.inviting_family(code))
  set_username(parent, "kid-{name}", "kid.{name}")
  remove_and_bring_back(parent, "back-{name}")
  removing_child = parent.new_call(Server.children.remove(Seen.of(listed)))
  removing_partner = parent.new_call(Server.parents.remove(id_of(partner)))
  Customer {
    people: [parent, second_device, copy child, newcomer],
    refused: [(signed_out, "/_calls/families/*"), (child, not_for_children)],
    leavers: [(sibling, removing_child), (partner, removing_partner)],
  }
}

// The test can't make up a square, so it copies these requests.
fn make_every_move(parent: TestClient, child: TestClient) {
  finish(parent, child, ["Dishes", "Toys", "Table"])
  parent.send(Server.squares.send_back(seen(parent, "Table"), "Not done after all"))
  child.send(Server.squares.release(seen(child, "Table")))
  parent.send(Server.squares.reopen(seen(parent, "Toys")))
  get_ready(child, "Beds")
  parent.send(Server.squares.send_back(seen(parent, "Beds"), "Once more"))
  child.send(Server.squares.release(seen(child, "Beds")))

  // No square is left ready, or the test would use it up on a trial note, and then couldn't try
  // sending back as the other family.
  get_ready(child, "Socks")
  parent.send(Server.squares.send_back(seen(parent, "Socks"), "One is missing"))
}

fn remove_and_bring_back(parent: TestClient, name: Str) {
  _ = child_of(parent, name)
  id = listed_child(parent, name).id
  remove_child(parent, name)
  parent.send(Server.children.bring_back(id, name, "a-password"))
}
