// This plays a scene with the Parkers' secrets and without them, and fails if any route then sends
// an outsider something different. access.tests does the same for a plan.
import calls { Edit, Seen }
import sha256 { sha256 }
import server/scenarios { Reply, TestClient, anonymous }
import server/two_worlds
import ./children
import ./families
import ./family { Profile }
import ./helpers/parkers { Parkers, board_of, finish, get_ready, limit, seen, the_parkers }
import ./helpers/people { child_of, founder, id_of, joined, listed_child, partner_of, remove_child }
import ./helpers/sample_plans { plan_week }
import ./main { play }
import ./parents
import ./squares
import ./treats
import ./weeks

with scenarios

test "no outsider can tell a family's names, limits, progress, notes or treats" {
  set_time_limit(20m)
  two_worlds.run(play, worlds => {
    parkers = the_parkers()
    ex = partner_of(parkers.mom, "ex")
    parkers.mom.send(Server.parents.remove(id_of(ex)))
    (invitee, gran) = (joined("invitee"), joined("gran"))
    code = parkers.mom.send(Server.parents.invite())
    neighbor = founder("neighbor")
    plan_week(neighbor)
    sam = child_of(neighbor, "Sam")

    _ = worlds.secretly(
      owner: parkers.mom,
      outsiders: [neighbor, sam, ex, invitee, anonymous()],
      () => make_secrets(parkers),
    )

    expect not neighbor.send(Server.parents.link_works(sha256(code)))

    // The invitation is then used up, or an outsider would be right to join by it.
    expect invitee.send(Server.parents.inviting_family(code)) == "Mom's family"
    gran.send(Server.parents.accept(code, "Gran"))
    copy_the_parkers(neighbor, sam)
  })
}

// This leaves a square at each stage, a treat owed and a treat given, so that any count differs.
fn make_secrets(parkers: Parkers) -> Reply {
  Parkers { mom, mia, leo, ava } = parkers
  listed = listed_child(mom, "Mia")
  _ = mom.send(Server.children.change(listed.id, Edit.of(listed.profile, Profile {
    name: "Zelda",
    mascot: :pig,
  })))

  _ = mom.send(Server.children.add(Profile { name: "Otto", mascot: :turtle }, "otto", "a-password"))
  limit(mom, "Sweep", ["Otto"], [:friday])
  remove_child(mom, "Otto")

  finish(mom, mia, ["Beds", "Cat", "Trash", "Toys"])
  finish(mom, leo, ["Dishes"])
  mom.send(Server.treats.set_given(Seen.of(board_of(mom).lines[0]), true))
  expect mom.send(Server.treats.shelf()).owed.size == 1

  mia.send(Server.squares.claim(seen(mia, "Socks")))
  get_ready(leo, "Plants")
  get_ready(ava, "Table")
  mom.send(Server.squares.send_back(seen(mom, "Table"), "There's jam under it"))

  // This clears the mark that she got when ex left. The password is the same, since the test gives
  // it to the outsiders, who could rightly tell that it had changed.
  mom.send(Server.children.set_password(listed.id, "a-password"))
  mom.post_call(Server.weeks.get(none))
}

// The neighbors use the same name, squares and treat, so that a refusal could give one away.
fn copy_the_parkers(neighbor: TestClient, sam: TestClient) {
  finish(neighbor, child_of(neighbor, "Zelda"), ["Beds", "Cat"])
  finish(neighbor, sam, ["Dishes"])
  neighbor.send(Server.treats.set_given(Seen.of(board_of(neighbor).lines[0]), true))
  get_ready(sam, "Table")
  neighbor.send(Server.squares.send_back(seen(neighbor, "Table"), "Once more"))
  settings = neighbor.send(Server.families.roster()).settings
  _ = neighbor.send(Server.families.change_settings(Edit.of(settings, settings)))
}
