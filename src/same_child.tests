// A child is the same child, whatever happens to their account.
import tasks
import test_tabs { css }
import server/scenarios { TestClient, becomes_true, kill, start, stored_rows }
import ./children
import ./families
import ./family { Profile, Username }
import ./helpers/parkers { Foursome, board_of, finish, get_ready, seen, the_foursome }
import ./helpers/people {
  can_sign_in, child_of, founder, id_of, listed_child, remove_child, set_username, signed_in_child,
  username_edit,
}
import ./history
import ./main { play }
import ./parents
import ./squares
import ./treats
import ./weeks

with scenarios

test "a child who is brought back can't win the line that she began" with test_tabs {
  play(() => {
    Foursome { mom, mia, .. } = the_foursome()
    finish(mom, mia, ["Dishes", "Beds"])
    old_tab = mia.open_tab("/")
    remove_child(mom, "Mia")
    tab = mom.open_tab("/family")
    expect tab.texts(css(".children b")) == ["Leo"] and tab.texts(css(".removed b")) == ["Mia"]
    tab.click("Bring back Mia")
    tab.type("Username", "leo")
    tab.type("New password", "purple pancake")
    tab.click(css("dialog button", text: "Bring back"))
    expect tab.is_visible("That username is taken. Try adding your last name.")
    tab.type("Username", "mia.p")
    tab.click(css("dialog button", text: "Bring back"))
    expect tab.is_visible("Mia can sign in again.")
    expect tab.texts(css(".children b")) == ["Mia", "Leo"]
      and not tab.is_visible("Removed children")

    expect not can_sign_in("mia", "a-password") and not can_sign_in("mia.p", "a-password")
    expect mia.send(Server.families.me()) fails e and e.kind is :signed_out
    expect becomes_true(5s, () => not old_tab.is_visible("Menu for Mia"))

    tab.visit("/")
    expect tab.texts(css(".flag")) == ["Needs Leo"]
    finish(mom, signed_in_child("mia.p", "purple pancake"), ["Cat"])
    expect mom.send(Server.treats.shelf()).owed.is_empty()
    tab.reload()
    expect tab.texts(css(".tally p")) == ["Mia 3 chores", "Leo 0 chores"]
  })
}

test "a child comes back after a restart with her win, and holding nothing" {
  play(() => {
    Foursome { mom, mia, leo, .. } = the_foursome()
    finish(mom, mia, ["Dishes", "Beds"])
    finish(mom, leo, ["Cat"])
    mia.send(Server.squares.claim(seen(mia, "Trash")))
    id = listed_child(mom, "Mia").id
    remove_child(mom, "Mia")
    kill()
    start([])
    mom.send(Server.children.bring_back(id, "mia", "purple pancake"))

    owed = mom.send(Server.treats.shelf()).owed
    expect owed.map(line => line.treat) == ["Pizza"]
    expect owed[0].team.map(child => child.name) == ["Mia", "Leo"]
    expect seen(mom, "Trash").value.stage is :open
    back = signed_in_child("mia", "purple pancake")
    back.send(Server.squares.claim(seen(back, "Socks")))
  })
}

test "removal frees a username, and its next owner keeps it" {
  play(() => {
    mom = the_foursome().mom
    id = listed_child(mom, "Mia").id
    remove_child(mom, "Mia")
    other = child_of(founder("neighbor"), "Mia", :pig)
    expect mom.send(Server.children.bring_back(id, "mia", "purple pancake")) fails e
      and e.message.starts_with("That username is taken.")
    mom.send(Server.children.bring_back(id, "mia.p", "purple pancake"))
    expect other.send(Server.families.me()).mascot == :pig and can_sign_in("mia", "a-password")
  })
}

test "only her own parents bring a child back, and only once she's removed" {
  play(() => {
    Foursome { mom, leo, .. } = the_foursome()
    returning = Server.children.bring_back(listed_child(mom, "Mia").id, "mia.p", "purple pancake")
    expect mom.send(returning) fails e and e.kind is :not_found
    remove_child(mom, "Mia")
    expect leo.send(returning) fails e and e.kind is :forbidden
    expect founder("neighbor").send(returning) fails e and e.kind is :not_found
    expect not can_sign_in("mia.p", "purple pancake")
  })
}

test "a full family can bring a child back, and if both parents do at once, just one succeeds" {
  set_time_limit(5m)
  play(() => {
    Foursome { mom, dad, .. } = the_foursome()
    for i in 4..30 { _ = child_of(mom, "kid{i}") }
    id = listed_child(mom, "Mia").id
    remove_child(mom, "Mia")
    for (name, reason) in [("Ava", "up to 30 people"), ("Mia", "Bring back")] {
      adding = Server.children.add(Profile { name, mascot: :whale }, "extra", "a-password")
      expect mom.send(adding) fails e and e.message.contains(reason)
    }

    (both, usernames) = ([mom, dad], ["mia.m", "mia.d"])
    simulate(only: [], () => {
      statuses = tasks.map_index(2, i => {
        both[i].post_call(Server.children.bring_back(id, usernames[i], "purple pancake")).status()
      })

      expect statuses.sorted() == [200, 404]
      for i in 0..2 {
        expect can_sign_in(usernames[i], "purple pancake") == (statuses[i] == 200)
      }

      expect mom.send(Server.families.roster()).players.size == 28
    })
  })
}

test "a deleted family leaves none of its children's accounts behind" {
  play(() => {
    Foursome { mom, dad, .. } = the_foursome()
    for name in ["Mia", "Leo"] { remove_child(mom, name) }
    expect mom.send(Server.families.delete()) fails e and e.kind is :forbidden
    expect stored_rows("kit_people").size == 4
    mom.send(Server.parents.remove(id_of(dad)))
    mom.send(Server.families.delete())
    expect stored_rows("kit_people").size == 2
  })
}

test "a child keeps her password and her square under a new username" with test_tabs {
  play(() => {
    Foursome { mom, mia, .. } = the_foursome()
    mia.send(Server.squares.claim(seen(mia, "Dishes")))
    tab = mom.open_tab("/family")
    tab.click("Options for Mia")
    tab.click("Change username")
    for (username, reason) in [
      ("leo", "That username is taken. Try adding your last name."),
      ("m", "Use 3 to 30 letters, digits, dots or dashes."),
    ] {
      tab.type("Username", username)
      tab.click("Save")
      expect tab.texts(css("dialog label + .field-error")) == [reason]
      expect tab.attribute("Username", "aria-invalid") == "true"
      expect tab.is_visible(reason) and listed_child(mom, "Mia").username == "mia"
      expect can_sign_in("mia", "a-password")
    }

    tab.type("Username", "mia.p")
    tab.click("Save")
    expect tab.texts(css(".children small")) == ["Signs in as mia.p", "Signs in as leo"]
    for device in [mia, signed_in_child("mia.p", "a-password")] {
      expect device.send(Server.weeks.get(none)).in_hand.map(it => it.square.chore) == ["Dishes"]
    }

    expect not can_sign_in("mia", "a-password")
    _ = child_of(founder("neighbor"), "Mia")
  })
}

test "a username can be saved as it is, or with other capitals" {
  play(() => {
    mom = the_foursome().mom
    username: Username = each("mia", "Mia")
    set_username(mom, "Mia", username)
    expect listed_child(mom, "Mia").username == username and can_sign_in("mia", "a-password")
  })
}

test "only his own parents change a child's username, and only as they last saw it" {
  play(() => {
    Foursome { mom, dad, leo, .. } = the_foursome()
    renaming =
      Server.children.change_username(listed_child(mom, "Leo").id, username_edit("leo", "lion"))
    expect leo.send(renaming) fails e and e.kind is :forbidden
    expect founder("neighbor").send(renaming) fails e and e.kind is :not_found
    if each(true, false) { set_username(dad, "Leo", "leo.p") } else { remove_child(dad, "Leo") }
    expect mom.send(renaming) fails e and e.kind is not :failed
    expect not can_sign_in("lion", "a-password")
  })
}

test "a parent can't change another parent's account" {
  play(() => {
    Foursome { mom, dad, .. } = the_foursome()
    id = id_of(dad)
    expect mom.send(Server.children.set_password(id, "stolen password")) fails e
      and e.kind is :not_found
    expect mom.send(Server.children.change_username(id, username_edit("dad", "stolen"))) fails e
      and e.kind is :not_found
    expect mom.send(Server.children.bring_back(id, "stolen", "stolen password")) fails e
      and e.kind is :not_found
    expect can_sign_in("dad@example.com", "a-password") and dad.send(Server.families.me()).is_parent
  })
}

// ## Against a model, which knows the children only by their names

type Upset = nothing | new_username | away_and_back | away_with_a_square

data Step { is_mia: Bool, upset: Upset }

// The top row and the last column share Cat.
const chores_in_turn: [Str] = ["Dishes", "Beds", "Cat", "Plants", "Sweep"]

test "whatever happens to their accounts, a line wins just if both children worked on it" (
  steps: [Step; 5],
) {
  set_time_limit(5m)
  play(() => {
    mom = the_foursome().mom
    for i, step in steps {
      name = if step.is_mia { "Mia" } else { "Leo" }
      listed = listed_child(mom, name)
      child = signed_in_child(listed.username, "a-password")
      finish(mom, child, [chores_in_turn[i]])
      if step.upset is :new_username { set_username(mom, name, "kid{i}") }
      if step.upset is :away_with_a_square { get_ready(child, "Toys") }
      if step.upset is :away_and_back | :away_with_a_square {
        remove_child(mom, name)
        expect_score(mom, steps[..=i])
        mom.send(Server.children.bring_back(listed.id, "kid{i}", "a-password"))
      }

      expect_score(mom, steps[..=i])
    }
  })
}

fn expect_score(parent: TestClient, done: [Step]) {
  var won = List<Text>()
  for (treat, first) in [("Pizza", 0), ("Games", 2)] {
    if done.size >= first + 3 and done[first..first + 3].count(it => it.is_mia) is 1 | 2 {
      won.push(treat)
    }
  }

  expect parent.send(Server.treats.shelf()).owed.map(line => line.treat) == won
  hers = done.count(it => it.is_mia)
  for tallies in [board_of(parent).tallies, parent.send(Server.history.all()).tallies] {
    expect tallies.map(it => "{it.child.name} {it.approved}")
      == ["Mia {hers}", "Leo {done.size - hers}"]
  }
}
