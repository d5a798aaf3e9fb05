import test_tabs { css, open_tab }
import server/scenarios { anonymous }
import ./account
import ./families
import ./helpers/parkers { Parkers, board_of, finish, get_ready, the_parkers }
import ./helpers/people { child_of, founder, listed_child, remove_child }
import ./main { play }
import ./reset

with scenarios

test "a parent adds a child, who signs in with a username" with test_tabs {
  play(() => {
    mom = founder("mom").open_tab("/family")
    mom.click("Add a child")
    mom.type("Name", "Mia")
    mom.click("Whale")
    mom.type("Username", "mia@example.com")
    mom.type("Password", "purple pancake")
    mom.click("Add")
    expect mom.is_visible("Use 3 to 30 letters, digits, dots or dashes.")
    mom.type("Username", "mia.parker")
    mom.click("Add")
    expect mom.texts(css(".children b")) == ["Mia"]
      and mom.texts(css(".children .mascot")) == ["🐳"]

    mia = open_tab("/", browser: "tablet")
    mia.type("Username or email", "Mia.Parker ")
    mia.type("Password", "purple pancake")
    mia.click("Sign in")
    expect mia.is_visible("Menu for Mia") and not mia.is_visible("Family")
  })
}

test "a name is unique in its family, and a username on the whole server" {
  play(() => {
    (mom, neighbor) = (founder("mom"), founder("neighbor"))
    _ = child_of(mom, "Mia")
    twin = Profile { name: "MIA", mascot: :pig }
    expect mom.send(Server.children.add(twin, "mia2", "a-password")) fails e
      and e.message == "Another child in your family has that name."
    expect neighbor.send(Server.children.add(twin, "Mia", "a-password")) fails e
      and e.message.starts_with("That username is taken.")
    _ = neighbor.send(Server.children.add(twin, "mia2", "a-password"))
  })
}

test "a child can't add anyone, see usernames or start or delete a family" {
  play(() => {
    mia = child_of(founder("mom"), "Mia")
    adding = Server.children.add(Profile { name: "Teddy", mascot: :pig }, "teddy", "a-password")
    expect mia.send(adding) fails e and e.message == "Only a parent can do that."
    expect mia.send(Server.families.roster()) fails e and e.kind is :forbidden
    expect mia.send(Server.families.delete()) fails e and e.message == "Only a parent can do that."
    expect mia.send(Server.families.start("UTC", "Mine", "Mia")) fails e and e.kind is :forbidden
  })
}

test "a child who has forgotten their password is told to ask a parent" {
  play(() => {
    _ = child_of(founder("mom"), "Mia")
    expect anonymous().send(Server.reset.send_link("mia")) fails e
      and e.message.contains("ask a parent")
  })
}

test "nobody creates an account for themselves without an email address" {
  play(() => {
    expect anonymous()
      .send(Server.account.join("mia", "a-password", each(none, some("123456")))) fails _
    expect anonymous().send(Server.account.sign_in("mia", "a-password")) fails _
  })
}

test "a parent renames a child, gives them a new password, and removes another" with test_tabs {
  play(() => {
    Parkers { mom, mia, .. } = the_parkers()
    tab = mom.open_tab("/family")
    tab.click("Options for Mia")
    tab.click("Change name or mascot")
    tab.type("Name", "leo")
    tab.click("Save")
    expect tab.is_visible("Another child in your family has that name.")
    tab.type("Name", "Amelia")
    tab.click("Save")

    tab.click("Options for Amelia")
    tab.click("Set a new password")
    tab.type("Password", "purple pancake")
    tab.click("Set password")
    expect mia.send(Server.families.me()) fails e and e.kind is :signed_out
    anonymous().send(Server.account.sign_in("mia", "purple pancake"))

    tab.click("Options for Leo")
    tab.click("Remove from the family")
    tab.click("Yes, remove")
    expect tab.texts(css(".children b")) == ["Amelia", "Ava"]
  })
}

test "a child who is removed gives up their square, and what they finished still counts" {
  play(() => {
    Parkers { mom, mia, leo, .. } = the_parkers()
    finish(mom, mia, ["Dishes", "Beds"])
    get_ready(mia, "Cat")
    for name in ["Mia", "Ava"] {
      mom.send(Server.children.remove(Seen.of(listed_child(mom, name))))
    }

    expect mia.send(Server.families.me()) fails e and e.kind is :signed_out

    finish(mom, leo, ["Cat"])
    expect board_of(leo).lines[0].outcome is :won
    expect board_of(leo).tallies.map(it => "{it.child.name} {it.approved}") == ["Mia 2", "Leo 1"]
  })
}

test "nobody sets the password of anyone but their own child" {
  play(() => {
    Parkers { mom, leo, .. } = the_parkers()
    taking_over = Server.children.set_password(listed_child(mom, "Mia").id, "stolen password")
    expect leo.send(taking_over) fails e and e.kind is :forbidden
    expect founder("neighbor").send(taking_over) fails e and e.kind is :not_found

    parent_id = copy mom.send(Server.families.roster()).parents[0].id
    expect mom.send(Server.children.set_password(parent_id, "stolen password")) fails e
      and e.kind is :not_found
  })
}

test "a removed child can't be added again, to finish her own line as a second child" {
  play(() => {
    Parkers { mom, mia, .. } = the_parkers()
    finish(mom, mia, ["Dishes", "Beds"])
    remove_child(mom, "Mia")
    again = Profile { name: each("Mia", "mia", " MIA "), mascot: :fox }
    expect mom.send(Server.children.add(again, "mia.p", "a-password")) fails e
      and e.message.contains("Bring back")

    leo = listed_child(mom, "Leo")
    expect mom.send(Server.children.change(leo.id, Edit.of(leo.profile, again))) fails e
      and e.message.contains("Bring back")
  })
}
