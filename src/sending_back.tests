// A parent sends back a square that was already approved.
import tasks
import test_tabs { BrowserTab, css }
import time { Date }
import server/scenarios { TestClient, kill, start, wait }
import ./children
import ./helpers/parkers { Parkers, board_of, finish, get_ready, limit, seen, the_parkers }
import ./helpers/pauses { let_screens_catch_up }
import ./helpers/people { founder, listed_child, partner_of, remove_child, signed_in_child }
import ./helpers/sample_plans { monday, next_monday, plan_week }
import ./main { play }
import ./squares
import ./weeks

with scenarios, test_tabs

fn send_back_on(tab: BrowserTab, chore: Str, child: Str, note: Str) {
  tab.click("{chore}: {child} did it")
  tab.click("Send back {chore}")
  tab.type("What's left to do?", note)
  tab.click("Send to {child}")
  let_screens_catch_up()
}

fn redo(child: BrowserTab, parent: BrowserTab, chore: Str) {
  child.click("It's ready!")
  let_screens_catch_up()
  parent.click("Approve {chore}")
  let_screens_catch_up()
}

fn give_back(child: BrowserTab) {
  child.click("Give it back")
  child.click("Yes, free it")
}

fn tallies(tab: BrowserTab) -> Text { tab.texts(css(".tally p")).join(", ") }

test "an approved square goes back to its child with a note, and counts once it's approved again" {
  play(() => {
    Parkers { mom, mia, leo, .. } = the_parkers()
    dad = partner_of(mom, "Dad")
    finish(mom, mia, ["Toys"])
    (moms, dads, mias) = (mom.open_tab("/"), dad.open_tab("/"), mia.open_tab("/"))
    send_back_on(moms, "Toys", "Mia", "Look under the bed")
    expect moms.count(css("dialog[open]")) == 0
    expect mias.texts(css(".in-hand :is(h2, h3, .note)"))
      == ["Your square", "Toys", "“Look under the bed”"]

    for tab in [moms, dads, mias] {
      expect tab.is_visible("Toys: Back to Mia")
      expect tab.is_visible("0 of 9 chores done · 0 treats won")
      expect tallies(tab) == "Mia 0 chores, Leo 0 chores, Ava 0 chores"
    }

    expect leo.send(Server.squares.claim(seen(leo, "Toys"))) fails e
      and e.message == "Someone else got that square first."

    redo(mias, dads, "Toys")
    expect mias.is_visible("1 of 9 chores done · 0 treats won")
    expect tallies(mias) == "Mia 1 chore, Leo 0 chores, Ava 0 chores"
  })
}

test "a highlight goes out while another square of its line is sent back" {
  play(() => {
    Parkers { mom, mia, .. } = the_parkers()
    finish(mom, mia, ["Dishes", "Beds"])
    (moms, mias) = (mom.open_tab("/"), mia.open_tab("/"))
    expect mias.texts(css(".glowing :is(.chore, .flag)")) == ["Cat", "Needs Leo or Ava"]
    send_back_on(moms, "Beds", "Mia", "")
    for tab in [moms, mias] {
      expect tab.count(css(".glowing, .flag, .one-to-go .finish, .note")) == 0
      expect tab.is_visible("Beds: Back to Mia") and tab.is_visible("Dishes: Mia did it")
    }

    redo(mias, moms, "Beds")
    expect mias.texts(css(".glowing :is(.chore, .flag)")) == ["Cat", "Needs Leo or Ava"]
  })
}

test "a line that one child did alone can win after a square of it is sent back" {
  play(() => {
    Parkers { mom, mia, leo, .. } = the_parkers()
    finish(mom, mia, ["Dishes", "Beds", "Cat"])
    tab = mom.open_tab("/")
    expect tab.is_visible("3 of 9 chores done · 0 treats won")
    send_back_on(tab, "Cat", "Mia", "")
    expect tab.is_visible("Cat: Back to Mia") and tab.count(css(".cannot-win")) == 0

    give_back(mia.open_tab("/"))
    finish(mom, leo, ["Cat"])
    let_screens_catch_up()
    expect tab.texts(css(".ticket-won .treat")) == ["Pizza"]
    expect tallies(tab) == "Mia 2 chores, Leo 1 chore, Ava 0 chores"
  })
}

test "a square that's sent back after its day keeps its limits, and is only missed if it's given back" {
  play(() => {
    Parkers { mom, leo, .. } = the_parkers()
    limit(mom, "Trash", ["Leo"], [:thursday])
    wait(3 * 24h)
    finish(mom, leo, ["Trash"])
    wait(2 * 24h)
    (moms, leos) = (mom.open_tab("/"), leo.open_tab("/"))
    send_back_on(moms, "Trash", "Leo", "")
    expect leos.is_visible("Trash: Back to Leo") and not leos.screen().contains("Missed")
    expect leos.texts(css(".in-hand .limits")) == ["For Leo, on Thursday"]

    if each("finishes it", "gives it back") == "finishes it" {
      redo(leos, moms, "Trash")
      expect leos.is_visible("Trash: Leo did it")
    } else {
      leos.click("Give it back")
      expect leos.has_text(css("dialog"), "Its last day has passed, so it will be missed")
      leos.click("Yes, free it")
      expect leos.is_visible("Trash: Missed") and leos.texts(css(".missed")) == ["Missed"]
    }
  })
}

test "last week's square can be sent back, and History counts it once it's approved again" {
  play(() => {
    Parkers { mom, mia, .. } = the_parkers()
    wait(6 * 24h)
    finish(mom, mia, ["Table", "Sweep"])
    wait(24h)
    (moms, mias, history) = (mom.open_tab("/"), mia.open_tab("/"), mom.open_tab("/history"))
    moms.click("Earlier week")
    send_back_on(moms, "Sweep", "Mia", "")
    expect mias.texts(css(".in-hand :is(h2, h3, a)"))
      == ["Your square", "Sweep", "From Mar 1 – Mar 7"]
    expect history.texts(css("tbody td")).join(" | ").ends_with("🦊 Mia 1 | 1 of 9 | 0")
    expect history.texts(css(".totals dd")) == ["1", "1", "0"]

    redo(mias, moms, "Sweep")
    expect history.texts(css("tbody td")).join(" | ").ends_with("🦊 Mia 2 | 2 of 9 | 0")
  })
}

test "only a parent with an up-to-date screen sends a square back, and that outlasts a restart" {
  play(() => {
    Parkers { mom, mia, leo, .. } = the_parkers()
    (dad, neighbor) = (partner_of(mom, "Dad"), founder("neighbor"))
    finish(mom, mia, ["Toys"])
    (before, toys) = (board_of(mom), seen(dad, "Toys"))
    asking = Server.squares.send_back(toys, "Again")
    for child in [mia, leo] {
      expect child.send(asking) fails e and e.message == "Only a parent can do that."
    }

    expect neighbor.send(asking) fails e and e.message == "That week has no board."
    plan_week(neighbor)
    expect neighbor.send(asking) fails e and e.message == "Nobody has that square now."

    // A Note can't hold this, so the request is edited as text.
    reply = mom.post(asking.path, asking.body.replace("Again", "x".repeat(201)))
    expect reply.status() == 400 and reply.contains("Keep the note to 200 characters.")
    expect board_of(mom) == before

    mom.send(asking)
    expect dad.send(Server.squares.send_back(toys, "Redo")) fails e
      and e.message == "That square has already been sent back."

    kill()
    start([])
    now = seen(mia, "Toys").value
    expect now.stage is :sent_back and now.child?.name == "Mia" and now.note == "Again"
  })
}

// ## Where another rule comes first

// Why Mia's square can't be sent back. Tapping it and asking anyway have to agree.
fn why_not_back(parent: TestClient, chore: Str, week: Date = monday) -> Text {
  before = board_of(parent, week)
  tab = parent.open_tab("/week/{week}")
  tab.click("{chore}: Mia did it")
  expect tab.count(css("dialog button", text: "Send back")) == 0
  reason = tab.texts(css("dialog .stack > p.muted")).join(" ")
  tab.close()

  expect parent.send(Server.squares.send_back(seen(parent, chore, week), "")) fails e
    and e.message == reason
  expect board_of(parent, week) == before
  reason
}

const mia_is_busy =
  "Mia already has another square. Once that's approved or freed, you can send this one back."

test "a square isn't sent back to a child who has another, until that's out of the way" {
  play(() => {
    Parkers { mom, mia, .. } = the_parkers()
    finish(mom, mia, ["Toys"])
    mia.send(Server.squares.claim(seen(mia, "Cat")))
    expect why_not_back(mom, "Toys") == mia_is_busy
    mia.send(Server.squares.mark_ready(seen(mia, "Cat")))
    expect why_not_back(mom, "Toys") == mia_is_busy

    _ = mom.send(Server.squares.approve(seen(mom, "Cat")))
    mom.send(Server.squares.send_back(seen(mom, "Toys"), ""))
    expect why_not_back(mom, "Cat") == mia_is_busy
    expect mia.send(Server.squares.claim(seen(mia, "Beds"))) fails e
      and e.message.starts_with("You already have a square.")

    mom.send(Server.squares.release(seen(mom, "Toys")))
    mom.send(Server.squares.send_back(seen(mom, "Cat"), ""))
  })
}

test "a child's square in another week counts too, and a sibling's doesn't" {
  play(() => {
    Parkers { mom, mia, leo, .. } = the_parkers()
    plan_week(mom, next_monday)
    finish(mom, mia, ["Toys"])
    wait(7 * 24h)
    finish(mom, mia, ["Beds"], next_monday)
    get_ready(mia, "Cat", next_monday)
    expect why_not_back(mom, "Toys") == mia_is_busy

    mia.send(Server.squares.release(seen(mia, "Cat", next_monday)))
    get_ready(leo, "Cat", next_monday)
    mom.send(Server.squares.send_back(seen(mom, "Toys"), ""))
    expect why_not_back(mom, "Beds", next_monday) == mia_is_busy
    expect mia.send(Server.squares.claim(seen(mia, "Socks", next_monday))) fails e
      and e.message.starts_with("You already have a square.")
  })
}

test "a square in a winning line isn't sent back, and only a parent is told so" {
  play(() => {
    Parkers { mom, mia, leo, .. } = the_parkers()
    finish(mom, mia, ["Dishes", "Beds", "Toys"])
    finish(mom, leo, ["Cat"])
    expect why_not_back(mom, "Beds") == "That square is in a winning line, so it stays."
    expect board_of(mia).tiles.all(tile => tile.why_not is none)

    mom.send(Server.squares.send_back(seen(mom, "Toys"), ""))
    expect board_of(mia).lines[0].outcome is :won
  })
}

test "a removed child's square isn't sent back, until they're brought back" {
  play(() => {
    Parkers { mom, mia, .. } = the_parkers()
    finish(mom, mia, ["Toys"])
    id = listed_child(mom, "Mia").id
    remove_child(mom, "Mia")
    expect why_not_back(mom, "Toys")
      == "Mia was removed, so this can't be sent back until you bring them back."

    mom.send(Server.children.bring_back(id, "mia.again", "a-password"))
    mom.send(Server.squares.send_back(seen(mom, "Toys"), "Welcome home"))
    tab = signed_in_child("mia.again", "a-password").open_tab("/")
    expect tab.texts(css(".in-hand :is(h3, .note)")) == ["Toys", "“Welcome home”"]

    remove_child(mom, "Mia")
    expect seen(mom, "Toys").value.stage is :open
  })
}

// ## Old screens, races and crashes

test "a screen that showed an earlier approval can't send back a later one" {
  play(() => {
    Parkers { mom, mia, leo, .. } = the_parkers()
    get_ready(mia, "Toys")
    ready = seen(mom, "Toys")
    _ = mom.send(Server.squares.approve(ready))
    approved = seen(mom, "Toys")
    expect mom.send(Server.squares.send_back(ready, "")) fails e and e.code == "changed_elsewhere"

    wait(1m)  // The second approval then has a later time.
    mom.send(Server.squares.reopen(approved))
    finish(mom, each(mia, leo), ["Toys"])
    expect mom.send(Server.squares.send_back(approved, "")) fails e
      and e.code == "changed_elsewhere"
    expect seen(mom, "Toys").value.stage is :approved
  })
}

test "a parent who is writing a note as the square is approved has to send it a second time" {
  play(() => {
    Parkers { mom, mia, .. } = the_parkers()
    get_ready(mia, "Toys")
    tab = partner_of(mom, "Dad").open_tab("/")
    tab.click("Toys: Mia is ready")
    tab.click(css("dialog button", text: "Send back"))
    tab.type("What's left to do?", "Redo")
    _ = mom.send(Server.squares.approve(seen(mom, "Toys")))
    let_screens_catch_up()

    tab.click("Send to Mia")
    expect seen(mom, "Toys").value.stage is :approved and tab.has_text(css("dialog"), "changed")
    let_screens_catch_up()
    tab.click("Send to Mia")
    expect seen(mom, "Toys").value.note == "Redo"
  })
}

test "if sending a square back races a move that rules it out, just one of them is saved" {
  set_time_limit(2m)
  play(() => {
    Parkers { mom, mia, .. } = the_parkers()
    dad = partner_of(mom, "Dad")
    finish(mom, mia, ["Dishes", "Beds"])
    rivals = [
      dad.new_call(Server.squares.send_back(seen(dad, "Beds"), "Redo")),
      dad.new_call(Server.squares.send_back(seen(dad, "Dishes"), "Redo")),
      dad.new_call(Server.squares.reopen(seen(dad, "Beds"))),
      mia.new_call(Server.squares.claim(seen(mia, "Toys"))),
    ]

    both = [mom.new_call(Server.squares.send_back(seen(mom, "Beds"), "Again")), rivals[each(0..4)]]
    first = each(0, 1)
    simulate(only: [], () => {
      statuses = tasks.map_index(2, i => both[(first + i) % 2].send().status())
      expect statuses.sorted() == [200, 403]
      expect (seen(mom, "Beds").value.note == "Again") == (statuses[first] == 200)
    })
  })
}

test "if sending a square back races the approval that wins its line, the line stays won or waits" {
  play(() => {
    Parkers { mom, mia, leo, .. } = the_parkers()
    finish(mom, mia, ["Dishes", "Beds"])
    get_ready(leo, "Cat")
    both = [
      mom.new_call(Server.squares.send_back(seen(mom, "Beds"), "Again")),
      partner_of(mom, "Dad").new_call(Server.squares.approve(seen(mom, "Cat"))),
    ]

    first = each(0, 1)
    simulate(only: [], () => {
      replies = tasks.map_index(2, i => both[(first + i) % 2].send())
      (sending, approving) = (replies[first], replies[1 - first])
      is_won = board_of(mom).lines[0].outcome is :won
      expect approving.status() == 200 and approving.contains("Pizza") == is_won
      expect sending.status() == if is_won { 403 } else { 200 }
    })
  })
}

test "a square is sent back once, even if the server crashes or its disk fails" {
  play(() => {
    Parkers { mom, mia, .. } = the_parkers()
    finish(mom, mia, ["Toys"])
    same_call = mom.with_header("idempotency-key", "sending-back")
    sending = Server.squares.send_back(seen(mom, "Toys"), "Again")
    _ = simulate(() => same_call.post_call(sending))
    same_call.send(sending)
    kill()
    start([])
    expect mia.send(Server.weeks.get(none)).in_hand.map(tile => tile.square.note) == ["Again"]
  })
}
