// A week's play, through each person's page.
import test_tabs { css }
import server/scenarios { becomes_true, wait }
import ./helpers/parkers { Parkers, board_of, finish, get_ready, seen, the_parkers }
import ./helpers/pauses { let_screens_catch_up, press }
import ./helpers/sample_plans { monday, next_monday, plan_week }
import ./main { play }
import ./squares

with scenarios, test_tabs

test "a square is claimed, marked ready, sent back, and then approved" {
  play(() => {
    parkers = the_parkers()
    (mom, mia) = (parkers.mom.open_tab("/"), parkers.mia.open_tab("/"))
    mia.click("Cat: Up for grabs")
    mia.click("I'll do it!")
    let_screens_catch_up()
    expect mom.is_visible("Cat: Mia is on it") and not mom.is_visible("Ready to check")
    mia.click("It's ready!")

    let_screens_catch_up()
    expect mom.is_visible("Ready to check")
    mom.click("Send back Cat")
    mom.type("What's left to do?", "Water too")
    mom.click("Send to Mia")
    let_screens_catch_up()
    expect mia.is_visible("“Water too”") and mia.is_visible("Cat: Back to Mia")
    mia.click("It's ready!")

    let_screens_catch_up()
    expect mom.is_visible("Approve Cat") and not mia.is_visible("Approve Cat")
    mom.click("Approve Cat")
    let_screens_catch_up()
    expect mia.is_visible("Cat: Mia did it") and not mom.is_visible("Ready to check")
  })
}

test "a child with a square is told why they can't have another, and can give theirs back" {
  play(() => {
    Parkers { mia, leo, .. } = the_parkers()
    get_ready(leo, "Toys")
    get_ready(mia, "Cat")
    tab = mia.open_tab("/")
    expect tab.texts(css(".in-hand h3")) == ["Cat"]
    tab.click("Beds: Up for grabs")
    expect tab.has_text(css("dialog"), "You already have a square.")
      and not tab.is_visible("I'll do it!")
    tab.click("Close")
    tab.click("Give it back")
    tab.click("Yes, free it")
    expect tab.is_visible("Cat: Up for grabs")
  })
}

test "of two children who both see a square as free, the slower is told what happened" {
  play(() => {
    Parkers { mia, leo, .. } = the_parkers()
    tab = leo.open_tab("/")
    tab.click("Cat: Up for grabs")
    tab.set_network(:late_request(2s))
    tab.click("I'll do it!")
    mia.send(Server.squares.claim(seen(mia, "Cat")))
    expect becomes_true(5s, () => tab.is_visible("Someone else got that square first."))
  })
}

test "an approval counts once, whatever the network does" {
  play(() => {
    Parkers { mom, mia, .. } = the_parkers()
    get_ready(mia, "Cat")
    tab = mom.open_tab("/")
    tab.set_network(each(:lost_request(1), :lost_reply(1), :repeat(5s)))
    tab.click("Approve Cat")
    wait(45s)  // The page has given up trying again by then.
    expect tab.is_visible("1 of 9 chores done · 0 treats won")
    expect not tab.has_text(css("body"), "already done")
  })
}

test "the board counts only approved squares, and only lines that two children shared" {
  play(() => {
    Parkers { mom, mia, leo, ava } = the_parkers()
    finish(mom, mia, ["Dishes", "Beds", "Cat", "Trash"])
    finish(mom, leo, ["Toys"])
    get_ready(ava, "Socks")
    tab = mom.open_tab("/")
    expect tab.is_visible("5 of 9 chores done · 1 treat won")
    expect tab.texts(css(".tally p")) == ["Mia 4 chores", "Leo 1 chore", "Ava 0 chores"]
    expect tab.texts(css(".stamp")) == ["🦊", "🦊", "🦊", "🦊", "🐳", "🐸"]
    for (bar, percent) in [
      (".bar div", 55),
      (".mascot-fox .share div", 80),
      (".mascot-frog .share div", 20),
    ] {
      expect tab.attribute(css(bar), "style") == "width: {percent}%;"
    }

    expect tab.texts(css(".winning .chore")) == ["Dishes", "Trash", "Toys"]
    expect tab.texts(css(".ticket-won .treat")) == ["Cookies"]
    for (ticket, words) in [
      ("Row 1: Pizza", "No win, since Mia did it all alone"),
      ("Row 2: Movie", "1 of 3 done"),
      ("Column 1: Cookies", "Won by Mia and Leo"),
    ] {
      tab.click(ticket)
      expect tab.has_text(css(".about"), words)
      tab.press("escape")
    }

    tab.click("Cat: Mia did it")
    tab.click("Reopen this square")
    tab.click("Yes, reopen it")
    expect tab.is_visible("4 of 9 chores done · 1 treat won")
  })
}

test "Sunday's chore is still there for a parent to check on Monday" {
  play(() => {
    Parkers { mom, mia, .. } = the_parkers()
    get_ready(mia, "Cat")
    wait(7 * 24h)
    tab = mom.open_tab("/")
    expect tab.is_visible("There's no board yet") and tab.is_visible("From Mar 1 – Mar 7")
    tab.click("Approve Cat")
    expect seen(mia, "Cat").value.stage is :approved
  })
}

test "a child who gives back last week's square is warned that nobody can claim it again" {
  play(() => {
    mia = the_parkers().mia
    get_ready(mia, "Cat")
    wait(7 * 24h)
    tab = mia.open_tab("/")
    tab.click("Give it back")
    expect tab.has_text(css("dialog"), "nobody can claim it")
  })
}

test "a parent is asked before freeing or reopening a square, and can decline" {
  play(() => {
    Parkers { mom, mia, leo, .. } = the_parkers()
    finish(mom, mia, ["Dishes"])
    leo.send(Server.squares.claim(seen(leo, "Cat")))
    (before, tab) = (board_of(mom), mom.open_tab("/"))
    for (square, button, question, detail) in [
      ("Cat: Leo is on it", "Free it", "Take “Cat” away from Leo?", "Anyone can then claim it."),
      (
        "Dishes: Mia did it",
        "Reopen this square",
        "Reopen “Dishes”?",
        "It will no longer count for Mia. Anyone can then claim it.",
      ),
    ] {
      press(tab, square)
      press(tab, button)
      expect tab.is_visible(question) and tab.is_visible(detail)
      press(tab, "Cancel")
      press(tab, "Close")
    }

    expect board_of(mom) == before
  })
}

test "however a square is freed, the page says that it can be claimed just when it can" {
  play(() => {
    Parkers { mom, mia, leo, .. } = the_parkers()
    get_ready(mia, "Cat")
    button = each("Give it back", "Free it", "Reopen this square")
    if button == "Reopen this square" { _ = mom.send(Server.squares.approve(seen(mom, "Cat"))) }
    wait(each(0, 6, 7, 20) * 24h)

    tab = (if button == "Give it back" { mia } else { mom }).open_tab("/week/{monday}")
    tab.click(css(".tile[aria-label^=Cat]"))
    tab.click(css("dialog button", text: button))
    is_promised = tab.screen().lower_ascii().contains("anyone can")
    tab.click(if button == "Reopen this square" { "Yes, reopen it" } else { "Yes, free it" })
    is_offered = tab.is_visible("Cat: Up for grabs")

    is_claimed = leo.post_call(Server.squares.claim(seen(leo, "Cat"))).status() == 200
    expect is_promised == is_claimed and is_offered == is_claimed
  })
}

test "next week's squares are up for grabs just when they can be claimed" {
  play(() => {
    Parkers { mom, mia, .. } = the_parkers()
    plan_week(mom, next_monday)
    wait(each(6, 7) * 24h)
    is_offered = mia.open_tab("/week/{next_monday}").is_visible("Cat: Up for grabs")
    reply = mia.post_call(Server.squares.claim(seen(mia, "Cat", next_monday)))
    expect is_offered == (reply.status() == 200)
  })
}
