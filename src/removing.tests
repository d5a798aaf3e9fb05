// What a parent is told before they remove a child.
import calls { Seen }
import test_tabs { BrowserTab, css }
import server/scenarios { TestClient, wait }
import ../share/chore_limits { Day }
import ./families
import ./helpers/parkers { Parkers, board_of, finish, get_ready, limit, seen, the_parkers }
import ./helpers/pauses { let_screens_catch_up, press }
import ./helpers/people { partner_of, remove_child }
import ./main { play }
import ./squares
import ./weeks

with scenarios, test_tabs

const closing = "Their account is closed until a parent brings them back. The chores that they finished still count."

fn go_to_remove(tab: BrowserTab, name: Str) {
  tab.click("Options for {name}")
  press(tab, "Remove from the family")
}

fn question(tab: BrowserTab) -> Text { tab.texts(css("dialog p:not(.cheer)")).join(" ") }

fn is_present(parent: TestClient, name: Str) -> Bool {
  parent.send(Server.families.roster()).players.any(child => child.profile.name == name)
}

test "a parent is told of last week's ready square, and approves it before removing its child" {
  play(() => {
    Parkers { mom, mia, leo, .. } = the_parkers()
    finish(mom, mia, ["Dishes", "Beds"])
    get_ready(leo, "Cat")
    wait(7 * 24h)
    tab = mom.open_tab("/family")
    go_to_remove(tab, "Leo")
    expect question(tab)
      == "Leo holds “Cat”, from Mar 1 – Mar 7. It will be freed, and won't count. "
        + "It isn't on this week's board, so nobody can claim it or win its lines. "
        + "It's ready, so you can approve it first. {closing}"

    for button in ["Cancel", "Board", "Approve Cat", "Family"] { tab.click(button) }
    go_to_remove(tab, "Leo")
    expect question(tab) == closing
    press(tab, "Yes, remove")
    pizza = board_of(mom).lines[0]
    expect not is_present(mom, "Leo") and pizza.outcome is :won
    expect pizza.team.map(child => child.name) == ["Mia", "Leo"]
  })
}

test "a child who takes a square while the question is open isn't removed until it's named" {
  play(() => {
    Parkers { mom, mia, leo, ava } = the_parkers()
    tab = mom.open_tab("/family")
    go_to_remove(tab, "Ava")
    expect question(tab) == closing
    get_ready(ava, "Toys")
    press(tab, "Yes, remove")
    expect is_present(mom, "Ava") and seen(mom, "Toys").value.stage is :ready
    expect question(tab)
      == "Something has changed, so Ava hasn't been removed yet. "
        + "Ava holds “Toys”. It will be freed, and won't count. Anyone can then claim it. "
        + "It's ready, so you can approve it first. {closing}"

    press(tab, "Yes, remove")
    expect not is_present(mom, "Ava")
    get_ready(each(mia, leo), "Toys")
  })
}

type Holding = nothing | claimed_toys | ready_toys | sent_back_toys | ready_cat

fn make_ava_hold(parkers: Parkers, holding: Holding) {
  Parkers { mom, ava, .. } = parkers
  for tile in ava.send(Server.weeks.get(none)).in_hand {
    ava.send(Server.squares.release(Seen.of(tile.square)))
  }

  match holding {
    :nothing => {}
    :claimed_toys => ava.send(Server.squares.claim(seen(ava, "Toys")))
    :ready_toys | :sent_back_toys => get_ready(ava, "Toys")
    :ready_cat => get_ready(ava, "Cat")
  }

  if holding is :sent_back_toys { mom.send(Server.squares.send_back(seen(mom, "Toys"), "")) }
}

test "whatever changes meanwhile, a child is only removed on a question that's true of their square" {
  set_time_limit(5m)
  play(() => {
    parkers = the_parkers()
    mom = parkers.mom

    // The question is opened at 23:59 on the square's only day.
    (day, passes_midnight) = each((Day.monday, false), (Day.monday, true), (Day.sunday, true))
    for chore in ["Toys", "Cat"] { limit(mom, chore, ["Mia", "Ava"], [day]) }
    wait(Int(day) * 24h + 14h + 59m)
    (at_first, at_last) = (each(Holding.all), each(Holding.all))
    make_ava_hold(parkers, at_first)
    tab = mom.open_tab("/family")
    go_to_remove(tab, "Ava")
    if each(false, true) { tab.set_network(:offline) }
    if at_last != at_first { make_ava_hold(parkers, at_last) }
    if passes_midnight { wait(70s) } else { let_screens_catch_up() }

    var agreed_to = question(tab)
    tab.set_network(:ok)
    press(tab, "Yes, remove")
    if is_present(mom, "Ava") {
      expect at_last != at_first or (at_last is not :nothing and passes_midnight)
      agreed_to = question(tab)
      press(tab, "Yes, remove")
    }

    expect not is_present(mom, "Ava")
    holds = at_last is not :nothing
    for (words, is_true) in [
      ("“Toys”", holds and at_last is not :ready_cat),
      ("“Cat”", at_last is :ready_cat),
      ("It will be freed, and won't count.", holds),
      ("approve it first", at_last is :ready_toys | :ready_cat),
      (". Mia can then claim it on Monday.", holds and not passes_midnight),
      ("it will be missed", holds and passes_midnight and day is :monday),
      ("Mar 1 – Mar 7", holds and day is :sunday),
      ("nobody can claim it", holds and day is :sunday),
    ] {
      expect agreed_to.contains(words) == is_true
    }
  })
}

test "a square that was claimed before the question is asked about once, and may be for nobody else" {
  play(() => {
    Parkers { mom, ava, .. } = the_parkers()
    limit(mom, "Toys", ["Ava"])
    tab = mom.open_tab("/family")
    ava.send(Server.squares.claim(seen(ava, "Toys")))
    let_screens_catch_up()
    go_to_remove(tab, "Ava")
    expect question(tab)
      == "Ava holds “Toys”. It will be freed, and won't count. "
        + "It's for no other child, so nobody can claim it. {closing}"
    press(tab, "Yes, remove")
    expect not is_present(mom, "Ava")
  })
}

test "removing the last of a square's children says that they were all removed" {
  play(() => {
    Parkers { mom, mia, leo, .. } = the_parkers()
    limit(mom, "Toys", ["Leo", "Ava"])
    leo.send(Server.squares.claim(seen(leo, "Toys")))
    remove_child(mom, "Ava")
    tab = mom.open_tab("/family")
    go_to_remove(tab, "Leo")
    expect question(tab)
      == "Leo holds “Toys”. It will be freed, and won't count. "
        + "Its children were removed, so nobody can claim it. {closing}"

    press(tab, "Yes, remove")
    mias = mia.open_tab("/")
    expect mias.texts(css(".limit")) == ["Its children were removed"]
    mias.click("Toys: Nobody can claim it")
    expect mias.is_visible("That square is for Leo and Ava, who were removed.")
  })
}

test "a second question can be declined, and a child isn't removed twice" {
  play(() => {
    Parkers { mom, ava, .. } = the_parkers()
    dad = partner_of(mom, "Dad")
    tab = mom.open_tab("/family")
    go_to_remove(tab, "Ava")
    get_ready(ava, "Toys")
    press(tab, "Yes, remove")
    expect question(tab).starts_with("Something has changed, so Ava hasn't been removed yet.")
    press(tab, "Cancel")
    expect is_present(mom, "Ava") and seen(mom, "Toys").value.stage is :ready

    go_to_remove(tab, "Leo")
    remove_child(dad, "Leo")
    if each(false, true) { let_screens_catch_up() }
    press(tab, "Yes, remove")
    expect tab.screen().contains("That child isn't in your family.")
    expect tab.texts(css(".children b")) == ["Mia", "Ava"]
    expect tab.texts(css(".removed b")) == ["Leo"]
  })
}
