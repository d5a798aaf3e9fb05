// What a parent is told before they remove a child.
import test_tabs { BrowserTab, css }
import server/scenarios { TestClient, wait }
import ./main { play }
import ./parkers { Parkers, board_of, finish, get_ready, seen, the_parkers }
import ./squares
import ./families

with scenarios, test_tabs

const closing = "Their account is closed until a parent brings them back. The chores that they finished still count."

fn go_to_remove(tab: BrowserTab, name: Str) {
  tab.click("Options for {name}")
  tab.click("Remove from the family")
}

fn question(tab: BrowserTab) -> Text { tab.texts(css("dialog p")).join(" ") }

fn agree(tab: BrowserTab) {
  wait(1s)  // A quicker press would be taken for a double tap.
  tab.click("Yes, remove")
}

fn is_present(parent: TestClient, name: Str) -> Bool {
  parent.send(Server.families.roster()).children.any(child => child.profile.name == name)
}

test "a parent is told of last week's ready square, and approves it before removing its child" {
  play(() => {
    Parkers { mom, mia, leo, .. } = the_parkers()
    finish(mom, mia, ["Dishes", "Beds"])
    get_ready(leo, "Cat")
    wait(7 * 24h)
    tab = mom.open_tab("/family")
    go_to_remove(tab, "Leo")
    expect question(tab)
      == "Leo holds “Cat”, from Mar 1 – Mar 7. It will be freed, and won't count. "
        + "It isn't on this week's board, so nobody can claim it or win its lines. "
        + "It's ready, so you can approve it first. {closing}"

    for button in ["Cancel", "Board", "Approve Cat", "Family"] { tab.click(button) }
    go_to_remove(tab, "Leo")
    expect question(tab) == closing
    agree(tab)
    pizza = board_of(mom).lines[0]
    expect not is_present(mom, "Leo") and pizza.outcome is :won
    expect pizza.team.map(child => child.name) == ["Mia", "Leo"]
  })
}

test "a child who takes a square while the question is open isn't removed until it's named" {
  play(() => {
    Parkers { mom, mia, leo, ava } = the_parkers()
    tab = mom.open_tab("/family")
    go_to_remove(tab, "Ava")
    expect question(tab) == closing
    get_ready(ava, "Toys")
    agree(tab)
    expect is_present(mom, "Ava") and seen(mom, "Toys").value.stage is :ready
    expect question(tab)
      == "Something has changed, so Ava hasn't been removed yet. "
        + "Ava holds “Toys”. It will be freed, and won't count. Anyone can then claim it. "
        + "It's ready, so you can approve it first. {closing}"

    agree(tab)
    expect not is_present(mom, "Ava")
    get_ready(each(mia, leo), "Toys")
  })
}
