// The cheer for a win, on each person's page.
import test_tabs { BrowserTab, css }
import server/scenarios { wait }
import ./helpers/parkers { Foursome, Parkers, finish, get_ready, seen, the_foursome, the_parkers }
import ./helpers/pauses { let_screens_catch_up }
import ./helpers/people { partner_of }
import ./helpers/sample_plans { next_monday, plan_week }
import ./main { play }
import ./squares

with scenarios, test_tabs

// Watches for half a minute. A cheer lasts 5 seconds, so one that's shown for longer counts again.
fn cheers(tab: BrowserTab) -> List<Text> {
  var heard = List<Text>(), seconds_shown = 0
  for _ in 0..30 {
    showing = tab.texts(css(".cheer"))
    if seconds_shown % 6 == 0 { heard.extend(showing) }
    seconds_shown = if showing.is_empty() { 0 } else { seconds_shown + 1 }
    wait(1s)
  }

  heard
}

test "approving last week's winning square from this week's screen gets a cheer" {
  play(() => {
    Foursome { mom, mia, leo, .. } = the_foursome()
    finish(mom, mia, ["Dishes", "Beds"])
    get_ready(leo, "Cat")
    wait(7 * 24h)
    tab = mom.open_tab("/")
    expect tab.is_visible("There's no board yet")
    tab.click("Approve Cat")
    expect cheers(tab) == ["Bingo! Pizza"]
  })
}

test "an approval gets one cheer, for just what it won, whichever week is showing" {
  set_time_limit(5m)
  play(() => {
    Foursome { mom, mia, leo, .. } = the_foursome()
    plan_week(mom, next_monday)
    finish(mom, leo, ["Toys"])
    finish(mom, mia, ["Trash", "Dishes", "Beds"])  // Cookies is won already.
    wins = each(0, 1, 2)
    if wins == 2 { finish(mom, mia, ["Plants", "Sweep"]) }
    get_ready(if wins == 0 { mia } else { leo }, "Cat")
    wait(each(0, 7) * 24h)
    tab = mom.open_tab(each("/", "/week/2027-03-01", "/week/2027-03-08"))
    tab.click("Approve Cat")
    expect cheers(tab).join(" | ") == ["", "Bingo! Pizza", "Bingo! Pizza and Games"][wins]
    tab.visit("/week/2027-03-01")
    expect tab.count(css(".cheer")) == 0
  })
}

test "there's still one cheer if the network is slow, or the parent moves on meanwhile" {
  set_time_limit(5m)
  play(() => {
    Foursome { mom, mia, leo, .. } = the_foursome()
    finish(mom, mia, ["Dishes", "Beds"])
    get_ready(leo, "Cat")
    wait(7 * 24h)
    (address, way_out) = each(("/", "Earlier week"), ("/week/2027-03-01", "Later week"))
    tab = mom.open_tab(address)
    tab.set_network(each(:lost_request(1), :lost_reply(1), :late_request(2s), :repeat(8s)))
    tab.click("Approve Cat")
    if each(false, true) { tab.click(way_out) }
    expect cheers(tab) == ["Bingo! Pizza"]
  })
}

test "the cheer is for what was really won, even if the parent's screen was behind" {
  play(() => {
    Foursome { mom, dad, mia, leo } = the_foursome()
    finish(mom, mia, ["Dishes"])
    get_ready(mia, "Beds")
    get_ready(leo, "Cat")
    wait(7 * 24h)
    tab = mom.open_tab("/")
    tab.set_network(:late_request(2s))
    tab.click("Approve Cat")
    _ = dad.post_call(Server.squares.approve(seen(dad, "Beds")))
    expect cheers(tab) == ["Bingo! Pizza"]
  })
}

test "a cheer is over an open square, and leaves a note that's being typed alone" {
  set_time_limit(2m)
  play(() => {
    Parkers { mom, mia, leo, ava } = the_parkers()
    finish(mom, mia, ["Dishes", "Beds"])
    get_ready(leo, "Cat")
    get_ready(ava, "Toys")
    (leos, dads) = (leo.open_tab("/"), partner_of(mom, "Dad").open_tab("/"))
    width = each(390, 1200)
    for tab in [leos, dads] { tab.resize(width, 800) }
    leos.click(css(".tile[aria-label^=Cat]"))
    dads.click(css(".tile[aria-label^=Toys]"))
    dads.click(css("dialog button", text: "Send back"))
    dads.type("What's left to do?", "Under the")
    _ = mom.send(Server.squares.approve(seen(mom, "Cat")))
    let_screens_catch_up()

    // Only a popover inside a modal dialog is both over it and heard by a screen reader.
    for tab in [leos, dads] {
      expect tab.texts(css(".cheer")) == ["Bingo! Pizza"]
      expect tab.count(css("dialog :popover-open .cheer")) == 1
    }

    expect dads.is_focused("What's left to do?")

    // A tap on the cheer doesn't reach the backdrop, and the note isn't under it.
    dads.click(css(".cheer"))
    expect not dads.bounding_box(css(".cheer")).overlaps(dads.bounding_box(css("dialog form")))
    dads.press_in("What's left to do?", "end")
    for key in ["space", "b", "e", "d"] { dads.press(key) }
    expect dads.value("What's left to do?") == "Under the bed"
    dads.click("Send to Ava")
    expect seen(mom, "Toys").value.note == "Under the bed"
    expect cheers(dads) == ["Bingo! Pizza"]  // It outlasts the dialog.
    leos.click("Close")
    expect cheers(leos) == []
  })
}
