// The cheer for a win, on each person's page.
import test_tabs { BrowserTab, css }
import server/scenarios { wait }
import ./main { play }
import ./parkers { Foursome, finish, get_ready, the_foursome }

with scenarios, test_tabs

// Watches for half a minute. A cheer lasts 5 seconds, so one that's shown for longer counts again.
fn cheers(tab: BrowserTab) -> List<Text> {
  var heard = List<Text>(), seconds_shown = 0
  for _ in 0..30 {
    showing = tab.texts(css(".cheer"))
    if seconds_shown % 6 == 0 { heard.extend(showing) }
    seconds_shown = if showing.is_empty() { 0 } else { seconds_shown + 1 }
    wait(1s)
  }

  heard
}

test "approving last week's winning square from this week's screen gets a cheer" {
  play(() => {
    Foursome { mom, mia, leo, .. } = the_foursome()
    finish(mom, mia, ["Dishes", "Beds"])
    get_ready(leo, "Cat")
    wait(7 * 24h)
    tab = mom.open_tab("/")
    expect tab.is_visible("There's no board yet")
    tab.click("Approve Cat")
    expect cheers(tab) == ["Bingo! Pizza"]
  })
}
