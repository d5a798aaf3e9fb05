import test_tabs { BrowserTab, css }
import server/scenarios { wait }
import ./children { child_of }
import ./families { founder }
import ./main { play }
import ./parkers { Parkers, finish, get_ready, the_parkers }
import ./plans { plan_week }

with scenarios, test_tabs

fn highlights(tab: BrowserTab) -> List<Text> {
  (chores, flags) = (tab.texts(css(".glowing .chore")), tab.texts(css(".flag")))
  List.filled_by(max(chores.size, flags.size), i => "{chores[i]}: {flags[i]}")
}

test "a line that one child has started needs another, and a shared one needs anyone" {
  play(() => {
    Parkers { mom, mia, leo, .. } = the_parkers()
    finish(mom, mia, ["Dishes", "Beds"])
    finish(mom, leo, ["Trash"])
    tab = mia.open_tab("/")
    expect highlights(tab) == ["Cat: Needs Leo or Ava", "Toys: Anyone wins!"]
    expect tab.texts(css(".finish b")) == ["Pizza 🍕", "Cookies 🍪"]
    expect tab.texts(css(".finish small")) == ["if Leo or Ava does “Cat”", "if anyone does “Toys”"]

    tab.click("Cat: Up for grabs")
    expect tab.texts(css(".stake"))
      == ["You did the rest of Row 1 alone. To win “Pizza”, Leo or Ava has to do this."]
    tab.click("Close")
    tab.click("Toys: Up for grabs")
    expect tab.texts(css(".stake")) == ["This finishes Column 1, and wins “Cookies”!"]
    expect tab.count(css(".stake rect.on")) == 3 and tab.count(css(".stake rect.on[x='1']")) == 3
  })
}

test "a square that would finish two lines names the child who would win both" {
  play(() => {
    Parkers { mom, mia, leo, .. } = the_parkers()
    finish(mom, mia, ["Dishes", "Beds"])
    finish(mom, leo, ["Plants", "Sweep"])
    tab = mom.open_tab("/")
    expect highlights(tab) == ["Cat: Needs Ava", "Socks: Anyone wins!"]
    tab.click("Cat: Up for grabs")
    expect tab.texts(css(".stake")) == [
      "To win “Pizza”, Leo or Ava has to do this.",
      "To win “Games”, Mia or Ava has to do this.",
    ]
  })
}

test "a parent sees whether an approval would win, and a square that's only ready isn't done" {
  play(() => {
    Parkers { mom, mia, leo, ava } = the_parkers()
    finish(mom, mia, ["Dishes", "Beds"])
    finish(mom, leo, ["Trash"])
    get_ready(mia, "Cat")
    get_ready(ava, "Toys")
    tab = mom.open_tab("/")
    expect highlights(tab) == ["Cat: Needs Leo or Ava", "Toys: Bingo next!"]
    expect tab.texts(css(".finish small"))
      == ["if Leo or Ava does “Cat”", "once Ava's “Toys” is approved"]
    expect tab.texts(css(".in-hand .stake")) == [
      "Mia did the rest of Row 1 alone. To win “Pizza”, Leo or Ava has to do this.",
      "This finishes Column 1, and wins “Cookies”!",
    ]
  })
}

test "an only child is told that a line needs another" {
  play(() => {
    mom = founder("Mom")
    plan_week(mom)
    mia = child_of(mom, "Mia")
    finish(mom, mia, ["Dishes", "Beds"])
    expect highlights(mia.open_tab("/")) == ["Cat: Needs another child"]
  })
}

test "once a week is over, only a square that's still held is highlighted" {
  play(() => {
    Parkers { mom, mia, leo, ava } = the_parkers()
    finish(mom, mia, ["Dishes", "Beds"])
    finish(mom, leo, ["Trash"])
    get_ready(ava, "Toys")
    wait(7 * 24h)
    expect highlights(mia.open_tab("/week/2027-03-01")) == ["Toys: Bingo next!"]
  })
}

test "once a week is over, no hint asks for a child who can no longer claim the square" {
  play(() => {
    Parkers { mom, mia, .. } = the_parkers()
    finish(mom, mia, ["Dishes", "Beds"])
    get_ready(mia, "Cat")
    wait(7 * 24h)
    tab = mia.open_tab("/week/2027-03-01")
    expect highlights(tab) == [] and tab.texts(css(".stake")) == []
    expect tab.texts(css(".in-hand h3")) == ["Cat"]
  })
}
