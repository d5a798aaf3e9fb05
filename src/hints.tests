import calls { Seen }
import test_tabs { BrowserTab, css }
import server/scenarios { TestClient, wait }
import ./board { Treat }
import ./children
import ./helpers/parkers {
  Foursome, Parkers, finish, get_ready, limit, seen, the_foursome, the_parkers,
}
import ./helpers/people { child_of, founder, listed_child, remove_child }
import ./helpers/sample_plans { plan_week }
import ./main { play }
import ./plans { Plan, PlannedChore }
import ./squares
import ./treats

with scenarios, test_tabs

fn highlights(tab: BrowserTab) -> List<Text> {
  (chores, flags) = (tab.texts(css(".glowing .chore")), tab.texts(css(".flag")))
  List.filled_by(max(chores.size, flags.size), i => "{chores[i]}: {flags[i]}")
}

test "a line that one child has started needs another, and a shared one needs anyone" {
  play(() => {
    Parkers { mom, mia, leo, .. } = the_parkers()
    finish(mom, mia, ["Dishes", "Beds"])
    finish(mom, leo, ["Trash"])
    tab = mia.open_tab("/")
    expect highlights(tab) == ["Cat: Needs Leo or Ava", "Toys: Anyone wins!"]
    expect tab.texts(css(".finish b")) == ["Pizza 🍕", "Cookies 🍪"]
    expect tab.texts(css(".finish small")) == ["if Leo or Ava does “Cat”", "if anyone does “Toys”"]

    tab.click("Cat: Up for grabs")
    expect tab.texts(css(".stake"))
      == ["You did the rest of Row 1 alone. To win “Pizza”, Leo or Ava has to do this."]
    tab.click("Close")
    tab.click("Toys: Up for grabs")
    expect tab.texts(css(".stake")) == ["This finishes Column 1, and wins “Cookies”!"]
    expect tab.count(css(".stake rect.on")) == 3 and tab.count(css(".stake rect.on[x='1']")) == 3
  })
}

test "a square that would finish two lines names the child who would win both" {
  play(() => {
    Parkers { mom, mia, leo, .. } = the_parkers()
    finish(mom, mia, ["Dishes", "Beds"])
    finish(mom, leo, ["Plants", "Sweep"])
    tab = mom.open_tab("/")
    expect highlights(tab) == ["Cat: Needs Ava", "Socks: Anyone wins!"]
    tab.click("Cat: Up for grabs")
    expect tab.texts(css(".stake")) == [
      "To win “Pizza”, Leo or Ava has to do this.",
      "To win “Games”, Mia or Ava has to do this.",
    ]
  })
}

test "a parent sees whether an approval would win, and a square that's only ready isn't done" {
  play(() => {
    Parkers { mom, mia, leo, ava } = the_parkers()
    finish(mom, mia, ["Dishes", "Beds"])
    finish(mom, leo, ["Trash"])
    get_ready(mia, "Cat")
    get_ready(ava, "Toys")
    tab = mom.open_tab("/")
    expect highlights(tab) == ["Cat: Needs Leo or Ava", "Toys: Bingo next!"]
    expect tab.texts(css(".finish small"))
      == ["if Leo or Ava does “Cat”", "once Ava's “Toys” is approved"]
    expect tab.texts(css(".in-hand .stake")) == [
      "Mia did the rest of Row 1 alone. To win “Pizza”, Leo or Ava has to do this.",
      "This finishes Column 1, and wins “Cookies”!",
    ]
  })
}

test "once a child leaves, the other two are each told which line they would win" {
  play(() => {
    Parkers { mom, mia, leo, .. } = the_parkers()
    finish(mom, mia, ["Dishes", "Beds"])
    finish(mom, leo, ["Plants", "Sweep"])
    mom.send(Server.children.remove(Seen.of(listed_child(mom, "Ava"))))
    (hers, his) = (mia.open_tab("/"), leo.open_tab("/"))
    expect highlights(hers) == ["Cat: Pick a treat!", "Socks: Anyone wins!"]
    expect hers.texts(css(".finish small"))
      == ["if Leo does “Cat”", "if Mia does “Cat”", "if anyone does “Socks”"]

    hers.click("Cat: Up for grabs")
    expect hers.texts(css(".stake")) == [
      "You did the rest of Row 1 alone. To win “Pizza”, Leo has to do this.",
      "This finishes Column 3, and wins “Games”!",
    ]

    his.click("Cat: Up for grabs")
    expect his.texts(css(".stake")) == [
      "This finishes Row 1, and wins “Pizza”!",
      "You did the rest of Column 3 alone. To win “Games”, Mia has to do this.",
    ]

    finish(mom, leo, ["Cat"])
    expect mom.send(Server.treats.shelf()).owed.map(line => line.treat) == ["Pizza"]
  })
}

test "a square by which each child would win a different treat says to pick one" {
  play(() => {
    Foursome { mom, mia, leo, .. } = the_foursome()
    finish(mom, mia, ["Dishes", "Beds"])
    finish(mom, leo, ["Plants", "Sweep"])
    tab = each(mom, mia).open_tab("/")
    expect highlights(tab) == ["Cat: Pick a treat!", "Socks: Anyone wins!"]
    expect tab.texts(css(".finish b"))[..2] == ["Pizza 🍕", "Games 🎲"]
    expect tab.texts(css(".finish small"))[..2] == ["if Leo does “Cat”", "if Mia does “Cat”"]

    _ = child_of(mom, "Ava")
    tab.reload()
    expect highlights(tab) == ["Cat: Needs Ava", "Socks: Anyone wins!"]
  })
}

test "a hint on the largest board comes true" {
  play(() => {
    Parkers { mom, mia, leo, .. } = the_parkers()
    largest = Plan {
      side: 5,
      chores: List.filled_by(25, at => PlannedChore { text: "Job {at}" }),
      treats: List.filled_by(12, line => Treat("Treat {line}")),
    }

    plan_week(mom, plan: largest)
    finish(mom, mia, ["Job 4", "Job 8", "Job 12", "Job 16"])
    tab = leo.open_tab("/")
    expect highlights(tab) == ["Job 20: Needs Leo or Ava"]
    tab.click("Job 20: Up for grabs")
    expect tab.texts(css(".stake")) == ["This finishes Up diagonal, and wins “Treat 11”!"]

    finish(mom, leo, ["Job 20"])
    expect mom.send(Server.treats.shelf()).owed.map(line => line.treat) == ["Treat 11"]
  })
}

test "an only child is told that a line needs another" {
  play(() => {
    mom = founder("Mom")
    plan_week(mom)
    mia = child_of(mom, "Mia")
    finish(mom, mia, ["Dishes", "Beds"])
    expect highlights(mia.open_tab("/")) == ["Cat: Needs another child"]
  })
}

test "once a week is over, only a square that's still held is highlighted" {
  play(() => {
    Parkers { mom, mia, leo, ava } = the_parkers()
    finish(mom, mia, ["Dishes", "Beds"])
    finish(mom, leo, ["Trash"])
    get_ready(ava, "Toys")
    wait(7 * 24h)
    expect highlights(mia.open_tab("/week/2027-03-01")) == ["Toys: Bingo next!"]
  })
}

test "once a week is over, no hint asks for a child who can no longer claim the square" {
  play(() => {
    Parkers { mom, mia, .. } = the_parkers()
    finish(mom, mia, ["Dishes", "Beds"])
    get_ready(mia, "Cat")
    wait(7 * 24h)
    tab = mia.open_tab("/week/2027-03-01")
    expect highlights(tab) == [] and tab.texts(css(".stake")) == []
    expect tab.texts(css(".in-hand h3")) == ["Cat"]
  })
}

// ## With limits

test "a highlight names only the children whom its square is for" {
  play(() => {
    Parkers { mom, mia, .. } = the_parkers()
    finish(mom, mia, ["Dishes", "Beds"])
    expect highlights(mia.open_tab("/")) == ["Cat: Needs Leo or Ava"]
    limit(mom, "Cat", ["Mia", "Leo"])
    expect highlights(mia.open_tab("/")) == ["Cat: Needs Leo"]
    limit(mom, "Cat", ["Mia"])
    tab = mia.open_tab("/")
    expect highlights(tab) == ["Cat: Needs another child"]

    tab.click("Cat: Up for grabs")
    expect tab.texts(css(".stake"))
      == ["You did the rest of Row 1 alone. To win “Pizza”, another child has to do this."]
    finish(mom, mia, ["Cat"])
    expect mom.send(Server.treats.shelf()).owed.is_empty()
  })
}

test "a square is only anyone's, or a pick, if it's for every present child" {
  play(() => {
    Parkers { mom, mia, leo, .. } = the_parkers()
    finish(mom, mia, ["Dishes", "Beds"])
    finish(mom, leo, ["Plants", "Sweep"])
    limit(mom, "Cat", ["Mia", "Leo"])
    limit(mom, "Socks", ["Leo", "Ava"])
    tab = mom.open_tab("/")
    expect highlights(tab) == ["Cat: Needs Mia or Leo", "Socks: Needs Leo or Ava"]
    expect tab.texts(css(".finish b")) == ["Pizza 🍕", "Games 🎲", "Pancakes 🥞"]
    expect tab.texts(css(".finish small"))
      == ["if Leo does “Cat”", "if Mia does “Cat”", "if Leo or Ava does “Socks”"]

    remove_child(mom, "Ava")
    tab.reload()
    expect highlights(tab) == ["Cat: Pick a treat!", "Socks: Needs Leo"]
  })
}

// An open tab asks for news every two seconds, which would make a day's wait slow.
fn glance(viewer: TestClient) -> List<Text> {
  tab = viewer.open_tab("/")
  shown = highlights(tab)
  tab.close()
  shown
}

test "a square glows until its last day, and then only for a holder who would win" {
  play(() => {
    Parkers { mom, mia, leo, .. } = the_parkers()
    limit(mom, "Cat", [], [:tuesday])
    finish(mom, mia, ["Dishes", "Beds"])
    expect glance(leo) == ["Cat: Needs Leo or Ava"]
    expect leo.send(Server.squares.claim(seen(leo, "Cat"))) fails e and e.kind is :forbidden

    wait(24h)
    expect glance(mia) == ["Cat: Needs Leo or Ava"]
    holder = each("nobody", "Mia", "Leo")
    if holder != "nobody" {
      (if holder == "Mia" { mia } else { leo }).send(Server.squares.claim(seen(mom, "Cat")))
    }

    wait(24h)
    tab = mom.open_tab("/")
    expect highlights(tab) == if holder == "Leo" { ["Cat: Bingo next!"] } else { [] }
    expect tab.texts(css(".finish b")) == if holder == "Leo" { ["Pizza 🍕"] } else { [] }
  })
}
