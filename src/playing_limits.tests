// Playing squares that are for some children, or some days.
import calls { Edit }
import tasks
import test_tabs { BrowserTab, css }
import server/scenarios { TestClient, becomes_true, wait }
import ./children
import ./family { Profile }
import ./helpers/parkers { Parkers, get_ready, limit, limits_for, seen, the_parkers }
import ./helpers/pauses { press }
import ./helpers/people { child_of, listed_child, remove_child, signed_in_child }
import ./helpers/planner { planner_of }
import ./helpers/sample_plans { monday, next_monday, plan_week, saved_plan, small_plan }
import ./main { play }
import ./plans
import ./squares

with scenarios, test_tabs

// Claims a square, and returns "" or else why that was refused.
fn try_claim(child: TestClient, chore: Str) -> Text {
  child.send(Server.squares.claim(seen(child, chore))) catch calls.CallError(e) { return e.message }
  ""
}

test "a child claims only a square that's for them, and is told who it's for" {
  play(() => {
    Parkers { mom, mia, leo, ava } = the_parkers()
    limit(mom, "Dishes", ["Leo", "Mia"])
    limit(mom, "Toys", ["Ava"])
    expect try_claim(ava, "Dishes") == "That square is for Mia and Leo."
    expect try_claim(mia, "Toys") == "That square is for Ava."
    expect try_claim(leo, "Dishes") == ""

    sam = child_of(mom, "Sam")
    expect try_claim(sam, "Toys") == "That square is for Ava."
    expect try_claim(sam, "Beds") == ""
  })
}

fn locked(tab: BrowserTab) -> List<Text> { tab.texts(css(".dimmed:has(.lock) .chore")) }

// It's then 23:59 on Wednesday there, and already Thursday in UTC.
fn late_in_new_york() -> Parkers {
  parkers = the_parkers(time_zone: "America/New_York")
  limit(parkers.mom, "Trash", [], [:thursday])
  wait(2 * 24h + 19h + 59m)
  parkers
}

test "a square opens at the family's midnight, and can be finished after its day" {
  play(() => {
    Parkers { mom, leo, .. } = late_in_new_york()
    expect try_claim(leo, "Trash") == "That square can only be claimed on Thursday."
    tab = leo.open_tab("/")
    tab.click("Trash: Not today")
    expect tab.has_text(css("dialog"), "That square can only be claimed on Thursday.")
    wait(50s)  // It's still Wednesday.
    expect not tab.is_visible("I'll do it!") and locked(tab) == ["Trash"]
    wait(15s)  // It's just past midnight.
    expect locked(tab) == []
    tab.click("I'll do it!")
    tab.close()

    wait(24h)
    leo.send(Server.squares.mark_ready(seen(leo, "Trash")))
    mom.send(Server.squares.send_back(seen(mom, "Trash"), "Once more"))
    leo.send(Server.squares.mark_ready(seen(leo, "Trash")))
    _ = mom.send(Server.squares.approve(seen(mom, "Trash")))
    expect seen(mom, "Trash").value.stage is :approved
  })
}

test "a chosen child stays chosen through removal, a return and a new name" {
  play(() => {
    Parkers { mom, mia, leo, ava } = the_parkers()
    limit(mom, "Toys", ["Ava"])
    ava.send(Server.squares.claim(seen(ava, "Toys")))
    listed = listed_child(mom, "Ava")
    remove_child(mom, "Ava")
    expect seen(mom, "Toys").value.stage is :open
    for child in [mia, leo] {
      expect try_claim(child, "Toys") == "That square is for Ava, who was removed."
    }

    tab = mom.open_tab("/")
    expect tab.texts(css(".limit")) == ["Its child was removed"]
    tab.click("Toys: Nobody can claim it")
    expect tab.texts(css(".limits")) == ["For Ava (removed), on any day"]

    toys = saved_plan(mom).chores[6]
    planner = planner_of(mom)
    planner.type("Row 1, column 2", "Mop")
    planner.click("Save the board")
    expect saved_plan(mom).chores[1].text == "Mop" and saved_plan(mom).chores[6] == toys

    mom.send(Server.children.bring_back(listed.id, "eve", "a-password"))
    renaming = Edit.of(listed.profile, Profile { ..listed.profile, name: "Eve" })
    _ = mom.send(Server.children.change(listed.id, renaming))
    tab.reload()
    expect tab.texts(css(".limit")) == ["🐳 Eve"]
    expect try_claim(mia, "Toys") == "That square is for Eve."
    expect try_claim(signed_in_child("eve", "a-password"), "Toys") == ""
  })
}

test "if a claim races a limit that rules the child out, just one of them is saved" {
  play(() => {
    Parkers { mom, mia, .. } = the_parkers()
    var plan = small_plan()
    plan.chores[2].limits = limits_for(mom, ["Leo"])
    both = [
      mia.new_call(Server.squares.claim(seen(mia, "Cat"))),
      mom.new_call(Server.plans.save(monday, Edit.of(some(small_plan()), some(plan)))),
    ]

    first = each(0, 1)
    simulate(only: [], () => {
      statuses = tasks.map_index(2, i => both[(first + i) % 2].send().status())
      expect statuses.count(status => status == 200) == 1 and statuses.all(status => status < 500)
      expect (seen(mom, "Cat").value.stage is :open) == (saved_plan(mom) == plan)
    })
  })
}

test "each square shows its limits, and a lock to a child whom it isn't for today" {
  play(() => {
    Parkers { mom, leo, ava, .. } = the_parkers()
    _ = child_of(mom, "Sam")
    limit(mom, "Dishes", ["Leo", "Mia"], [:friday, :monday])
    limit(mom, "Beds", ["Mia", "Leo", "Ava", "Sam"])
    limit(mom, "Trash", [], [:thursday])
    limit(mom, "Toys", ["Ava"])
    plan_week(mom, next_monday, saved_plan(mom))
    get_ready(leo, "Cat")
    expect locked(leo.open_tab("/")) == ["Trash", "Toys"] and locked(mom.open_tab("/")) == []
    expect locked(leo.open_tab("/week/{next_monday}")) == ["Toys"]

    tab = ava.open_tab("/")
    expect locked(tab) == ["Dishes", "Trash"]
    expect tab.is_visible("Tap any free square without a lock to make it yours.")
    expect tab.texts(css(".limit")) == ["🦊🐸 Mia, Leo", "Mon Fri", "4 children", "Thu", "🐳 Ava"]
    for (square, words) in [
      ("Dishes: For someone else", "For Mia and Leo, on Monday or Friday"),
      ("Beds: Up for grabs", "For Mia, Leo, Ava, and Sam, on any day"),
      ("Trash: Not today", "For anyone, on Thursday"),
      ("Socks: Up for grabs", ""),
    ] {
      tab.click(square)
      expect tab.texts(css(".limits")).join("") == words
      tab.click("Close")
    }
  })
}

test "a square that's given back after its day is missed, until a parent gives it another" {
  play(() => {
    Parkers { mom, mia, leo, .. } = late_in_new_york()
    wait(2m)  // It's then Thursday.
    expect try_claim(leo, "Trash") == ""
    wait(24h)
    tab = leo.open_tab("/")
    expect tab.texts(css(".missed")) == []
    tab.click("Give it back")
    expect tab.has_text(css("dialog"), "Its last day has passed, so it will be missed")
    tab.click("Yes, free it")
    expect tab.is_visible("Trash: Missed") and tab.texts(css(".missed")) == ["Missed"]

    limit(mom, "Trash", [], [:thursday, :saturday])
    expect becomes_true(5s, () => tab.is_visible("Trash: Not today"))
      and tab.count(css(".missed")) == 0
    tab.close()
    days_later = each(0, 1, 2)
    wait(days_later * 24h)
    expect try_claim(mia, "Trash")
      == if days_later == 1 {
        ""
      } else {
        "That square can only be claimed on Thursday or Saturday."
      }

    // Once its week is over, it's like any other square that nobody claimed.
    wait(3 * 24h)
    expect mom.open_tab("/week/{monday}").count(css(".missed")) == 0
  })
}

test "however a square is freed, the page first says who can claim it, or that it will be missed" {
  set_time_limit(2m)
  play(() => {
    Parkers { mom, mia, .. } = the_parkers()
    limit(mom, "Cat", ["Mia", "Leo"], [:monday, :wednesday])
    get_ready(mia, "Cat")
    button = each("Give it back", "Free it", "Reopen this square")
    if button == "Reopen this square" { _ = mom.send(Server.squares.approve(seen(mom, "Cat"))) }
    accept = if button == "Reopen this square" { "Yes, reopen it" } else { "Yes, free it" }

    // The question is opened at 23:59 on its last day, and answered after midnight.
    wait(2 * 24h + 14h + 59m)
    tab = (if button == "Give it back" { mia } else { mom }).open_tab("/")
    tab.click(css(".tile[aria-label^=Cat]"))
    tab.click(css("dialog button", text: button))
    expect tab.has_text(css("dialog"), "Mia or Leo can then claim it on Monday or Wednesday.")
    wait(70s)
    press(tab, accept)
    expect tab.has_text(css("dialog"), "it will be missed")
      and seen(mom, "Cat").value.stage is not :open
    tab.click(accept)
    expect tab.is_visible("Cat: Missed")
  })
}
