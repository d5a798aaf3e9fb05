// Playing squares that are for some children, or some days.
import calls { Edit }
import tasks
import test_tabs { BrowserTab, css }
import server/scenarios { TestClient, becomes_true, wait }
import ./children { child_of, listed_child, remove_child, signed_in_child }
import ./family { Profile }
import ./main { play }
import ./parkers { Parkers, board_of, finish, get_ready, limit, limits_for, seen, the_parkers }
import ./plans { monday, next_monday, plan_week, saved_plan, small_plan }
import ./squares

with scenarios, test_tabs

// Claims a square, and returns "" or else why that was refused.
fn try_claim(child: TestClient, chore: Str) -> Text {
  child.send(Server.squares.claim(seen(child, chore))) catch calls.CallError(e) { return e.message }
  ""
}

test "a child claims only a square that's for them, and is told who it's for" {
  play(() => {
    Parkers { mom, mia, leo, ava } = the_parkers()
    limit(mom, "Dishes", ["Leo", "Mia"])
    limit(mom, "Toys", ["Ava"])
    expect try_claim(ava, "Dishes") == "That square is for Mia and Leo."
    expect try_claim(mia, "Toys") == "That square is for Ava."
    expect try_claim(leo, "Dishes") == ""

    sam = child_of(mom, "Sam")
    expect try_claim(sam, "Toys") == "That square is for Ava."
    expect try_claim(sam, "Beds") == ""
  })
}

// It's then 23:59 on Wednesday there, and already Thursday in UTC.
fn late_in_new_york() -> Parkers {
  parkers = the_parkers(time_zone: "America/New_York")
  limit(parkers.mom, "Trash", [], [:thursday])
  wait(2 * 24h + 19h + 59m)
  parkers
}

test "a square opens at the family's midnight, and can be finished after its day" {
  play(() => {
    Parkers { mom, leo, .. } = late_in_new_york()
    expect try_claim(leo, "Trash") == "That square can only be claimed on Thursday."
    tab = leo.open_tab("/")
    tab.click(css(".tile[aria-label^=Trash]"))
    expect tab.has_text(css("dialog"), "That square can only be claimed on Thursday.")
    wait(50s)
    expect not tab.is_visible("I'll do it!")
    wait(15s)
    tab.click("I'll do it!")
    tab.close()

    wait(24h)
    leo.send(Server.squares.mark_ready(seen(leo, "Trash")))
    mom.send(Server.squares.send_back(seen(mom, "Trash"), "Once more"))
    leo.send(Server.squares.mark_ready(seen(leo, "Trash")))
    _ = mom.send(Server.squares.approve(seen(mom, "Trash")))
    expect seen(mom, "Trash").value.stage is :approved
  })
}

test "a chosen child stays chosen through removal, a return and a new name" {
  play(() => {
    Parkers { mom, mia, leo, ava } = the_parkers()
    limit(mom, "Toys", ["Ava"])
    ava.send(Server.squares.claim(seen(ava, "Toys")))
    listed = listed_child(mom, "Ava")
    remove_child(mom, "Ava")
    expect seen(mom, "Toys").value.stage is :open
    for child in [mia, leo] {
      expect try_claim(child, "Toys") == "That square is for Ava, who was removed."
    }

    toys = saved_plan(mom).chores[6]
    planner = mom.open_tab("/plan/{monday}")
    planner.type("Row 1, column 2", "Mop")
    planner.click("Save the board")
    expect saved_plan(mom).chores[1].text == "Mop" and saved_plan(mom).chores[6] == toys

    mom.send(Server.children.bring_back(listed.id, "eve", "a-password"))
    renaming = Edit.of(listed.profile, Profile { ..listed.profile, name: "Eve" })
    _ = mom.send(Server.children.change(listed.id, renaming))
    expect try_claim(mia, "Toys") == "That square is for Eve."
    expect try_claim(signed_in_child("eve", "a-password"), "Toys") == ""
  })
}

test "if a claim races a limit that rules the child out, just one of them is saved" {
  play(() => {
    Parkers { mom, mia, .. } = the_parkers()
    var plan = small_plan()
    plan.chores[2].limits = limits_for(mom, ["Leo"])
    both = [
      mia.new_call(Server.squares.claim(seen(mia, "Cat"))),
      mom.new_call(Server.plans.save(monday, Edit.of(some(small_plan()), some(plan)))),
    ]

    first = each(0, 1)
    simulate(only: [], () => {
      statuses = tasks.map_index(2, i => both[(first + i) % 2].send().status())
      expect statuses.count(status => status == 200) == 1 and statuses.all(status => status < 500)
      expect (seen(mom, "Cat").value.stage is :open) == (saved_plan(mom) == plan)
    })
  })
}
