// Leaving the planner before it's saved. A tab answers no, until its dialogs are allowed.
import test_tabs { BrowserTab, css }
import time { Date }
import server/scenarios { TestClient }
import ../share/chore_limits { Limits }
import ./helpers/parkers { Foursome, seen, the_foursome, the_parkers }
import ./helpers/pauses { let_screens_catch_up }
import ./helpers/planner {
  Change, choose, make_change, moms_plan, places_in, planner_of, saved_places,
}
import ./helpers/sample_plans {
  monday, next_monday, numbered_plan, plan_week, saved_plan, with_chore,
}
import ./main { play }
import ./plans
import ./squares

with scenarios, test_tabs

const question = "Leave without saving the board?"

// Comes from the week's board, so that there's somewhere to go Back to.
fn planner_from_board(parent: TestClient, week: Date = monday) -> BrowserTab {
  tab = parent.open_tab("/week/{week}")
  tab.click(if week == monday { "Edit the board" } else { "Plan the board" })
  tab
}

test "a link asks before a new limit is lost, and Save doesn't" {
  play(() => {
    mom = the_foursome().mom
    tab = planner_from_board(mom)
    choose(tab, "Row 1, column 2", ["Saturday"])
    tab.click("Family")
    expect tab.browser_messages() == [question] and tab.address() == "/plan/{monday}"
    expect tab.texts(css(".limit")) == ["Sat"]

    tab.click("Save the board")
    expect tab.browser_messages() == [question] and tab.address() == "/week/{monday}"
    expect saved_plan(mom).chores[1].limits == Limits { days: [:saturday] }
  })
}

test "Back and a reload ask before a new board is lost, and Cancel doesn't" {
  play(() => {
    mom = the_foursome().mom
    tab = planner_from_board(mom, next_monday)
    tab.click("4 × 4")
    tab.type("Row 4, column 4", "Paint")
    tab.back()
    expect tab.browser_messages() == [question] and tab.address() == "/plan/{next_monday}"
    expect tab.count(css(".chore")) == 16 and tab.value("Row 4, column 4") == "Paint"

    // A test's tab can't say no to the browser's own question.
    if each(false, true) {
      tab.reload()
      expect tab.browser_messages() == [question, "Leave site?"]
    } else {
      tab.click("Cancel")
      expect tab.browser_messages() == [question] and tab.address() == "/week/{next_monday}"
    }

    expect mom.send(Server.plans.planning(next_monday)).plan is none
  })
}

test "a planner that its parent hasn't changed doesn't ask" {
  play(() => {
    Foursome { mom, dad, mia, .. } = the_foursome()
    tab = planner_from_board(mom)
    mia.send(Server.squares.claim(seen(mia, "Cat")))
    plan_week(dad, plan: with_chore(8, "Mop"))
    let_screens_catch_up()
    expect tab.value("Row 3, column 3") == "Mop"
    for link in ["Family", "Board", "Later week", "Plan the board", "Family"] { tab.click(link) }
    expect tab.browser_messages() == [] and tab.address() == "/family"
  })
}

test "signing out asks too, and a change that's taken back doesn't count" {
  play(() => {
    tab = planner_of(the_parkers().mom)
    tab.type("Row 3, column 3", "Mop")
    tab.click("Menu for Mom")
    tab.click("Sign out")
    expect tab.browser_messages() == [question] and tab.value("Row 3, column 3") == "Mop"

    tab.type("Row 3, column 3", "Sweep")
    tab.click("Family")
    expect tab.browser_messages() == [question] and tab.address() == "/family"
    expect tab.texts(css(".children b")) == ["Mia", "Leo", "Ava"]
  })
}

type WayOut = link | back | reload

test "whatever anyone does, leaving asks just when there's work to lose, and staying keeps it" (
  dads: (Change?, Change?),
  moms: Change?,
  is_claimed: Bool,
  way_out: WayOut,
) {
  set_time_limit(5m)
  play(() => {
    Foursome { mom, dad, mia, .. } = the_foursome()
    plan_week(mom, plan: numbered_plan(4))
    tab = planner_from_board(dad)
    for change in [dads.0, dads.1].filter_map(change => change) { make_change(tab, change) }
    plan = moms_plan([moms].filter_map(change => change))
    plan_week(mom, plan: plan)
    if is_claimed {
      mia.send(Server.squares.claim(seen(mia, plan.chores[1].text)))
    }

    let_screens_catch_up()

    shown = places_in(tab)
    has_work = shown != saved_places(mom)
    match way_out {
      :link => tab.click("Treats")
      :back => tab.back()
      :reload => tab.reload()
    }

    expect tab.browser_messages().size == if has_work { 1 } else { 0 }
    if has_work and way_out is not :reload { expect places_in(tab) == shown }
  })
}
