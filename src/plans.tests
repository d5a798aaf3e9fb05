import test_tabs { css }
import server/scenarios { wait }
import ./helpers/parkers { Parkers, get_ready, the_parkers }
import ./helpers/pauses { let_screens_catch_up }
import ./helpers/people { child_of, founder }
import ./helpers/planner { planner_of }
import ./helpers/sample_plans {
  chores_of, monday, next_monday, numbered_plan, plan_week, saved_plan, small_plan,
}
import ./main { play }

with scenarios

test "a plan is saved, and is offered as a start for the next week" {
  play(() => {
    mom = founder("mom")
    plan_week(mom)
    outlook = Outlook { players: [], first_day: :monday, work: List.filled(9, :free) }
    expect mom.send(Server.plans.planning(monday))
      == Planning { plan: small_plan(), previous: none, outlook }
    expect mom.send(Server.plans.planning(next_monday))
      == Planning { plan: none, previous: small_plan(), outlook: Outlook { ..outlook, work: [] } }
  })
}

test "only this week and next can be planned, by their Mondays" {
  play(() => {
    mom = founder("mom")
    for day in ["2027-02-22", "2027-03-02", "2027-03-15", "9999-12-27"] {
      week = Date.parse(day) else never
      expect mom.send(Server.plans.save(week, Edit.of(none, some(small_plan())))) fails e
        and e.message == "You can only plan this week's board and next week's."
    }
  })
}

test "a week ends at midnight where the family lives" {
  play(() => {
    (east, west) = (founder("east", "Pacific/Auckland"), founder("west", "America/Los_Angeles"))
    wait(6 * 24h + 3h)  // It's Sunday noon in UTC, and 1 a.m. on Monday in Auckland.
    expect plan_week(east) fails e and e.kind is :forbidden
    plan_week(west)
  })
}

test "a child can't plan, and a parent can't overwrite a plan that they haven't seen" {
  play(() => {
    mom = founder("mom")
    first_plan =
      Edit.of(none, some(Plan { ..small_plan(), treats: List.filled(8, Treat("Candy")) }))
    expect child_of(mom, "Mia").send(Server.plans.save(monday, first_plan)) fails e
      and e.message == "Only a parent can do that."
    plan_week(mom)
    expect mom.send(Server.plans.save(monday, first_plan)) fails e and e.code == "changed_elsewhere"
  })
}

// ## Through the page

test "a parent types some chores, and fills the rest with ideas" with test_tabs {
  play(() => {
    mom = founder("mom")
    tab = planner_of(mom)
    tab.type("Row 2, column 3", "Polish the tuba")
    tab.type("Treat for Up diagonal", "piz")
    tab.click("🍕 Pizza night")
    tab.click("5 × 5")
    tab.click("Save the board")
    expect mom.send(Server.plans.planning(monday)).plan is none

    tab.click("Fill the blanks with ideas")
    tab.click("Save the board")
    plan = saved_plan(mom)
    expect plan.chores[7].text == "Polish the tuba" and plan.treats[11] == "Pizza night"
    expect Set.of(chores_of(plan)).size == 25 and Set.of(plan.treats).size == 12
  })
}

test "a parent copies the last board and shuffles it" with test_tabs {
  play(() => {
    mom = founder("mom")
    plan_week(mom)
    tab = planner_of(mom, next_monday)
    tab.click("Copy the last board")
    tab.click("Shuffle")
    tab.click("Save the board")
    (next, first) = (saved_plan(mom, next_monday), small_plan())
    expect next.chores != first.chores and chores_of(next).sorted() == chores_of(first).sorted()
    expect next.treats == first.treats and saved_plan(mom) == first
  })
}

test "a chore that's too long is explained, and stays to be mended" with test_tabs {
  play(() => {
    mom = founder("mom")
    plan_week(mom)
    tab = planner_of(mom)
    tab.type("Row 1, column 1", "x".repeat(41))
    tab.click("Save the board")
    expect tab.is_visible("Fill this in, with up to 40 characters.")
    expect tab.value("Row 1, column 1").size == 41 and saved_plan(mom) == small_plan()
  })
}

test "a blank chore is explained in the same words" with test_tabs {
  play(() => {
    tab = planner_of(the_parkers().mom)
    tab.type("Row 1, column 1", "")
    tab.click("Save the board")
    expect tab.texts(css(".field-error")) == ["Fill this in, with up to 40 characters."]
  })
}

test "if a child claims a square while a parent is editing, the rest can still be saved"
    with test_tabs {
  play(() => {
    Parkers { mom, mia, .. } = the_parkers()
    tab = planner_of(mom)
    tab.type("Treat for Row 1", "Circus")
    tab.click(each("Shuffle", "4 × 4"))
    get_ready(mia, "Cat")
    let_screens_catch_up()
    expect tab.is_disabled("Row 1, column 3") and tab.value("Row 1, column 3") == "Cat"

    tab.click("Save the board")
    plan = saved_plan(mom)
    expect plan.treats[0] == "Circus"
      and chores_of(plan).sorted() == chores_of(small_plan()).sorted()
  })
}

test "a chore that's typed where a smaller board has no room is still shown" with test_tabs {
  play(() => {
    tab = planner_of(founder("Mom"))
    tab.click("4 × 4")
    tab.type("Row 4, column 4", "Polish the tuba")
    tab.type("Treat for Row 4", "Circus")
    tab.click("Fill the blanks with ideas")
    tab.click("3 × 3")
    expect tab.texts(css(".displaced")) == ["No longer on the board: “Polish the tuba”, “Circus”"]
    tab.type("Row 1, column 1", "Polish the tuba")
    expect tab.texts(css(".displaced")) == ["No longer on the board: “Circus”"]
  })
}

test "what a parent has typed stays on the screen, whatever else edits the plan" with test_tabs {
  set_time_limit(5m)
  play(() => {
    Parkers { mom, mia, .. } = the_parkers()
    wait(7 * 24h)
    plan_week(mom, next_monday, numbered_plan(4))
    tab = planner_of(mom, next_monday)
    tab.type(each("Row 1, column 4", "Treat for Row 4"), "Tuba time")
    match each("claimed", "shrunk", "3 × 3", "5 × 5", "Copy the last board", "Shuffle") {
      "claimed" => get_ready(mia, "Job 3", next_monday)
      "shrunk" => plan_week(mom, next_monday)
      button => tab.click(button)
    }

    let_screens_catch_up()
    expect tab.screen().lines().count(line => line.contains("Tuba time")) == 1
  })
}
