// A parent says who a chore is for, and on which days.
import calls { Edit }
import test_tabs { css }
import server/scenarios { kill, start }
import ../share/chore_limits { Limits }
import ./helpers/parkers { Parkers, finish, get_ready, limit, limits_for, the_parkers }
import ./helpers/pauses { let_screens_catch_up }
import ./helpers/people { child_of, founder, id_of, listed_child, remove_child }
import ./helpers/planner { choose, planner_of }
import ./helpers/sample_plans {
  limited_chores, monday, next_monday, plan_week, saved_plan, small_plan,
}
import ./main { play }
import ./plans { PlannedChore }

with scenarios, test_tabs

test "a square can't be for a parent or for another family's child, and a child can't limit one" {
  play(() => {
    Parkers { mom, mia, .. } = the_parkers()
    neighbor = founder("neighbor")
    _ = child_of(neighbor, "Sam")
    var plan = small_plan()
    for stranger in [id_of(mom), listed_child(neighbor, "Sam").id, ""] {
      plan.chores[4].limits.children = [listed_child(mom, "Mia").id, stranger]
      expect plan_week(mom, plan: plan) fails e
        and e.message == "“Socks” can only be for children in your family."
    }

    plan.chores[4].limits = limits_for(mom, ["Mia"])
    expect mia.send(Server.plans.save(monday, Edit.of(some(small_plan()), some(plan)))) fails e
      and e.message == "Only a parent can do that."
    expect saved_plan(mom) == small_plan()
  })
}

// The types can't hold these, so the request is edited as text.
test "a plan with a square for no child or no day, or for one twice, is refused" {
  play(() => {
    mom = the_parkers().mom
    var plan = small_plan()
    plan.chores[4].limits = limits_for(mom, ["Mia"], [:friday])
    saving = Server.plans.save(monday, Edit.of(some(small_plan()), some(plan)))
    for (choice, reason) in [
      (Text("\"{listed_child(mom, "Mia").id}\""), "Choose one or more children, once each."),
      (Text(`"friday"`), "Choose one or more days, once each."),
    ] {
      for choices in [Text(""), "{choice},{choice}"] {
        reply = mom.post(saving.path, saving.body.replace(choice, choices))
        expect reply.status() == 400 and reply.contains(reason)
      }
    }

    expect saved_plan(mom) == small_plan()
    expect mom.post(saving.path, saving.body).status() == 200 and saved_plan(mom) == plan
  })
}

test "the limits of a square that's held or approved can't change" {
  play(() => {
    Parkers { mom, mia, .. } = the_parkers()
    limit(mom, "Cat", ["Mia"], [:monday])
    before = saved_plan(mom)
    if each(true, false) { get_ready(mia, "Cat") } else { finish(mom, mia, ["Cat"]) }
    reason = "“Cat” has been claimed, so its limits can't change."
    expect limit(mom, "Cat", ["Leo"], [:monday]) fails e and e.message == reason
    expect limit(mom, "Cat", ["Mia"]) fails e and e.message == reason
    expect saved_plan(mom) == before

    limit(mom, "Beds", ["Leo"])
    expect limited_chores(saved_plan(mom)).map(chore => chore.text) == ["Beds", "Cat"]
  })
}

test "limits go with their chore through a copy, a shuffle, a new size and a restart" {
  play(() => {
    mom = the_parkers().mom
    limit(mom, "Trash", ["Leo"], [:thursday])
    tab = planner_of(mom, next_monday)
    tab.click("Copy the last board")
    while tab.value("Row 2, column 1") == "Trash" { tab.click("Shuffle") }
    for button in ["4 × 4", "Fill the blanks with ideas", "Save the board"] { tab.click(button) }

    kill()
    start([])
    next = saved_plan(mom, next_monday)
    expect next.side == 4 and next.chores[4].text != "Trash"
    expect limited_chores(next)
      == [PlannedChore { text: "Trash", limits: limits_for(mom, ["Leo"], [:thursday]) }]
  })
}

test "retyping a chore keeps its limits, even by way of a blank" {
  play(() => {
    mom = the_parkers().mom
    limit(mom, "Trash", ["Leo"], [:thursday])
    tab = planner_of(mom)
    tab.type("Row 2, column 1", each("", "Bins"))
    tab.click("Fill the blanks with ideas")
    tab.click("Save the board")
    chore = saved_plan(mom).chores[3]
    expect chore.text != "Trash" and chore.limits == limits_for(mom, ["Leo"], [:thursday])
  })
}

test "a claim during a shuffle loses none of the chores that differ only in their limits" {
  play(() => {
    Parkers { mom, mia, .. } = the_parkers()
    var plan = small_plan()
    for at, day in chore_limits.Day.all {
      plan.chores[at] = PlannedChore { text: "Dishes", limits: Limits { days: [day] } }
    }

    plan_week(mom, plan: plan)
    tab = planner_of(mom)
    for _ in 0..each(1, 2, 3) { tab.click("Shuffle") }
    get_ready(mia, "Dishes")
    let_screens_catch_up()
    tab.click("Save the board")
    shuffled = saved_plan(mom).chores
    expect shuffled != plan.chores and plan.chores.all(chore => shuffled.has(chore))
  })
}

test "a parent chooses a square's children and days, and takes the limits off again" {
  play(() => {
    mom = the_parkers().mom
    tab = planner_of(mom)
    choose(tab, "Row 1, column 1", ["Leo", "Ava", "Mia", "Ava"])
    choose(tab, "Row 2, column 1", ["Saturday", "Thursday", "Ava"])
    expect tab.texts(css(".limit")) == ["🦊🐸 Mia, Leo", "🐳 Ava", "Thu Sat"]
    expect saved_plan(mom) == small_plan()
    tab.click("Save the board")
    expect limited_chores(saved_plan(mom)) == [
      PlannedChore { text: "Dishes", limits: limits_for(mom, ["Mia", "Leo"]) },
      PlannedChore { text: "Trash", limits: limits_for(mom, ["Ava"], [:thursday, :saturday]) },
    ]

    tab.click("Edit the board")
    choose(tab, "Row 1, column 1", ["Anyone"])
    choose(tab, "Row 2, column 1", each(["Ava", "Any day"], ["Thursday", "Saturday", "Anyone"]))
    tab.click("Save the board")
    expect saved_plan(mom) == small_plan()
  })
}

test "a removed child stays chosen while a square's other limits change, and isn't offered elsewhere" {
  play(() => {
    mom = the_parkers().mom
    limit(mom, "Toys", ["Ava"])
    wanted = limits_for(mom, ["Leo", "Ava"], [:friday])
    remove_child(mom, "Ava")
    tab = planner_of(mom)
    expect tab.texts(css(".limit")) == ["Its child was removed"]
    tab.click("Who and when: Row 1, column 1")
    expect tab.is_visible("Leo") and not tab.has_text(css("dialog"), "Ava")
    tab.click("Done")
    choose(tab, "Row 3, column 1", ["Friday", "Ava (removed)", "Ava (removed)", "Leo"])
    tab.click("Save the board")
    expect saved_plan(mom).chores[6].limits == wanted
  })
}

test "a claim closes its square's dialog, and puts its limits back" {
  play(() => {
    Parkers { mom, mia, .. } = the_parkers()
    tab = planner_of(mom)
    choose(tab, "Row 1, column 2", ["Ava"])
    tab.click("Who and when: Row 1, column 1")
    tab.click("Ava")
    get_ready(mia, "Dishes")
    let_screens_catch_up()
    expect tab.count(css("dialog")) == 0 and tab.is_disabled("Who and when: Row 1, column 1")
    tab.click("Save the board")
    expect limited_chores(saved_plan(mom)).map(chore => chore.text) == ["Beds"]
  })
}

test "in the planner, a square's days are level with the names beside them" {
  set_time_limit(2m)
  play(() => {
    mom = the_parkers().mom
    limit(mom, "Dishes", ["Mia", "Leo"], [:monday, :wednesday])
    tab = planner_of(mom)
    tab.resize(1200, 800)
    names = tab.bounding_box(css(".limit .wide-only"))
    days = tab.bounding_box(css(".limit", text: "Mon Wed"))
    expect days.x >= names.x + names.width
    expect ((days.y + days.height / 2.0) - (names.y + names.height / 2.0)).abs() <= 0.5
  })
}
