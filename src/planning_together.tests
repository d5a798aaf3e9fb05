// Two parents have the planner open at once. Mom saves first.
import test_tabs { BrowserTab, css }
import server/scenarios { wait }
import ../share/grid
import ./board { Treat }
import ./helpers/parkers {
  Foursome, Parkers, finish, get_ready, limit, limits_for, the_foursome, the_parkers,
}
import ./helpers/pauses { let_screens_catch_up, press }
import ./helpers/people { child_of, founder, partner_of }
import ./helpers/planner {
  Change, choose, make_change, moms_plan, places_in, planner_of, saved_places,
}
import ./helpers/sample_plans {
  chores_of, limited_chores, monday, next_monday, numbered_plan, plan_week, saved_plan, small_plan,
  with_chore,
}
import ./main { play }
import ./plans { Plan, PlannedChore }

with scenarios, test_tabs

// A page that's offline or hidden for this long has stopped listening for changes.
const long_absence = 1m

fn has_every_field(tab: BrowserTab) -> Bool {
  grid.sides.any(side => {
    tab.count(css(".side-{side} textarea")) == side * side
      and tab.count(css(".treat textarea")) == 2 * side + 2
  })
}

fn changed(before: Map<Text, Text>, after: Map<Text, Text>) -> List<Text> {
  after.keys().filter(place => before.get(place) != after.get(place))
}

// A button in the last question about a clash. If both lists clash, each question has the same two.
fn last_answer(label: Str) -> Text { css(".clash:last-child button", text: label) }

test "changes to different squares and treats are all kept, with no choice to make" {
  play(() => {
    Foursome { mom, dad, .. } = the_foursome()
    (hers, his) = (planner_of(mom), planner_of(dad))
    his.type("Row 3, column 3", "Mop")
    his.type("Treat for Up diagonal", "Farm")
    if each(false, true) { his.set_network(:offline) }
    choose(hers, "Row 1, column 1", ["Mia", "Friday"])
    hers.type("Treat for Row 1", "Circus")
    hers.click("Save the board")
    wait(long_absence)

    his.set_network(:ok)
    press(his, "Save the board")
    expect not his.is_visible("Keep mine")
    expect his.texts(css(".their-changes li"))
      == ["Row 1, column 1: “Dishes”. For Mia, on Friday", "Treat for Row 1: “Circus”"]
    press(his, "Save the board")

    var both = small_plan()
    both.chores[0].limits = limits_for(mom, ["Mia"], [:friday])
    (both.chores[8].text, both.treats[0], both.treats[7]) = ("Mop", "Circus", "Farm")
    expect saved_plan(mom) == both and his.address() == "/week/{monday}"
  })
}

test "a parent who changed the same square is shown the other's, and chooses one of them whole" {
  play(() => {
    Foursome { mom, dad, .. } = the_foursome()
    (hers, his) = (planner_of(mom), planner_of(dad))
    his.type("Row 3, column 3", "Mop")
    if each(false, true) { his.set_network(:offline) }
    hers.type("Row 3, column 3", "Dust")
    choose(hers, "Row 3, column 3", ["Leo", "Saturday"])
    hers.click("Save the board")
    wait(long_absence)

    his.set_network(:ok)
    dust = PlannedChore { text: "Dust", limits: limits_for(mom, ["Leo"], [:saturday]) }
    for _ in 0..2 {
      press(his, "Save the board")
      expect his.texts(css(".clash li")) == ["Row 3, column 3: “Dust”. For Leo, on Saturday"]
      expect saved_plan(mom).chores[8] == dust
    }

    answer = each("Use theirs", "Keep mine")
    press(his, answer)
    press(his, "Save the board")
    var chosen = small_plan()
    chosen.chores[8] = if answer == "Use theirs" { dust } else { PlannedChore { text: "Mop" } }
    expect saved_plan(mom) == chosen and his.address() == "/week/{monday}"
  })
}

test "the same change by both parents is listed, with no choice to make" {
  play(() => {
    mom = the_parkers().mom
    (hers, his) = (planner_of(mom), planner_of(partner_of(mom, "Dad")))
    for tab in [hers, his] { tab.type("Row 3, column 3", "Mop") }
    his.type("Treat for Row 1", "Circus")
    hers.click("Save the board")
    let_screens_catch_up()

    press(his, "Save the board")
    expect his.texts(css(".their-changes li")) == ["Row 3, column 3: “Mop”. For anyone, on any day"]
    expect his.count(css(".clash")) == 0 and saved_plan(mom) == with_chore(8, "Mop")
    press(his, "Save the board")

    var both = with_chore(8, "Mop")
    both.treats[0] = "Circus"
    expect saved_plan(mom) == both
  })
}

test "only the list that clashes is asked about, and the answer is for all of it" {
  play(() => {
    mom = the_parkers().mom
    (hers, his) = (planner_of(mom), planner_of(partner_of(mom, "Dad")))
    hers.type("Row 3, column 3", "Dust")
    hers.type("Row 2, column 2", "Shoes")
    hers.type("Treat for Row 1", "Circus")
    his.type("Row 3, column 3", "Mop")
    his.type("Row 1, column 2", "Hoover")
    hers.click("Save the board")
    let_screens_catch_up()

    press(his, "Save the board")
    expect his.texts(css(".their-changes li")) == ["Treat for Row 1: “Circus”"]
    expect his.count(css(".clash")) == 1
      and his.texts(css(".clash[aria-label=Chores] li")) == [
        "Row 2, column 2: “Shoes”. For anyone, on any day",
        "Row 3, column 3: “Dust”. For anyone, on any day",
      ]

    press(his, "Use theirs")
    press(his, "Save the board")
    var moms = with_chore(8, "Dust")
    (moms.chores[4].text, moms.treats[0]) = ("Shoes", "Circus")
    expect saved_plan(mom) == moms and his.address() == "/week/{monday}"
  })
}

test "a planner that was out of touch needs two presses, even if the other's plan is slow to come" {
  play(() => {
    Foursome { mom, dad, .. } = the_foursome()
    tab = planner_of(dad)
    tab.type("Row 3, column 3", "#1")
    tab.set_network(:offline)
    plan_week(mom, plan: with_chore(0, "Dust"))
    wait(long_absence)
    tab.set_network(each(:late_reply(3s), :lost_reply(1)), only: "plans/planning")
    tab.click("Save the board")
    wait(10s)  // The newer plan comes late, or is asked for again.
    expect tab.texts(css(".alert li")) == ["Row 1, column 1: “Dust”. For anyone, on any day"]
    press(tab, "Save the board")
    expect saved_plan(mom).chores[0].text == "Dust" and saved_plan(mom).chores[8].text == "#1"
  })
}

test "the other's change comes in without moving the cursor, or being listed as displaced" {
  set_time_limit(2m)
  play(() => {
    Foursome { mom, dad, .. } = the_foursome()
    tab = planner_of(dad)
    tab.type("Row 3, column 3", "Mp")
    tab.press("left")
    plan_week(mom, plan: with_chore(0, "Dust"))
    let_screens_catch_up()
    tab.press("o")
    expect tab.value("Row 3, column 3") == "Mop" and tab.value("Row 1, column 1") == "Dust"
    expect tab.count(css(".displaced")) == 0
  })
}

test "a change that's saved during the question, or after it, is shown before it's undone" {
  play(() => {
    Foursome { mom, dad, .. } = the_foursome()
    tab = planner_of(dad)
    tab.type("Row 3, column 3", "#1")
    plan_week(mom, plan: with_chore(8, "Dust"))
    let_screens_catch_up()
    press(tab, "Save the board")

    is_during = each(true, false)
    if not is_during { press(tab, "Keep mine") }
    plan_week(mom, plan: with_chore(8, "Polish"))
    if is_during { press(tab, "Keep mine") }
    let_screens_catch_up()
    press(tab, "Save the board")
    expect saved_plan(mom) == with_chore(8, "Polish")
    expect tab.texts(css(".alert li")) == ["Row 3, column 3: “Polish”. For anyone, on any day"]
  })
}

test "if both parents plan a week's first board, the second is shown the first one's" {
  play(() => {
    Foursome { mom, dad, .. } = the_foursome()
    tab = planner_of(dad, next_monday)
    tab.click("Fill the blanks with ideas")
    plan_week(mom, next_monday)
    let_screens_catch_up()
    press(tab, "Save the board")
    expect tab.count(css(".clash li")) == 17
    for part in ["Chores", "Treats"] {
      press(tab, css("[aria-label={part}] button", text: "Use theirs"))
    }

    press(tab, "Save the board")
    expect saved_plan(mom, next_monday) == small_plan() and tab.address() == "/week/{next_monday}"
  })
}

test "words that were left unsaved don't come back over the other's change" {
  play(() => {
    Foursome { mom, dad, .. } = the_foursome()
    tab = planner_of(dad)
    tab.type("Row 3, column 3", "#1")
    tab.set_allowed(:dialogs, true)
    way_out = each("Cancel", "Family", "reload")
    if way_out == "reload" { tab.set_network(:offline) } else { press(tab, way_out) }
    plan_week(mom, plan: with_chore(8, "Dust"))
    tab.set_network(:ok)
    if way_out == "reload" { tab.reload() } else { tab.back() }
    wait(5s)  // This is ample for the page to put back any typing that it kept.
    expect tab.value("Row 3, column 3") == "Dust"
  })
}

test "a parent's own save isn't taken for the other's, if its reply is lost or late" {
  play(() => {
    Foursome { mom, dad, .. } = the_foursome()
    tab = planner_of(dad)
    tab.type("Row 3, column 3", "#1")
    tab.set_network(each(:lost_reply(2), :late_reply(5s), :repeat(5s)))
    tab.click("Save the board")
    wait(30s)  // The page goes on trying for this long.
    expect saved_plan(mom) == with_chore(8, "#1") and tab.address() == "/week/{monday}"
  })
}

// ## A new size, a shuffle or a claim meanwhile

test "the planner keeps up if the board is resized and then begun meanwhile" {
  play(() => {
    mom = founder("Mom")
    plan_week(mom)
    his = planner_of(partner_of(mom, "Dad"))
    his.type("Row 1, column 1", "Mop")
    larger = Plan {
      side: 4,
      chores: List.filled(16, PlannedChore { text: "Cat" }),
      treats: List.filled(10, Treat("Zoo")),
    }

    plan_week(mom, plan: larger)
    let_screens_catch_up()
    get_ready(child_of(mom, "Mia"), "Cat")
    let_screens_catch_up()
    expect his.browser_messages().is_empty() and his.count(css(".chores textarea")) == 16
    expect his.value("Row 1, column 1") == "Cat"
  })
}

test "a blank planner keeps its size when the last board is resized, until that's copied" {
  play(() => {
    mom = the_parkers().mom
    tab = planner_of(mom, next_monday)
    plan_week(partner_of(mom, "Dad"), plan: numbered_plan(4))
    let_screens_catch_up()
    expect tab.count(css(".chore")) == 9
    tab.click("Copy the last board")
    expect tab.count(css(".chore")) == 16 and places_in(tab) == saved_places(mom)
  })
}

test "if one parent enlarges the board, the other's chores stay put and can be saved" {
  play(() => {
    mom = founder("Mom")
    plan_week(mom)
    his = planner_of(partner_of(mom, "Dad"))
    his.type("Row 2, column 1", "Mop")
    plan_week(mom, plan: numbered_plan(4))
    let_screens_catch_up()
    expect his.count(css(".chores textarea")) == 16 and his.value("Row 2, column 1") == "Mop"

    his.click("Save the board")
    press(his, "Keep mine")
    his.click("Save the board")
    expect chores_of(saved_plan(mom))[..5] == ["Dishes", "Beds", "Cat", "Job 3", "Mop"]
    expect saved_plan(mom).treats == numbered_plan(4).treats
  })
}

test "whatever is saved meanwhile, the planner has a field for everything, and can be saved" {
  set_time_limit(5m)
  play(() => {
    mom = founder("Mom")
    plan_week(mom, plan: numbered_plan(4))
    tab = planner_of(mom)
    match each("chore", "treat", "size") {
      "chore" => tab.type("Row 2, column 1", "Mop")
      "treat" => tab.type("Treat for Column 1", "Circus")
      else => tab.click("3 × 3")
    }

    var theirs = numbered_plan(each(3, 4, 5))
    (theirs.chores[0].text, theirs.treats[0]) = ("Cat", "Zoo")
    plan_week(mom, plan: theirs)
    if each(false, true) { get_ready(child_of(mom, "Mia"), "Cat") }
    let_screens_catch_up()
    expect has_every_field(tab)

    // The first press may only show what has changed, and ask whose words to keep.
    press(tab, "Save the board")
    answer = last_answer(each("Keep mine", "Use theirs"))
    while tab.is_visible("Keep mine") {
      press(tab, answer)
      expect has_every_field(tab)
    }

    if tab.is_visible("Save the board") { tab.click("Save the board") }
    expect tab.address() == "/week/{monday}" and tab.browser_messages().is_empty()
  })
}

test "a planner that was left in a hidden tab shows the board as it now is" {
  play(() => {
    Parkers { mom, mia, .. } = the_parkers()
    tab = planner_of(mom)
    tab.hide()
    wait(long_absence)
    plan_week(mom, plan: numbered_plan(each(3, 4)))
    get_ready(mia, "Job 0")
    tab.show()
    let_screens_catch_up()
    expect tab.value("Row 1, column 1") == "Job 0" and tab.value("Row 1, column 2") == "Job 1"
  })
}

test "a parent who has changed nothing is asked nothing, and their save changes nothing" {
  play(() => {
    Parkers { mom, mia, leo, .. } = the_parkers()
    tab = planner_of(mom)
    is_hidden = each(false, true)
    if is_hidden { tab.hide() }
    wait(long_absence)

    theirs = numbered_plan(each(3, 4))
    plan_week(mom, plan: theirs)
    for at in 0..each(0, 1, 4) {
      finish(mom, if at == 0 { mia } else { leo }, [theirs.chores[at].text])
    }

    if is_hidden { tab.show() }
    let_screens_catch_up()

    tab.click("Save the board")
    expect tab.address() == "/week/{monday}" and saved_plan(mom) == theirs
  })
}

test "one parent's shuffle can't give the other's new limit to a different chore" {
  play(() => {
    mom = the_parkers().mom
    his = planner_of(partner_of(mom, "Dad"))
    his.click("Shuffle")
    limit(mom, "Trash", ["Leo"])
    let_screens_catch_up()
    his.click("Save the board")
    keeps_his = each(true, false)
    press(his, if keeps_his { "Keep mine" } else { "Use theirs" })
    his.click("Save the board")
    expect limited_chores(saved_plan(mom)).map(chore => Text(chore.text))
      == if keeps_his { [] } else { ["Trash"] }
  })
}

// ## Any two sets of changes

test "a save only undoes the changes that it was shown, and only asks if the two sets meet" (
  moms: (Change, Change?),
  dads: (Change, Change?),
  is_offline: Bool,
  keeps_his: Bool,
) {
  set_time_limit(5m)
  play(() => {
    Foursome { mom, dad, .. } = the_foursome()
    plan_week(mom, plan: numbered_plan(4))
    tab = planner_of(dad)
    at_first = places_in(tab)
    make_change(tab, dads.0)
    if dads.1 is some(change) { make_change(tab, change) }
    his = places_in(tab)
    if is_offline { tab.set_network(:offline) }
    plan_week(mom, plan: moms_plan([moms.0] + [moms.1].filter_map(change => change)))
    hers = saved_places(mom)
    let_screens_catch_up()

    tab.set_network(:ok)
    press(tab, "Save the board")
    (to_undo, questions) = (tab.texts(css(".clash li")), tab.count("Keep mine"))
    answer = if keeps_his { "Keep mine" } else { "Use theirs" }
    while tab.is_visible(answer) { press(tab, last_answer(answer)) }
    if tab.is_visible("Save the board") { press(tab, "Save the board") }
    expect tab.address() == "/week/{monday}"

    (by_him, by_her, saved) = (changed(at_first, his), changed(at_first, hers), saved_places(mom))
    is_resized = by_him.has("Size") or by_her.has("Size")
    must_ask = by_him.any(place => by_her.has(place) and his[place] != hers[place])
      or (is_resized and not by_him.is_empty() and not by_her.is_empty())
    expect (questions > 0) == must_ask
    for place in by_her {
      is_undone = saved.get(place) != hers[place]
      expect is_undone == (keeps_his and to_undo.has("{place}: {hers[place]}"))
    }

    if keeps_his or not must_ask {
      expect by_him.all(place => not saved.has(place) or saved[place] == his[place])
    }

    expect changed(at_first, saved).all(place => by_him.has(place) or by_her.has(place))
  })
}
