// Two parents have the planner open at once. Mom saves first.
import test_tabs { BrowserTab, css }
import server/scenarios { TestClient, wait }
import ../share/chore_limits { Limits }
import ../share/grid { Side }
import ./helpers/parkers { Foursome, limits_for, the_foursome }
import ./helpers/sample_plans {
  monday, next_monday, numbered_plan, plan_week, saved_plan, small_plan,
}
import ./main { play }
import ./planning_limits { choose }
import ./plans { Plan, PlannedChore }

with scenarios, test_tabs

fn planner_of(parent: TestClient) -> BrowserTab { parent.open_tab("/plan/{monday}") }

fn press(tab: BrowserTab, button: Str) {
  tab.click(button)
  wait(1s)
}

test "changes to different squares and treats are all kept, with no choice to make" {
  play(() => {
    Foursome { mom, dad, .. } = the_foursome()
    (hers, his) = (planner_of(mom), planner_of(dad))
    his.type("Row 3, column 3", "Mop")
    his.type("Treat for Up diagonal", "Farm")
    if each(false, true) { his.set_network(:offline) }
    choose(hers, "Row 1, column 1", ["Mia", "Friday"])
    hers.type("Treat for Row 1", "Circus")
    hers.click("Save the board")
    wait(1m)

    his.set_network(:ok)
    press(his, "Save the board")
    expect not his.is_visible("Keep mine")
    expect his.texts(css(".their-changes li"))
      == ["Row 1, column 1: “Dishes”. For Mia, on Friday", "Treat for Row 1: “Circus”"]
    press(his, "Save the board")

    var both = small_plan()
    both.chores[0].limits = limits_for(mom, ["Mia"], [:friday])
    (both.chores[8].text, both.treats[0], both.treats[7]) = ("Mop", "Circus", "Farm")
    expect saved_plan(mom) == both and his.address() == "/week/{monday}"
  })
}

test "a parent who changed the same square is shown the other's, and chooses one of them whole" {
  play(() => {
    Foursome { mom, dad, .. } = the_foursome()
    (hers, his) = (planner_of(mom), planner_of(dad))
    his.type("Row 3, column 3", "Mop")
    if each(false, true) { his.set_network(:offline) }
    hers.type("Row 3, column 3", "Dust")
    choose(hers, "Row 3, column 3", ["Leo", "Saturday"])
    hers.click("Save the board")
    wait(1m)

    his.set_network(:ok)
    dust = PlannedChore { text: "Dust", limits: limits_for(mom, ["Leo"], [:saturday]) }
    for _ in 0..2 {
      press(his, "Save the board")
      expect his.texts(css(".clash li")) == ["Row 3, column 3: “Dust”. For Leo, on Saturday"]
      expect saved_plan(mom).chores[8] == dust
    }

    answer = each("Use theirs", "Keep mine")
    press(his, answer)
    press(his, "Save the board")
    var chosen = small_plan()
    chosen.chores[8] = if answer == "Use theirs" { dust } else { PlannedChore { text: "Mop" } }
    expect saved_plan(mom) == chosen and his.address() == "/week/{monday}"
  })
}

test "a planner that was out of touch needs two presses, even if the other's plan is slow to come" {
  play(() => {
    Foursome { mom, dad, .. } = the_foursome()
    tab = planner_of(dad)
    tab.type("Row 3, column 3", "#1")
    tab.set_network(:offline)
    plan_week(mom, plan: with_chore(0, "Dust"))
    wait(1m)
    tab.set_network(each(:late_reply(3s), :lost_reply(1)), only: "plans/planning")
    tab.click("Save the board")
    wait(10s)
    expect tab.texts(css(".alert li")) == ["Row 1, column 1: “Dust”. For anyone, on any day"]
    press(tab, "Save the board")
    expect saved_plan(mom).chores[0].text == "Dust" and saved_plan(mom).chores[8].text == "#1"
  })
}

test "the other's change comes in without moving the cursor, or being listed as lost" {
  set_time_limit(2m)
  play(() => {
    Foursome { mom, dad, .. } = the_foursome()
    tab = planner_of(dad)
    tab.type("Row 3, column 3", "Mp")
    tab.press("left")
    plan_week(mom, plan: with_chore(0, "Dust"))
    wait(5s)
    tab.press("o")
    expect tab.value("Row 3, column 3") == "Mop" and tab.value("Row 1, column 1") == "Dust"
    expect tab.count(css(".set-aside")) == 0
  })
}

fn with_chore(at: Size, text: Text) -> Plan {
  var plan = small_plan()
  plan.chores[at].text = text
  plan
}

test "a change that's saved during the question, or after it, is shown before it's undone" {
  play(() => {
    Foursome { mom, dad, .. } = the_foursome()
    tab = planner_of(dad)
    tab.type("Row 3, column 3", "#1")
    plan_week(mom, plan: with_chore(8, "Dust"))
    wait(5s)
    press(tab, "Save the board")

    is_during = each(true, false)
    if not is_during { press(tab, "Keep mine") }
    plan_week(mom, plan: with_chore(8, "Polish"))
    if is_during { press(tab, "Keep mine") }
    wait(5s)
    press(tab, "Save the board")
    expect saved_plan(mom) == with_chore(8, "Polish")
    expect tab.texts(css(".alert li")) == ["Row 3, column 3: “Polish”. For anyone, on any day"]
  })
}

test "if both parents plan a week's first board, the second is shown the first one's" {
  play(() => {
    Foursome { mom, dad, .. } = the_foursome()
    tab = dad.open_tab("/plan/{next_monday}")
    tab.click("Fill the blanks with ideas")
    plan_week(mom, next_monday)
    wait(5s)
    press(tab, "Save the board")
    expect tab.count(css(".clash li")) == 17
    for part in ["Chores", "Treats"] {
      press(tab, css("[aria-label={part}] button", text: "Use theirs"))
    }

    press(tab, "Save the board")
    expect saved_plan(mom, next_monday) == small_plan() and tab.address() == "/week/{next_monday}"
  })
}

test "words that were left unsaved don't come back over the other's change" {
  play(() => {
    Foursome { mom, dad, .. } = the_foursome()
    tab = planner_of(dad)
    tab.type("Row 3, column 3", "#1")
    tab.set_allowed(:dialogs, true)
    way_out = each("Cancel", "Family", "reload")
    if way_out == "reload" { tab.set_network(:offline) } else { press(tab, way_out) }
    plan_week(mom, plan: with_chore(8, "Dust"))
    tab.set_network(:ok)
    if way_out == "reload" { tab.reload() } else { tab.back() }
    wait(5s)
    expect tab.value("Row 3, column 3") == "Dust"
  })
}

test "a parent's own save isn't taken for the other's, if its reply is lost or late" {
  play(() => {
    Foursome { mom, dad, .. } = the_foursome()
    tab = planner_of(dad)
    tab.type("Row 3, column 3", "#1")
    tab.set_network(each(:lost_reply(2), :late_reply(5s), :repeat(5s)))
    tab.click("Save the board")
    wait(30s)
    expect saved_plan(mom) == with_chore(8, "#1") and tab.address() == "/week/{monday}"
  })
}

// ## Any two sets of changes

// There are few places to change, so that the parents often choose the same one.
pub type Spot = first | second | last
pub type Change = retype(Spot) | limit(Spot) | treat(Spot) | shuffle | resize(Side)

fn Spot.among(self, count: Int) -> Int {
  if self is :last { count - 1 } else { Int(self) }
}

pub fn moms_plan(changes: [Change]) -> Plan {
  var plan = numbered_plan(4)
  for change in changes {
    match change {
      :retype(spot) => plan.chores[spot.among(plan.chores.size)].text = "Dust"
      :limit(spot) => plan.chores[spot.among(plan.chores.size)].limits = Limits { days: [:monday] }
      :treat(spot) => plan.treats[spot.among(plan.treats.size)] = "Circus"
      :shuffle => plan.chores.swap(0, 1)
      :resize(side) => plan = numbered_plan(side)
    }
  }

  plan
}

fn side_in(tab: BrowserTab) -> Side {
  grid.sides.first_where(side => tab.count(css(".chore")) == side * side) else never
}

// The words match no idea, since a list of suggestions would need Chromium.
pub fn make(tab: BrowserTab, change: Change) {
  side = side_in(tab)
  match change {
    :retype(spot) => tab.type(grid.square_name(side, spot.among(side * side)), "#1")
    :limit(spot) => choose(tab, grid.square_name(side, spot.among(side * side)), ["Saturday"])
    :treat(spot) => tab.type("Treat for {grid.line_name(side, spot.among(2 * side + 2))}", "#2")
    :shuffle => tab.click("Shuffle")
    :resize(new_side) => {
      tab.click("{new_side} × {new_side}")
      tab.click("Fill the blanks with ideas")
    }
  }
}

// What a planner's fields say of the size, each square and each treat.
pub fn places_in(tab: BrowserTab) -> Map<Text, Text> {
  side = side_in(tab)
  var places = Map<Text, Text>()
  places["Size"] = "{side} × {side}"
  for name in grid.positions(side).map(at => grid.square_name(side, at)) {
    limits = tab.attribute("Who and when: {name}", "aria-description") else never
    places[name] = "“{tab.value(name)}”. {limits}"
  }

  for name in grid.lines(side).map(line => "Treat for {grid.line_name(side, line)}") {
    places[name] = "“{tab.value(name)}”"
  }

  places
}

pub fn saved_places(parent: TestClient) -> Map<Text, Text> {
  tab = planner_of(parent)
  places = places_in(tab)
  tab.close()
  places
}

fn changed(before: Map<Text, Text>, after: Map<Text, Text>) -> List<Text> {
  after.keys().filter(place => before.get(place) != after.get(place))
}

test "a save only undoes the changes that it was shown, and only asks if the two sets meet" (
  moms: (Change, Change?),
  dads: (Change, Change?),
  is_offline: Bool,
  keeps_his: Bool,
) {
  set_time_limit(5m)
  play(() => {
    Foursome { mom, dad, .. } = the_foursome()
    plan_week(mom, plan: numbered_plan(4))
    tab = planner_of(dad)
    at_first = places_in(tab)
    make(tab, dads.0)
    if dads.1 is some(change) { make(tab, change) }
    his = places_in(tab)
    if is_offline { tab.set_network(:offline) }
    plan_week(mom, plan: moms_plan([moms.0] + [moms.1].filter_map(change => change)))
    hers = saved_places(mom)
    wait(5s)

    tab.set_network(:ok)
    press(tab, "Save the board")
    (to_undo, questions) = (tab.texts(css(".clash li")), tab.count("Keep mine"))
    answer = if keeps_his { "Keep mine" } else { "Use theirs" }
    while tab.is_visible(answer) { press(tab, css("footer ~ :last-child button", text: answer)) }
    if tab.is_visible("Save the board") { press(tab, "Save the board") }
    expect tab.address() == "/week/{monday}"

    (by_him, by_her, saved) = (changed(at_first, his), changed(at_first, hers), saved_places(mom))
    is_resized = by_him.has("Size") or by_her.has("Size")
    must_ask = by_him.any(place => by_her.has(place) and his[place] != hers[place])
      or (is_resized and not by_him.is_empty() and not by_her.is_empty())
    expect (questions > 0) == must_ask
    for place in by_her {
      is_undone = saved.get(place) != hers[place]
      expect is_undone == (keeps_his and to_undo.has("{place}: {hers[place]}"))
    }

    if keeps_his or not must_ask {
      expect by_him.all(place => not saved.has(place) or saved[place] == his[place])
    }

    expect changed(at_first, saved).all(place => by_him.has(place) or by_her.has(place))
  })
}
