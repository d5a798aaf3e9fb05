// Working the planner through its page, and reading it back.
import test_tabs { BrowserTab, css }
import time { Date }
import server/scenarios { TestClient }
import ../../share/chore_limits { Limits }
import ../../share/grid { Side }
import ../plans { Plan }
import ./sample_plans { monday, numbered_plan }

pub fn planner_of(parent: TestClient, week: Date = monday) -> BrowserTab {
  parent.open_tab("/plan/{week}")
}

// Presses each of these choices in a square's dialog.
pub fn choose(tab: BrowserTab, place: Str, choices: [Str]) {
  tab.click("Who and when: {place}")
  for choice in choices { tab.click(choice) }
  tab.click("Done")
}

fn side_in(tab: BrowserTab) -> Side {
  grid.sides.first_where(side => tab.count(css(".chore")) == side * side) else never
}

// What a planner's fields say of the size, each square and each treat.
pub fn places_in(tab: BrowserTab) -> Map<Text, Text> {
  side = side_in(tab)
  var places = Map<Text, Text>()
  places["Size"] = "{side} × {side}"
  for name in grid.positions(side).map(at => grid.square_name(side, at)) {
    limits = tab.attribute("Who and when: {name}", "aria-description") else never
    places[name] = "“{tab.value(name)}”. {limits}"
  }

  for name in grid.lines(side).map(line => "Treat for {grid.line_name(side, line)}") {
    places[name] = "“{tab.value(name)}”"
  }

  places
}

pub fn saved_places(parent: TestClient) -> Map<Text, Text> {
  tab = planner_of(parent)
  places = places_in(tab)
  tab.close()
  places
}

// ## Changes for a test to generate

// There are few places to change, so that the parents often choose the same one.
pub type Spot = first | second | last
pub type Change = retype(Spot) | limit(Spot) | treat(Spot) | shuffle | resize(Side)

fn Spot.among(self, count: Int) -> Int {
  if self is :last { count - 1 } else { Int(self) }
}

pub fn moms_plan(changes: [Change]) -> Plan {
  var plan = numbered_plan(4)
  for change in changes {
    match change {
      :retype(spot) => plan.chores[spot.among(plan.chores.size)].text = "Dust"
      :limit(spot) => plan.chores[spot.among(plan.chores.size)].limits = Limits { days: [:monday] }
      :treat(spot) => plan.treats[spot.among(plan.treats.size)] = "Circus"
      :shuffle => plan.chores.swap(0, 1)
      :resize(side) => plan = numbered_plan(side)
    }
  }

  plan
}

// The words match no idea, since a list of suggestions would need Chromium.
pub fn make_change(tab: BrowserTab, change: Change) {
  side = side_in(tab)
  match change {
    :retype(spot) => tab.type(grid.square_name(side, spot.among(side * side)), "#1")
    :limit(spot) => choose(tab, grid.square_name(side, spot.among(side * side)), ["Saturday"])
    :treat(spot) => tab.type("Treat for {grid.line_name(side, spot.among(2 * side + 2))}", "#2")
    :shuffle => tab.click("Shuffle")
    :resize(new_side) => {
      tab.click("{new_side} × {new_side}")
      tab.click("Fill the blanks with ideas")
    }
  }
}
