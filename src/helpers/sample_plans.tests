// Plans for scenes to start from, and saving them without the page.
import calls { Edit }
import time { Date }
import server/scenarios { TestClient }
import ../../share/chore_limits { Limits }
import ../../share/grid { Side }
import ../board { Treat }
import ../plans { Plan, PlannedChore }

// Every scene starts on this day.
pub const monday = Date { year: 2027, month: 3, day: 1 }
pub const next_monday = Date { year: 2027, month: 3, day: 8 }

fn unlimited(texts: [Text]) -> List<PlannedChore> { texts.map(text => PlannedChore { text }) }

pub fn chores_of(plan: Plan) -> List<Text> { plan.chores.map(chore => Text(chore.text)) }

pub fn limited_chores(plan: Plan) -> List<PlannedChore> {
  plan.chores.filter(chore => chore.limits != Limits {})
}

pub fn small_plan() -> Plan {
  Plan {
    side: 3,
    chores: unlimited([
      "Dishes", "Beds", "Cat", "Trash", "Socks", "Plants", "Toys", "Table", "Sweep",
    ]),
    treats: ["Pizza", "Movie", "Park", "Cookies", "Swim", "Games", "Pancakes", "Zoo"],
  }
}

// The small plan, with one chore retyped.
pub fn with_chore(at: Size, text: Text) -> Plan {
  var plan = small_plan()
  plan.chores[at].text = text
  plan
}

pub fn numbered_plan(side: Side) -> Plan {
  Plan {
    side,
    chores: grid.positions(side).map(at => PlannedChore { text: "Job {at}" }),
    treats: grid.lines(side).map(line => Treat("Treat {line}")),
  }
}

pub fn plan_week(parent: TestClient, week: Date = monday, plan: Plan = small_plan()) {
  saved = parent.send(Server.plans.planning(week)).plan
  _ = parent.send(Server.plans.save(week, Edit.of(saved, some(plan))))
}

pub fn saved_plan(parent: TestClient, week: Date = monday) -> Plan {
  parent.send(Server.plans.planning(week)).plan else panic("nothing was saved")
}
