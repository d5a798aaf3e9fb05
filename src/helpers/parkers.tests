// Families for scenes to start from, and playing their squares without the page.
import calls { Seen }
import time { Date }
import server/scenarios { TestClient }
import ../../share/chore_limits { Day, Limits }
import ../shown { ShownSquare }
import ../squares
import ../weeks { ShownBoard }
import ./people { child_of, founder, listed_child, partner_of }
import ./sample_plans { chores_of, monday, plan_week, saved_plan }

pub type Parkers {
  pub mom: TestClient,
  pub mia: TestClient,
  pub leo: TestClient,
  pub ava: TestClient,
}

// This week's board, with the treat for each line:
//
//                               Zoo
//     Dishes   Beds    Cat      Pizza
//     Trash    Socks   Plants   Movie
//     Toys     Table   Sweep    Park
//     Cookies  Swim    Games    Pancakes
pub fn the_parkers(time_zone: Str = "UTC") -> Parkers {
  mom = founder("Mom", time_zone: time_zone)
  plan_week(mom)
  mia = child_of(mom, "Mia", :fox)
  leo = child_of(mom, "Leo", :frog)
  ava = child_of(mom, "Ava", :whale)
  Parkers { mom, mia, leo, ava }
}

pub data Foursome { mom: TestClient, dad: TestClient, mia: TestClient, leo: TestClient }

// Two parents and two children, with the same board.
pub fn the_foursome() -> Foursome {
  mom = founder("Mom")
  plan_week(mom)
  dad = partner_of(mom, "Dad")
  (mia, leo) = (child_of(mom, "Mia", :fox), child_of(mom, "Leo", :frog))
  Foursome { mom, dad, mia, leo }
}

pub fn board_of(viewer: TestClient, week: Date = monday) -> ShownBoard {
  viewer.send(Server.weeks.get(week)).board else panic("that week has no board")
}

// A square as it is now.
pub fn seen(viewer: TestClient, chore: Str, week: Date = monday) -> Seen<ShownSquare> {
  tiles = board_of(viewer, week).tiles
  Seen.of(tiles.first_where(tile => tile.square.chore == chore)?.square else panic("no such chore"))
}

pub fn get_ready(child: TestClient, chore: Str, week: Date = monday) {
  child.send(Server.squares.claim(seen(child, chore, week)))
  child.send(Server.squares.mark_ready(seen(child, chore, week)))
}

pub fn finish(parent: TestClient, child: TestClient, chores: [Str], week: Date = monday) {
  for chore in chores {
    get_ready(child, chore, week)
    _ = parent.send(Server.squares.approve(seen(parent, chore, week)))
  }
}

// Limits for these children and days. An empty list stands for anyone, or any day.
pub fn limits_for(parent: TestClient, names: [Str], days: [Day] = []) -> Limits {
  var limits = Limits {}
  if not names.is_empty() {
    limits.children = names.map(name => listed_child(parent, name).id)
  }

  if not days.is_empty() { limits.days = days.map(day => day) }
  limits
}

pub fn limit(parent: TestClient, chore: Str, names: [Str], days: [Day] = [], week: Date = monday) {
  var plan = saved_plan(parent, week)
  at = chores_of(plan).find(chore) else panic("no such chore")
  plan.chores[at].limits = limits_for(parent, names, days)
  plan_week(parent, week, plan)
}
