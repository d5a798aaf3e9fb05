// The warning about lines that can't win.
import calls { Edit }
import test_tabs { BrowserTab, css }
import time
import server/scenarios { TestClient, wait }
import ../share/chore_limits { Day, Limits }
import ../share/prospects
import ./board { Board }
import ./children
import ./helpers/parkers { Parkers, finish, get_ready, limit, limits_for, seen, the_parkers }
import ./helpers/pauses { let_screens_catch_up }
import ./helpers/people { listed_child, remove_child }
import ./helpers/planner { choose, planner_of }
import ./helpers/sample_plans { monday, next_monday, plan_week, saved_plan }
import ./helpers/sketches { family_of, sketched, turn_of }
import ./main { play }
import ./moves { Turn }
import ./shown
import ./squares

with scenarios, test_tabs

fn treats_in(tab: BrowserTab) -> List<Text> { tab.texts(css(".cannot-win b")) }

// Each treat that's listed beside the board, and why. The planner has to agree.
fn listed(parent: TestClient, week: time.Date = monday) -> List<Text> {
  tab = parent.open_tab("/week/{week}")
  (treats, reasons) = (treats_in(tab), tab.texts(css(".cannot-win small")))
  tab.click("Edit the board")
  expect treats_in(tab) == treats and tab.texts(css(".cannot-win small")) == reasons
  tab.close()
  List.filled_by(treats.size, i => "{treats[i]}, {reasons[i]}")
}

const mia_alone = "Pizza, Row 1: Mia would do it all, and it takes two children."

test "a line that only one child can do is listed for parents, until it's finished" {
  set_time_limit(2m)
  play(() => {
    Parkers { mom, mia, .. } = the_parkers()
    finish(mom, mia, ["Dishes", "Beds"])
    limit(mom, "Cat", ["Mia", "Leo"])
    expect listed(mom) == []
    limit(mom, "Cat", ["Mia"])
    expect listed(mom) == [mia_alone] and treats_in(mia.open_tab("/")) == []
    finish(mom, mia, ["Cat"])
    expect listed(mom) == []
  })
}

test "a line isn't listed while its last square could be given back to another child" {
  play(() => {
    Parkers { mom, mia, .. } = the_parkers()
    finish(mom, mia, ["Dishes", "Beds"])
    get_ready(mia, "Cat")
    expect listed(mom) == []
  })
}

test "after a square's last day, only its holder can do it" {
  set_time_limit(2m)
  play(() => {
    Parkers { mom, mia, leo, .. } = the_parkers()
    limit(mom, "Cat", [], [:tuesday])
    plan_week(mom, next_monday, saved_plan(mom))
    finish(mom, mia, ["Dishes", "Beds"])
    wait(24h)
    expect listed(mom) == []
    holder = each("nobody", "Mia", "Leo")
    if holder != "nobody" {
      get_ready(if holder == "Mia" { mia } else { leo }, "Cat")
    }

    wait(24h)
    expect listed(mom, next_monday) == []
    expect listed(mom) == match holder {
      "Leo" => []
      "Mia" => [mia_alone]
      else => ["Pizza, Row 1", "Games, Column 3", "Zoo, Up diagonal"].map(
        line => Text("{line}: the last day for “Cat” has passed.")
      )
    }

    wait(5 * 24h)
    expect treats_in(mom.open_tab("/week/{monday}")) == []
  })
}

test "a removed child's square has its lines listed, unless too few children are left for any" {
  set_time_limit(2m)
  play(() => {
    Parkers { mom, ava, .. } = the_parkers()
    limit(mom, "Toys", ["Ava"])
    plan_week(mom, next_monday, saved_plan(mom))
    ava.send(Server.squares.claim(seen(ava, "Toys")))
    id = listed_child(mom, "Ava").id
    remove_child(mom, "Ava")
    for week in [monday, next_monday] {
      expect listed(mom, week) == ["Park, Row 3", "Cookies, Column 1", "Zoo, Up diagonal"].map(
        line => Text("{line}: everyone that “Toys” is for has been removed.")
      )
    }

    remove_child(mom, "Leo")
    expect listed(mom) == [] and mom.open_tab("/").is_visible("Add your children")
    mom.send(Server.children.bring_back(id, "eve", "a-password"))
    expect listed(mom) == []
  })
}

test "the planner lists a line as it's edited, keeps up with a claim, and still saves" {
  set_time_limit(2m)
  play(() => {
    Parkers { mom, mia, .. } = the_parkers()
    limit(mom, "Trash", ["Leo"], [:thursday])
    tab = planner_of(mom)
    for column in 1..=3 {
      expect treats_in(tab) == []
      choose(tab, "Row 1, column {column}", ["Ava"])
    }

    expect treats_in(tab) == ["Pizza"]
    is_claimed = each(true, false)
    if is_claimed { mia.send(Server.squares.claim(seen(mia, "Dishes"))) }
    let_screens_catch_up()
    tab.click("Save the board")
    expect tab.address() == "/week/{monday}"
      and treats_in(tab) == if is_claimed { [] } else { ["Pizza"] }
    avas = limits_for(mom, ["Ava"])
    expect saved_plan(mom).chores[..3].map(chore => chore.limits)
      == [if is_claimed { Limits {} } else { avas }, avas, avas]
    expect (seen(mom, "Dishes").value.child?.name == "Mia") == is_claimed
  })
}

test "a board that isn't saved or filled in yet is warned of too" {
  play(() => {
    mom = the_parkers().mom
    wait(8 * 24h)
    tab = planner_of(mom, next_monday)
    tab.click("4 × 4")
    choose(tab, "Row 4, column 2", ["Monday"])
    expect treats_in(tab) == ["No treat yet", "No treat yet"]
    expect tab.texts(css(".cannot-win small")) == ["Row 4", "Column 2"].map(
      line => Text("{line}: the last day for row 4, column 2 has passed.")
    )
  })
}

// ## Against a model, which plays out every way to finish the top row

type Mark = Int where 0 <= it <= 7
type Choice = Int where 0 <= it <= 6

data Drawn { mark: Mark, choice: Choice, day: Day?, other_day: Day }

// Whether a child holds a square, or would be let claim it on one of the days that are left.
fn may_end_up_with(saved: Board, at: Size, child: Str, today: Day) -> Bool {
  var empty = sketched(". . . / . . . / . . .")
  empty.squares[at].limits = saved.squares[at].limits
  saved.squares[at].progress.holder() == child or Day.all[Int(today)..].any(day => {
    moves.refusal(empty, at, :claim, Turn { ..turn_of(child), today: day }) is none
  })
}

fn can_be_won(saved: Board, present: [Str], today: Day) -> Bool {
  at = [0, 1, 2].first_where(it => saved.done_by(it) is none) else return saved.is_won(0)
  present.any(child => {
    var next = copy saved
    next.squares[at].progress = :approved(child, Moment.epoch())
    may_end_up_with(saved, at, child, today) and can_be_won(next, present, today)
  })
}

test "a line has an obstacle just when no way of playing it out would win" (
  row: [Drawn; 3],
  today: Day,
) {
  // Ava has been removed, so she can have done a square but can't hold one.
  marks = row.map(it => [".", ".", ".", "M", "L", "A", "m", "l?"][it.mark])
  var saved = sketched("{marks.join(" ")} / . . . / . . .")
  for at, drawn in row {
    edit limits = saved.squares[at].limits
    ids = ["", "m", "m", "l", "a", "m a", "l m"][drawn.choice].words().list().map(id => Text(id))
    if not ids.is_empty() { limits.children = ids }
    if drawn.day is some(day) {
      limits.days = Day.all.filter(it => it == day or it == drawn.other_day)
    }
  }

  now = (time.parse("2027-03-01T12:00:00Z") else never) + Int(today) * 24h
  outlook = shown.outlook(family_of("m l A"), now, monday, saved)
  found = prospects.obstacle(outlook, 3, saved.squares.map(square => square.limits), 0)
  expect (found is none) == (saved.is_complete(0) or can_be_won(saved, ["m", "l"], today))
}
