// One week's board, as someone in the family sees it.
import calls
import time { Date }
import server/backend { Now, User }
import ../share/grid { Side }
import ./access { Viewer }
import ./board { Board }
import ./shown { ShownLine, ShownSquare, Tally }
import ./state { State }

pub type When = past | this_week(days_left: Int) | to_come

pub data Week {
  monday: Date,
  when: When,
  earlier: Date?,
  later: Date?,
  may_plan: Bool,
  needs_children: Bool,  // Nothing can be won until there are two.
  board: ShownBoard?,
}

pub data ShownBoard { side: Side, tiles: List<Tile>, lines: List<ShownLine>, tallies: List<Tally> }

// A square, with what else the viewer is told about it.
pub data Tile { square: ShownSquare, is_in_won_line: Bool }

// Gives the week that `day` is in, or else this week.
export query get(user: User, db: State, now: Now, day: Date?) -> Week {
  viewer = access.member(db, user)
  this_week = viewer.family.this_week(now)
  monday = day?.monday() else this_week
  known = (viewer.weeks(db) + [this_week, viewer.family.next_week(now)]).sorted()
  if not known.has(monday) { fail calls.not_found("That week has no board.") }

  Week {
    monday,
    when: timing(monday, viewer.family.today(now)),
    earlier: known.last_where(week => week < monday),
    later: known.first_where(week => week > monday),
    may_plan: viewer.role is :parent and viewer.family.can_plan(monday, now),
    needs_children: viewer.family.players().size < 2,
    board: viewer.find_board(db, monday).map(saved => shown_board(viewer, monday, saved)),
  }
}

// Today counts as one of the days that are left.
fn timing(monday: Date, today: Date) -> When {
  days_gone = Int(today.day_number()) - monday.day_number()
  if days_gone < 0 { :to_come } else if days_gone < 7 { :this_week(7 - days_gone) } else { :past }
}

fn shown_board(viewer: Viewer, week: Date, saved: Board) -> ShownBoard {
  ShownBoard {
    side: saved.side,
    tiles: grid.positions(saved.side).map(position => Tile {
      square: shown.square(viewer.family, week, saved, position),
      is_in_won_line: saved.is_in_won_line(position),
    }),
    lines: grid.lines(saved.side).map(line => shown.line(viewer.family, week, saved, line)),
    tallies: shown.tallies(viewer.family, [saved]),
  }
}
