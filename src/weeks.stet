// One week's board, as someone in the family sees it.
import calls
import time { Date }
import server/backend { Now, User }
import ../share/grid { Side }
import ../share/prospects { Outlook }
import ./access { Viewer }
import ./board { Board }
import ./family { Family }
import ./held_squares
import ./moves { Turn }
import ./shown { ShownLine, Tally }
import ./state { State }
import ./tiles { Tile }

pub type When = past | this_week(days_left: Int) | to_come

pub data Week {
  monday: Date,
  when: When,
  earlier: Date?,
  later: Date?,
  is_parent: Bool,
  may_plan: Bool,
  needs_children: Bool,  // Nothing can be won until there are two.
  board: ShownBoard?,
  outlook: Outlook?,  // for someone who may plan the week
  in_hand: List<Tile>,
}

pub data ShownBoard { side: Side, tiles: List<Tile>, lines: List<ShownLine>, tallies: List<Tally> }

// Gives the week that `day` is in, or else this week.
export query get(user: User, db: State, now: Now, day: Date?) -> Week {
  viewer = access.member(db, user)
  this_week = viewer.family.this_week(now)
  monday = day?.monday() else this_week
  known = (viewer.weeks(db) + [this_week, viewer.family.next_week(now)]).sorted()
  if not known.has(monday) { fail calls.not_found("That week has no board.") }

  turn = viewer.turn(db, monday, now)
  found = viewer.find_board(db, monday)
  may_plan = viewer.role is :parent and viewer.family.can_plan(monday, now)
  Week {
    monday,
    when: when_is(monday, viewer.family.today(now)),
    earlier: known.last_where(week => week < monday),
    later: known.first_where(week => week > monday),
    is_parent: viewer.role is :parent,
    may_plan,
    needs_children: viewer.family.players().size < 2,
    board: found.map(saved => shown_board(viewer.family, turn, monday, saved)),
    outlook: if may_plan { shown.outlook(viewer.family, now, monday, found) } else { none },
    in_hand: in_hand(db, viewer, now),
  }
}

// Today counts as one of the days that are left.
fn when_is(monday: Date, today: Date) -> When {
  days_gone = Int(today.day_number()) - monday.day_number()
  if days_gone < 0 { :to_come } else if days_gone < 7 { :this_week(7 - days_gone) } else { :past }
}

fn shown_board(owners: Family, turn: Turn, week: Date, saved: Board) -> ShownBoard {
  ShownBoard {
    side: saved.side,
    tiles: grid.positions(saved.side).map(at => tiles.tile(owners, turn, week, saved, at)),
    lines: grid.lines(saved.side).map(line => shown.line(owners, week, saved, line)),
    tallies: shown.tallies(owners, [saved]),
  }
}

// A child's own square, or for a parent, all those that are ready to check.
fn in_hand(db: State, viewer: Viewer, now: Moment) -> List<Tile> {
  viewer.family.players().filter_map(child => {
    held = try held_squares.tile_held_by(db, viewer, now, child.id)
    if child.id == viewer.id or held.moves.has(:approve) { some(held) } else { none }
  })
}
