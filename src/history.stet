// How each week has gone so far.
import fields
import time { Date }
import server/backend { Now, User }
import ./access
import ./board { Board }
import ./family { Family }
import ./shown { Tally }
import ./state { State }

pub data WeekResult { monday: Date, approved: Int, squares: Int, wins: Int, team: Text }

pub WeekResult is fields.Fields

pub data History { weeks: List<WeekResult>, tallies: List<Tally> }

export query all(user: User, db: State, now: Now) -> History {
  viewer = access.member(db, user)
  this_week = viewer.family.this_week(now)
  mondays = viewer.weeks(db).filter(week => week <= this_week)
  boards = mondays.map(week => viewer.board(db, week))
  History {
    weeks: List.filled_by(boards.size, i => result_of(viewer.family, mondays[i], boards[i])),
    tallies: shown.tallies(viewer.family, boards),
  }
}

fn result_of(owners: Family, monday: Date, saved: Board) -> WeekResult {
  helpers = shown.tallies(owners, [saved]).filter(tally => tally.approved > 0)
  WeekResult {
    monday,
    approved: helpers.sum(tally => tally.approved),
    squares: saved.squares.size,
    wins: saved.won_lines().size,
    team: helpers
      .map(tally => "{tally.child.mascot.emoji} {tally.child.name} {tally.approved}")
      .join(", "),
  }
}
