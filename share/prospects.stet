// Which unfinished lines can no longer win. The page works this out, so that the planner can warn
// of a plan before it's saved.
import ./chore_limits { Day, Limits }
import ./grid { Side }

// A child who is still in the family.
pub data Player { key id: Text, name: Text }

// Who has a square, by their id.
pub type Work = free | held(child: Text) | done(child: Text)

// What a line's prospects depend on, apart from the plan.
pub data Outlook {
  players: List<Player>,
  first_day: Day,    // of those that are left in the board's week
  work: List<Work>,  // for each square of the saved board, if there is one
}

// The first two are about one of the line's squares.
pub type Obstacle = no_child(position: Size) | no_day(position: Size) | one_child(id: Text)

// Returns none if the line is finished, or can still win. `limits` has each square's.
pub fn obstacle(outlook: Outlook, side: Side, limits: [Limits], line: Int) -> Obstacle? {
  require limits.size == grid.square_count(side)
  claim (result is none)
    == (is_finished(outlook, side, line) or can_win(outlook, side, limits, line))

  squares = grid.positions(side).filter(at => grid.crosses(side, line, at))
  if squares.all(at => outlook.work_at(at) is :done(_)) { return none }
  if squares.first_where(at => doers(outlook, limits[at], at).is_empty()) is some(at) {
    has_child = outlook.players.any(child => limits[at].is_for(child.id))
    return if has_child { :no_day(at) } else { :no_child(at) }
  }

  prove every at in squares {
    could_do(outlook, limits[at], at, doers(outlook, limits[at], at)[0])
  }

  if squares.any(
    one => squares.any(other => one != other and are_for_two(outlook, limits, one, other))
  ) {
    return none
  }

  :one_child(doers(outlook, limits[squares[0]], squares[0])[0])
}

fn are_for_two(outlook: Outlook, limits: [Limits], one: Size, other: Size) -> Bool {
  require one < limits.size and other < limits.size
  claim result == could_share(outlook, limits, one, other)

  helpers = doers(outlook, limits[other], other)
  doers(outlook, limits[one], one).any(child => helpers.any(helper => helper != child))
}

// A holder may give a square back, so those who could then claim it count too.
fn doers(outlook: Outlook, limits: Limits, position: Size) -> List<Text> {
  claim every child: Text {
    result.has(child) == could_do(outlook, limits, position, child)
  }

  has_day = limits.has_day_from(outlook.first_day)
  claimers = outlook.players.map(child => child.id).filter(id => has_day and limits.is_for(id))
  match outlook.work_at(position) {
    :free => claimers
    :held(child) => claimers + [child]
    :done(child) => [child]
  }
}

// A plan may be larger than the saved board, but only while all of that is free.
fn Outlook.work_at(self, position: Size) -> Work { @work.get(position) else :free }

// ## What the claims mean

spec fn is_finished(outlook: Outlook, side: Side, line: Int) -> Bool {
  every at in 0..grid.square_count(side) {
    not grid.crosses(side, line, at) or outlook.work_at(at) is :done(_)
  }
}

// Someone could do each of its squares, and two different children could do two different ones.
spec fn can_win(outlook: Outlook, side: Side, limits: [Limits], line: Int) -> Bool {
  every at, its_limits in limits {
    not grid.crosses(side, line, at) or any child: Text { could_do(outlook, its_limits, at, child) }
  }
    and any one in 0..limits.size {
      any other in 0..limits.size {
        one != other
          and grid.crosses(side, line, one)
          and grid.crosses(side, line, other)
          and could_share(outlook, limits, one, other)
      }
    }
}

spec fn could_share(outlook: Outlook, limits: [Limits], one: Size, other: Size) -> Bool {
  opaque
  any child: Text {
    any helper: Text {
      child != helper
        and could_do(outlook, limits[one], one, child)
        and could_do(outlook, limits[other], other, helper)
    }
  }
}

spec fn could_do(outlook: Outlook, limits: Limits, position: Size, child: Text) -> Bool {
  if outlook.work_at(position) is :done(doer) { return doer == child }
  outlook.work_at(position) == :held(child)
    or (limits.is_for(child)
      and limits.has_day_from(outlook.first_day)
      and any player in outlook.players { player.id == child })
}
