// A square, with what else one viewer is told about it.
import time { Date }
import ../share/chore_limits { Limits }
import ../share/grid { Side }
import ./board { Board, Square }
import ./family { Child, Family }
import ./hints
import ./moves { Move, Turn }
import ./shown { ShownChild, ShownSquare }

pub data Tile {
  square: ShownSquare,
  terms: Terms,
  is_locked: Bool,  // It's free, but its limits keep the child who is looking from it.
  is_in_won_line: Bool,
  moves: List<Move>,
  why_not: Text?,  // for a child who can't have a free square, or a parent who can't send one back
  finishes: List<Finish>,
  best_winners: Winners?,  // those who would win the most of those lines, if there are any
}

// Who can claim a square and when, if it's free or once it's freed.
pub data Terms {
  limits: Limits,
  chosen: List<ShownChild>,  // the children whom those limits name
  timing: Timing,
}

// When a square can be claimed, once it's free. With `too_late`, it's then missed.
pub type Timing = today | later | too_late | other_week

// The first two are only for a square that every present child may do. With `anyone_picks`, each
// child would win as many lines, but not the same ones.
pub type Winners = anyone | anyone_picks | only(names: List<Text>)

// A line that a square would finish.
pub data Finish {
  key line: Size,
  side: Side,
  treat: Text,
  winners: Winners,
  would_win: Bool?,  // for the square's holder, or else for a viewer who can claim it
}

pub fn tile(owners: Family, turn: Turn, week: Date, saved: Board, position: Size) -> Tile {
  require position < saved.squares.size

  spec holder = saved.squares[position].progress.holder()
  spec its_limits = saved.squares[position].limits
  spec has_day_left = turn.is_this_week and its_limits.has_day_from(turn.today)
  claim every move: Move {
    result.moves.has(move) == (moves.refusal(saved, position, move, turn) is none)
  }

  claim (result.terms.timing is :too_late) == (turn.is_this_week and not has_day_left)
  claim (result.terms.timing is :today) == (turn.is_this_week and its_limits.is_on(turn.today))
  claim if result.is_locked { not result.moves.has(:claim) }

  // Each line that's at stake is listed once, and no other is.
  claim every line: Size {
    (any finish in result.finishes { finish.line == line })
      == is_at_stake(saved, position, line, has_day_left)
  }

  claim every i in 1..result.finishes.size { result.finishes[i - 1].line < result.finishes[i].line }
  claim every finish in result.finishes {
    finish.side == saved.side
      and finish.treat == saved.prizes[finish.line].treat
      and names_the_best(finish.winners, owners, its_limits, saved, [finish.line])
  }

  claim every finish in result.finishes {
    finish.would_win == match holder {
      some(child) => some(hints.has_partner(saved, child, finish.line))
      none if result.moves.has(:claim) => some(hints.has_partner(saved, turn.user_id, finish.line))
      none => none
    }
  }

  // The page highlights a square just when it has `best_winners`.
  claim (result.best_winners is none) == result.finishes.is_empty()
  claim if result.best_winners is some(winners) {
    names_the_best(winners, owners, its_limits, saved, result.finishes.map(finish => finish.line))
  }

  // If it's said not to matter who does a square, no choice of child loses a treat.
  claim if result.best_winners == :anyone {
    all_win_the_same(owners, saved, result.finishes.map(finish => finish.line))
  }

  // No child is ever told to do a square that isn't for them.
  claim every finish in result.finishes {
    asks_only_its_children(finish.winners, owners, its_limits)
  }

  claim if result.best_winners is some(winners) {
    asks_only_its_children(winners, owners, its_limits)
  }

  Square { limits, progress, .. } = saved.squares[position]
  chosen = owners.children.filter(child => limits.children?.has(child.id) == true)
  timing = timing_of(limits, turn)
  offered = Move.all.filter(move => moves.refusal(saved, position, move, turn) is none)
  may_want = turn.role is :child and progress is :open
  doer = if offered.has(:claim) { some(turn.user_id) } else { progress.holder() }
  lines = lines_at_stake(saved, position, timing is :today | :later)
  Tile {
    square: shown.square(owners, week, saved, position),
    terms: Terms { limits, chosen: chosen.map(child => ShownChild(child)), timing },
    is_locked: may_want and (not limits.is_for(turn.user_id) or timing is :later | :too_late),
    is_in_won_line: saved.is_in_won_line(position),
    moves: offered,
    why_not: match progress {
      :open if turn.role is :child => moves.refusal(saved, position, :claim, turn)
      :approved(_, _) if turn.role is :parent => moves.refusal(saved, position, :send_back, turn)
      else => none
    },
    finishes: lines.map(line => Finish {
      line,
      side: saved.side,
      treat: saved.prizes[line].treat,
      winners: who_wins_most(owners, limits, saved, [line]),
      would_win: doer.map(child => hints.has_partner(saved, child, line)),
    }),
    best_winners: if lines.is_empty() { none } else { who_wins_most(owners, limits, saved, lines) },
  }
}

fn timing_of(limits: Limits, turn: Turn) -> Timing {
  if not turn.is_this_week { return :other_week }
  if limits.is_on(turn.today) { return :today }
  if limits.has_day_from(turn.today) { :later } else { :too_late }
}

// Outside its week or after its last day, nobody else can claim a square, so only what its holder
// would win is at stake.
fn lines_at_stake(saved: Board, position: Size, is_in_time: Bool) -> List<Size> {
  claim every line: Size {
    result.has(line) == is_at_stake(saved, position, line, is_in_time)
  }

  claim every i in 1..result.size { result[i - 1] < result[i] }

  holder = saved.squares[position].progress.holder()
  grid.lines(saved.side).filter(line => {
    hints.would_finish(saved, position, line)
      and (is_in_time or (holder is some(child) and hints.has_partner(saved, child, line)))
  })
}

fn who_wins_most(owners: Family, limits: Limits, saved: Board, lines: [Size]) -> Winners {
  claim names_the_best(result, owners, limits, saved, lines)
  claim asks_only_its_children(result, owners, limits)

  (players, best) = (owners.players(), best_children(owners, limits, saved, lines))
  if best.is_empty() or players.any(child => not best.has(child)) {
    return :only(best.map(child => Text(child.profile.name)))
  }

  if lines.any(line => divides(players, saved, line)) { :anyone_picks } else { :anyone }
}

fn best_children(owners: Family, limits: Limits, saved: Board, lines: [Size]) -> List<Child> {
  claim every child in owners.children {
    result.has(child) == wins_most(child, owners, limits, saved, lines)
  }

  claim every child in result {
    owners.children.has(child) and not child.has_left and limits.is_for(child.id)
  }

  allowed = owners.children.filter(child => not child.has_left and limits.is_for(child.id))
  most = allowed.map(child => count_wins(child, saved, lines)).max() else 0
  prove every child in allowed { wins_for(child.id, saved, lines) <= most }
  prove most == 0 or any child in allowed { wins_for(child.id, saved, lines) == most }
  allowed.filter(child => most > 0 and count_wins(child, saved, lines) == most)
}

// Whether some of these children would win a line, and some wouldn't.
fn divides(players: [Child], saved: Board, line: Size) -> Bool {
  players.any(child => hints.has_partner(saved, child.id, line))
    and players.any(child => not hints.has_partner(saved, child.id, line))
}

fn count_wins(child: Child, saved: Board, lines: [Size]) -> Int {
  claim result == wins_for(child.id, saved, lines)

  lines.count(line => hints.has_partner(saved, child.id, line))
}

// ## What the claims mean
// `hints.hints_come_true` ties `would_finish` and `has_partner` to what an approval really wins.

spec fn is_at_stake(saved: Board, position: Size, line: Size, is_in_time: Bool) -> Bool {
  if line >= saved.prizes.size or not hints.would_finish(saved, position, line) { return false }
  is_in_time
    or (saved.squares[position].progress.holder() is some(child)
      and hints.has_partner(saved, child, line))
}

// Whether `winners` is just the children who would win the most of these lines.
spec fn names_the_best(
  winners: Winners,
  owners: Family,
  limits: Limits,
  saved: Board,
  lines: [Size],
) -> Bool {
  opaque
  is_everyone = any child in owners.children { not child.has_left }
    and every child in owners.children {
      child.has_left or wins_most(child, owners, limits, saved, lines)
    }

  match winners {
    :anyone => is_everyone and all_win_the_same(owners, saved, lines)
    :anyone_picks => is_everyone and not all_win_the_same(owners, saved, lines)
    :only(names) => not is_everyone and every name: Text {
      names.has(name) == any child in owners.children {
        child.profile.name == name and wins_most(child, owners, limits, saved, lines)
      }
    }
  }
}

spec fn asks_only_its_children(winners: Winners, owners: Family, limits: Limits) -> Bool {
  opaque
  match winners {
    :anyone | :anyone_picks => every child in owners.children {
      child.has_left or limits.is_for(child.id)
    }
    :only(names) => every name in names {
      any child in owners.children {
        child.profile.name == name and not child.has_left and limits.is_for(child.id)
      }
    }
  }
}

// Whether each of these lines would be won by all of the present children, or by none.
spec fn all_win_the_same(owners: Family, saved: Board, lines: [Size]) -> Bool {
  every line in lines {
    every child in owners.children {
      every other in owners.children {
        child.has_left
          or other.has_left
          or hints.has_partner(saved, child.id, line) == hints.has_partner(saved, other.id, line)
      }
    }
  }
}

// Whether a child is still here, may do the square and would win something, and no sibling who may
// do it would win more.
spec fn wins_most(
  child: Child,
  owners: Family,
  limits: Limits,
  saved: Board,
  lines: [Size],
) -> Bool {
  opaque
  theirs = wins_for(child.id, saved, lines)
  not child.has_left and limits.is_for(child.id) and theirs > 0 and every other in owners.children {
    other.has_left or not limits.is_for(other.id) or wins_for(other.id, saved, lines) <= theirs
  }
}

spec fn wins_for(child: Str, saved: Board, lines: [Size]) -> Int {
  lines.count(line => hints.has_partner(saved, child, line))
}
