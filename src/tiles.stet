// A square, with what else one viewer is told about it.
import time { Date }
import ../share/grid { Side }
import ./board { Board }
import ./family { Child, Family }
import ./hints
import ./moves { Move, Turn }
import ./shown { ShownSquare }

pub data Tile {
  square: ShownSquare,
  is_in_won_line: Bool,
  moves: List<Move>,
  why_not_claim: Text?,  // for a child who can't have a free square
  finishes: List<Finish>,
  best_winners: Winners?,  // those who would win the most of those lines, if there are any
}

pub type Winners = anyone | only(names: List<Text>)

// A line that a square would finish.
pub data Finish {
  key line: Size,
  side: Side,
  treat: Text,
  winners: Winners,
  would_win: Bool?,  // for the square's holder, or else for a viewer who can claim it
}

pub fn tile(owners: Family, turn: Turn, week: Date, saved: Board, position: Size) -> Tile {
  progress = saved.squares[position].progress
  offered = Move.all.filter(move => moves.refusal(saved, position, move, turn) is none)
  may_want = turn.role is :child and progress is :open
  doer = if offered.has(:claim) { some(turn.user_id) } else { progress.holder() }
  lines = lines_at_stake(saved, position, turn.is_this_week)
  Tile {
    square: shown.square(owners, week, saved, position),
    is_in_won_line: saved.is_in_won_line(position),
    moves: offered,
    why_not_claim: if may_want { moves.refusal(saved, position, :claim, turn) } else { none },
    finishes: lines.map(line => Finish {
      line,
      side: saved.side,
      treat: saved.prizes[line].treat,
      winners: who_wins_most(owners.players(), saved, [line]),
      would_win: doer.map(child => hints.has_partner(saved, child, line)),
    }),
    best_winners: if lines.is_empty() {
      none
    } else {
      who_wins_most(owners.players(), saved, lines)
    },
  }
}

// Outside its week nobody else can claim a square, so only what its holder would win is at stake.
fn lines_at_stake(saved: Board, position: Size, is_this_week: Bool) -> List<Size> {
  holder = saved.squares[position].progress.holder()
  grid.lines(saved.side).filter(line => {
    hints.would_finish(saved, position, line)
      and (is_this_week or (holder is some(child) and hints.has_partner(saved, child, line)))
  })
}

fn who_wins_most(players: [Child], saved: Board, lines: [Size]) -> Winners {
  wins = Map.of(
    players,
    child => (child.id, lines.count(line => hints.has_partner(saved, child.id, line))),
  )
  most = wins.values().max() else 0
  if most == 0 { return :only([]) }
  best = players.filter(child => wins.get(child.id) == most)
  if best.size == players.size {
    :anyone
  } else {
    :only(best.map(child => Text(child.profile.name)))
  }
}
