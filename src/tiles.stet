// A square, with what else one viewer is told about it.
import time { Date }
import ./board { Board }
import ./family { Family }
import ./moves { Move, Turn }
import ./shown { ShownSquare }

pub data Tile {
  square: ShownSquare,
  is_in_won_line: Bool,
  moves: List<Move>,
  why_not_claim: Text?,  // for a child who can't have a free square
}

pub fn tile(owners: Family, turn: Turn, week: Date, saved: Board, position: Size) -> Tile {
  may_want = turn.role is :child and saved.squares[position].progress is :open
  Tile {
    square: shown.square(owners, week, saved, position),
    is_in_won_line: saved.is_in_won_line(position),
    moves: Move.all.filter(move => moves.refusal(saved, position, move, turn) is none),
    why_not_claim: if may_want { moves.refusal(saved, position, :claim, turn) } else { none },
  }
}
