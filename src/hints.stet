// Which squares would finish a line, and who would have to do them.
import ./board { Board }
import ./moves { Turn }

// Whether this is the only square in the line that isn't approved.
pub fn would_finish(current: Board, position: Size, line: Int) -> Bool {
  current.crosses(line, position) and every other in 0..current.squares.size {
    not current.crosses(line, other) or (current.done_by(other) is none) == (other == position)
  }
}

// Whether a different child has already done part of the line.
pub fn has_partner(current: Board, child: Str, line: Int) -> Bool {
  any position in 0..current.squares.size {
    current.crosses(line, position) and current.done_by(position) is some(other) and other != child
  }
}

// Nothing calls this. It proves that an approval wins just the lines that the hints said it would.
pub fn hints_come_true(current: Board, position: Size, line: Int, turn: Turn) -> Bool
    fails nothing {
  claim result

  if position >= current.squares.size { return true }
  child = current.squares[position].progress.holder() else return true
  approved = moves.make(current, position, :approve, turn) catch _ { return true }
  is_new_win = approved.is_won(line) and not current.is_won(line)
  is_new_win == (would_finish(current, position, line) and has_partner(current, child, line))
}

// A hint is first shown while the square is free. It stays true as that square is claimed, marked
// ready, sent back or given back.
pub proof fn hints_last_until_approval(
  was: Board,
  now: Board,
  position: Size,
  line: Int,
  child: Text,
) {
  require position < was.squares.size and moves.only_progress_differs(was, now, position)
  require was.done_by(position) is none and now.done_by(position) is none
  claim would_finish(now, position, line) == would_finish(was, position, line)
  claim has_partner(now, child, line) == has_partner(was, child, line)
}

// The two proofs above say nothing of a square that's already done.
pub proof fn a_done_square_has_no_hint(current: Board, position: Size, line: Int) {
  require position < current.squares.size and current.squares[position].progress is :approved(_, _)
  claim not would_finish(current, position, line)
}
