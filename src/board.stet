// One week's board, as it's saved. Wins aren't saved but worked out from the squares, so the two
// can't disagree.
import ../share/chore_limits { Limits }
import ../share/grid { Side }

// This has to fit in a square.
pub type Label = Text
  where not it.is_blank() and it.char_count() <= 40, "Fill this in, with up to 40 characters."

pub type Chore = Label
pub type Treat = Label

pub type Note = Text where it.char_count() <= 200, "Keep the note to 200 characters."

// Each case has room for one child at most, so no square can have two holders.
pub type Progress =
  | open
  | claimed(child: Text)
  | ready(child: Text, at: Moment)
  | sent_back(child: Text, note: Note)
  | approved(child: Text, at: Moment)

// The child who has this square and hasn't finished it. It's finished once it's approved.
pub fn Progress.holder(self) -> Text? {
  // The rules and the moves both call this, so no other proof would notice a mistake in it.
  claim (result is none) == (self is :open or self is :approved(_, _))
  claim if self is :claimed(child) | :ready(child, _) | :sent_back(child, _) { result == child }

  match self {
    :claimed(child) | :ready(child, _) | :sent_back(child, _) => child
    :open | :approved(_, _) => none
  }
}

pub fn Progress.done_by(self) -> Text? {
  if self is :approved(child, _) { child } else { none }
}

pub data Square { chore: Chore, limits: Limits = Limits {}, progress: Progress = :open }
pub data Prize { treat: Treat, is_given: Bool = false }

// There's a prize for each line.
pub data Board { side: Side, squares: List<Square>, prizes: List<Prize> }
  where squares.size == grid.square_count(side) and prizes.size == grid.line_count(side)

pub fn Board.held_by(self, child: Str) -> Size? {
  @squares.find_where(square => square.progress.holder() == child)
}

pub fn Board.is_untouched(self) -> Bool { @squares.all(square => square.progress is :open) }

pub fn Board.done_by(self, position: Size) -> Text? { @squares[position].progress.done_by() }

pub fn Board.crosses(self, line: Int, position: Int) -> Bool { grid.crosses(@side, line, position) }

pub fn Board.positions_in(self, line: Int) -> List<Size> {
  grid.positions(@side).filter(position => @crosses(line, position))
}

pub fn Board.is_complete(self, line: Int) -> Bool {
  every position in 0..@squares.size {
    not @crosses(line, position) or @done_by(position) is not none
  }
}

// A line wins when all of its squares are approved, and two different children did some of them.
pub fn Board.is_won(self, line: Int) -> Bool {
  @is_complete(line) and any one in 0..@squares.size {
    any other in 0..@squares.size {
      @crosses(line, one) and @crosses(line, other) and @done_by(one) != @done_by(other)
    }
  }
}

pub fn Board.won_lines(self) -> List<Size> {
  // Each line that has won is listed once, so its treat is owed once.
  claim every line: Size { result.has(line) == (line < @prizes.size and @is_won(line)) }
  claim every i in 1..result.size { result[i - 1] < result[i] }

  grid.lines(@side).filter(line => @is_won(line))
}

pub fn Board.is_in_won_line(self, position: Size) -> Bool {
  any line in 0..@prizes.size { @crosses(line, position) and @is_won(line) }
}

pub proof fn a_shared_line_wins(board: Board, line: Int, one: Size, other: Size) {
  require every position, square in board.squares {
    if board.crosses(line, position) { square.progress is :approved(_, _) }
  }

  require one < board.squares.size and board.crosses(line, one)
  require other < board.squares.size and board.crosses(line, other)
  require board.squares[one].progress is :approved(child, _)
    and board.squares[other].progress is :approved(helper, _)
    and child != helper
  claim board.is_won(line)
}

pub proof fn nobody_wins_alone(board: Board, line: Int, child: Text) {
  claim if board.is_won(line) {
    any position in 0..board.squares.size {
      board.crosses(line, position)
        and board.squares[position].progress is :approved(helper, _)
        and helper != child
    }
  }
}

pub proof fn no_win_before_every_approval(board: Board, line: Int, position: Size) {
  claim if board.is_won(line) and position < board.squares.size and board.crosses(line, position) {
    board.squares[position].progress is :approved(_, _)
  }
}
