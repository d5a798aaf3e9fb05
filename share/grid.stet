// The shape of a board. Its squares are numbered from 0, in reading order. So are its lines, with
// the rows first, then the columns, and then the two diagonals.

pub type Side = Int where 3 <= it <= 5, "A board has 3, 4 or 5 squares a side."

pub const sides: List<Side> = [3, 4, 5]
pub const max_squares = 25

// From left to right, one diagonal falls and the other rises.
pub type Direction = row(Int) | column(Int) | falling | rising

pub fn square_count(side: Side) -> Size { side * side }
pub fn line_count(side: Side) -> Size { 2 * side + 2 }

pub fn positions(side: Side) -> List<Size> { List.filled_by(square_count(side), at => at) }
pub fn lines(side: Side) -> List<Size> { List.filled_by(line_count(side), line => line) }

pub fn direction(side: Side, line: Int) -> Direction {
  if line < side { return :row(line) }
  if line < 2 * side { return :column(line - side) }
  if line == 2 * side { :falling } else { :rising }
}

pub fn crosses(side: Side, line: Int, position: Int) -> Bool {
  (row, column) = (position / side, position % side)
  match direction(side, line) {
    :row(wanted) => row == wanted
    :column(wanted) => column == wanted
    :falling => row == column
    :rising => row + column == side - 1
  }
}

// A line's squares are those that you pass on a straight walk across the board, and no others.
pub proof fn lines_are_straight(side: Side, line: Size, position: Size) {
  require line < line_count(side) and position < square_count(side)
  claim crosses(side, line, position)
    == any steps in 0..side { position == square_along(side, line, steps) }

  // The number of steps is the square's column if the line is a row, and otherwise its row.
  spec taken = if line < side { position % side } else { position / side }
  prove if crosses(side, line, position) { position == square_along(side, line, taken) } by {
    cases side
  }
}

// Where a walk along a line has got to. A step right adds 1, and a step down adds `side`.
spec fn square_along(side: Int, line: Int, steps: Int) -> Int {
  if line < side { return line * side + steps }
  if line < 2 * side { return line - side + steps * side }
  if line == 2 * side { steps * (side + 1) } else { side - 1 + steps * (side - 1) }
}

pub proof fn nothing_is_left_out(side: Side) {
  claim positions(side).size == side * side
    and every i, position in positions(side) { position == i }
  claim lines(side).size == side + side + 2 and every i, line in lines(side) { line == i }
}

pub fn line_name(side: Side, line: Int) -> Text {
  match direction(side, line) {
    :row(row) => "Row {row + 1}"
    :column(column) => "Column {column + 1}"
    :falling => "Down diagonal"
    :rising => "Up diagonal"
  }
}

pub fn square_name(side: Side, position: Int) -> Text {
  "Row {position / side + 1}, column {position % side + 1}"
}
