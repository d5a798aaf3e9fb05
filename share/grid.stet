// The shape of a board. Its squares are numbered from 0, in reading order. So are its lines, with
// the rows first, then the columns, and then the two diagonals.

pub type Side = Int where 3 <= it <= 5, "A board has 3, 4 or 5 squares a side."

pub const sides: List<Side> = [3, 4, 5]
pub const max_squares = 25

// From left to right, one diagonal falls and the other rises.
pub type Direction = row(Int) | column(Int) | falling | rising

pub fn square_count(side: Side) -> Size { side * side }
pub fn line_count(side: Side) -> Size { 2 * side + 2 }

pub fn positions(side: Side) -> List<Size> { List.filled_by(square_count(side), at => at) }
pub fn lines(side: Side) -> List<Size> { List.filled_by(line_count(side), line => line) }

pub fn direction(side: Side, line: Int) -> Direction {
  if line < side { return :row(line) }
  if line < 2 * side { return :column(line - side) }
  if line == 2 * side { :falling } else { :rising }
}

pub fn crosses(side: Side, line: Int, position: Int) -> Bool {
  (row, column) = (position / side, position % side)
  match direction(side, line) {
    :row(wanted) => row == wanted
    :column(wanted) => column == wanted
    :falling => row == column
    :rising => row + column == side - 1
  }
}

pub fn line_name(side: Side, line: Int) -> Text {
  match direction(side, line) {
    :row(row) => "Row {row + 1}"
    :column(column) => "Column {column + 1}"
    :falling => "Down diagonal"
    :rising => "Up diagonal"
  }
}
