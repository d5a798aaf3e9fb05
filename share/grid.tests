fn drawn(side: Side) -> List<Text> {
  lines(side).map(line => {
    on_line = positions(side).filter(position => crosses(side, line, position))
    "{line_name(side, line)}: {on_line.map(position => "{position}").join(" ")}"
  })
}

test "a small board has three rows, three columns and two diagonals" {
  expect drawn(3) == [
    "Row 1: 0 1 2", "Row 2: 3 4 5", "Row 3: 6 7 8",
    "Column 1: 0 3 6", "Column 2: 1 4 7", "Column 3: 2 5 8",
    "Down diagonal: 0 4 8", "Up diagonal: 2 4 6",
  ]
}

test "a larger board's lines reach its edges" {
  expect drawn(4)[7..]
    == ["Column 4: 3 7 11 15", "Down diagonal: 0 5 10 15", "Up diagonal: 3 6 9 12"]
  expect drawn(5)[4..6] == ["Row 5: 20 21 22 23 24", "Column 1: 0 5 10 15 20"]
  expect drawn(5)[10..] == ["Down diagonal: 0 6 12 18 24", "Up diagonal: 4 8 12 16 20"]
}
