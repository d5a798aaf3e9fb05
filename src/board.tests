import bytes { Bytes }
import codec
import ./helpers/sketches { sketched }

fn won_lines(sketch: Str) -> List<Size> { sketched(sketch).won_lines() }

test "a line needs every square approved, and two children" {
  expect won_lines("M M L / . . . / . . .") == [0]
  expect won_lines("M M M / L . . / . . .").is_empty()
  expect won_lines("M L {each(".", "a", "a?")} / . . . / . . .").is_empty()
  expect won_lines(". . . / . . . / . . .").is_empty()
}

test "columns and diagonals win too, on a board of any size" {
  expect won_lines("M . L / M A . / L . M") == [3, 6, 7]
  expect won_lines(". . . M / . . M . / . M . . / L . . .") == [9]
  expect won_lines("M L M . / . . . . / . . . . / . . . .").is_empty()
}

type Mark = Int where 0 <= it <= 4

test "wins agree with a count of each line's children" (picks: [Mark; 9]) {
  marks = picks.map(pick => ["M", "L", "A", "m?", "."][pick])
  lines = [[0, 1, 2], [3, 4, 5], [6, 7, 8], [0, 3, 6], [1, 4, 7], [2, 5, 8], [0, 4, 8], [2, 4, 6]]
  won = won_lines("{marks[..3].join(" ")} / {marks[3..6].join(" ")} / {marks[6..].join(" ")}")
  for line, positions in lines {
    found = Set.of(positions.map(position => Text(marks[position])))
    expect won.has(line) == (found.size >= 2 and not found.has("m?") and not found.has("."))
  }
}

data Row { board: Board }
Row is Bytes

// The release before limits wrote these bytes.
const before_limits = "gbkRg/EGGRTkSakCToXDrcJ0oEFtAEdDaG9yZSAwwnSgQW0AR0Nob3JlIDHAlxdHQ2hvcmUgMsJ0oEFsAEdDaG9yZSAzwJcXR0Nob3JlIDTAlxdHQ2hvcmUgNcJ0oEFsAEdDaG9yZSA2wvqmQWEAR0Nob3JlIDfAlxdHQ2hvcmUgOKgCA29d2wBHVHJlYXQgMABHVHJlYXQgMQBHVHJlYXQgMgBHVHJlYXQgMwBHVHJlYXQgNABHVHJlYXQgNQBHVHJlYXQgNgBHVHJlYXQgNwM="

test "a board from before limits opens with none, and with the same holders and wins" {
  opened = bytes.try_decode<Row>(codec.from_base64(before_limits) else never)?.board else never
  expect opened == sketched("M M . / L . . / L a? .") and opened.won_lines() == [3]
  expect opened.squares.all(square => square.limits.children is none and square.limits.days is none)
}
