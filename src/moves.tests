import ./helpers/sketches { sketched, turn_of }

// The moves that can be made on the first square.
fn offered(current: Board, turn: Turn) -> List<Move> {
  Move.all.filter(move => refusal(current, 0, move, turn) is none)
}

// What a parent, the child m and the child l can each do with the first square.
fn everyones_moves(current: Board) -> List<Text> {
  ["mom", "m", "l"].map(id => offered(current, turn_of(id)).map(move => Text(move.name)).join(" "))
}

test "each person has just their own moves at each stage" {
  expect everyones_moves(sketched(". . . / . . . / . . .")) == ["", "claim", "claim"]
  expect everyones_moves(sketched("m . . / . . . / . . .")) == ["release", "mark_ready release", ""]
  expect everyones_moves(sketched("M . . / . . . / . . .")) == ["send_back reopen", "", ""]

  ready = sketched("m? . . / . . . / . . .")
  expect everyones_moves(ready) == ["release approve send_back", "release", ""]
  expect everyones_moves(make(ready, 0, :send_back, turn_of("mom")))
    == ["release", "mark_ready release", ""]
}

test "a square that's sent back stays with its child, who gets the credit in the end" {
  var current = sketched("m? . . / . . . / . . .")
  current = make(current, 0, :send_back, turn_of("mom"), "Under the bed too")
  expect current.squares[0].progress == :sent_back("m", "Under the bed too")
  current = make(current, 0, :mark_ready, turn_of("m"))
  expect make(current, 0, :approve, turn_of("mom")) == sketched("M . . / . . . / . . .")
}

test "a child can't claim a second square until the first is approved" {
  expect offered(sketched(". . . / . . . / . . {each("m", "m?")}"), turn_of("m")).is_empty()
  expect offered(sketched(". . . / . l . / . . M"), turn_of("m")) == [:claim]

  busy = Turn { ..turn_of("m"), busy_elsewhere: ["m"] }
  expect offered(sketched(". . . / . . . / . . ."), busy).is_empty()
}

test "after its week a square can be finished, but not claimed" {
  late = Turn { ..turn_of("m"), is_this_week: false }
  expect offered(sketched(". . . / . . . / . . ."), late).is_empty()
  expect offered(sketched("m . . / . . . / . . ."), late) == [:mark_ready, :release]
}

test "an approved square can be sent back or reopened unless it's in a winning line" {
  expect offered(sketched("M M M / L A L / . . ."), turn_of("mom")) == [:send_back, :reopen]
  expect offered(sketched("M M M / . L . / . . M"), turn_of("mom")).is_empty()
}

test "an approved square goes back to the child who did it, and no other square changes" {
  current = sketched("M L . / l? M . / . . .")
  var expected = copy current
  expected.squares[0].progress = :sent_back("m", "Look under the bed")
  turn = Turn { ..turn_of("mom"), is_this_week: each(true, false), busy_elsewhere: ["a"] }
  expect make(current, 0, :send_back, turn, "Look under the bed") == expected
}

test "an approved square isn't sent back to a child who has another, or who was removed" {
  mom = turn_of("mom")
  expect offered(sketched("M . . / . . . / . . {each("m", "m?")}"), mom) == [:reopen]
  expect offered(sketched("M . . / . . . / . . ."), Turn { ..mom, busy_elsewhere: ["m"] })
    == [:reopen]
  expect offered(sketched("A . . / . . . / . . ."), mom) == [:reopen]
}

test "a square's limits stop a claim, and no other move" {
  var current = sketched("{each(".", "m", "m?", "M")} . . / . . . / . . .")
  unlimited = everyones_moves(current)
  is_free = current.is_untouched()

  current.squares[0].limits = Limits { children: ["m"], days: [:monday, :wednesday] }
  expect everyones_moves(current) == if is_free { ["", "claim", ""] } else { unlimited }
  current.squares[0].limits.days = [:tuesday, :thursday]
  expect everyones_moves(current) == if is_free { ["", "", ""] } else { unlimited }
}
