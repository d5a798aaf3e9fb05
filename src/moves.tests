import ./board { sketched }

pub fn turn_of(user_id: Str) -> Turn {
  role: Role = if user_id == "mom" { :parent } else { :child }
  Turn {
    user_id,
    role,
    children: [],
    now: Moment.epoch(),
    today: :wednesday,
    is_this_week: true,
    holds_on_another_board: false,
  }
}

// The moves that can be made on the first square.
fn offered(current: Board, turn: Turn) -> List<Move> {
  Move.all.filter(move => refusal(current, 0, move, turn) is none)
}

// What a parent, the child m and the child l can each do with the first square.
fn everyones_moves(current: Board) -> List<Text> {
  ["mom", "m", "l"].map(id => offered(current, turn_of(id)).map(move => Text(move.name)).join(" "))
}

test "each person has just their own moves at each stage" {
  expect everyones_moves(sketched(". . . / . . . / . . .")) == ["", "claim", "claim"]
  expect everyones_moves(sketched("m . . / . . . / . . .")) == ["release", "mark_ready release", ""]
  expect everyones_moves(sketched("M . . / . . . / . . .")) == ["reopen", "", ""]

  ready = sketched("m? . . / . . . / . . .")
  expect everyones_moves(ready) == ["release approve send_back", "release", ""]
  expect everyones_moves(make(ready, 0, :send_back, turn_of("mom")))
    == ["release", "mark_ready release", ""]
}

test "a square that's sent back stays with its child, who gets the credit in the end" {
  var current = sketched("m? . . / . . . / . . .")
  current = make(current, 0, :send_back, turn_of("mom"), "Under the bed too")
  expect current.squares[0].progress == :sent_back("m", "Under the bed too")
  current = make(current, 0, :mark_ready, turn_of("m"))
  expect make(current, 0, :approve, turn_of("mom")) == sketched("M . . / . . . / . . .")
}

test "a child can't claim a second square until the first is approved" {
  expect offered(sketched(". . . / . . . / . . {each("m", "m?")}"), turn_of("m")).is_empty()
  expect offered(sketched(". . . / . l . / . . M"), turn_of("m")) == [:claim]

  busy = Turn { ..turn_of("m"), holds_on_another_board: true }
  expect offered(sketched(". . . / . . . / . . ."), busy).is_empty()
}

test "after its week a square can be finished, but not claimed" {
  late = Turn { ..turn_of("m"), is_this_week: false }
  expect offered(sketched(". . . / . . . / . . ."), late).is_empty()
  expect offered(sketched("m . . / . . . / . . ."), late) == [:mark_ready, :release]
}

test "a square can be reopened unless it's in a winning line" {
  expect offered(sketched("M M M / L A L / . . ."), turn_of("mom")) == [:reopen]
  expect offered(sketched("M M M / . L . / . . M"), turn_of("mom")).is_empty()
}

test "a square's limits stop a claim, and no other move" {
  var current = sketched("{each(".", "m", "m?", "M")} . . / . . . / . . .")
  unlimited = everyones_moves(current)
  is_free = current.is_untouched()

  current.squares[0].limits = Limits { children: ["m"], days: [:monday, :wednesday] }
  expect everyones_moves(current) == if is_free { ["", "claim", ""] } else { unlimited }
  current.squares[0].limits.days = [:tuesday, :thursday]
  expect everyones_moves(current) == if is_free { ["", "", ""] } else { unlimited }
}
