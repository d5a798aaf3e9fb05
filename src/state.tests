// These tests break each rule in `State.rules` on purpose. The mutations never do, so nothing else
// would notice if a rule were weakened or removed.
import ./board { sketched }
import ./family { Child, Invitation, Parent, Profile, Settings }
import ./plans { monday }

fn parkers() -> Family {
  Family {
    settings: Settings { name: "The Parkers", time_zone: "UTC" },
    parents: [Parent { id: "mom", name: "Mom" }],
    children: ["m", "l"].map(id => Child {
      id,
      profile: Profile { name: id, mascot: :fox },
      username: "kid",
    }),
  }
}

fn passes_rules(user_id: Str, before: State, after: State) -> Bool {
  var tx = saved_state.fake_tx(user_id, Moment.epoch())
  saved_state.run_rules(before, after, edit tx)
  tx.broken_rule is none
}

fn may_save_family(user_id: Str, was: Family, now: Family) -> Bool {
  var before = State {}
  before.families.put("parkers", Private("parkers", was))
  var after = copy before
  after.families.put("parkers", Private("parkers", now))
  passes_rules(user_id, before, after)
}

test "only a parent changes their family" {
  var larger = parkers()
  larger.parents.push(Parent { id: "dad", name: "Dad" })
  expect may_save_family("mom", parkers(), larger)
  expect not may_save_family(each("dad", "m", ""), parkers(), larger)
}

test "someone who is invited can add only themselves, once, and in time" {
  invited = Family {
    ..parkers(),
    invitation: Invitation { code_hash: [0; 32], expires: Moment.epoch() + 1h },
  }

  var larger = parkers()
  larger.parents.push(Parent { id: "dad", name: "Dad" })
  expect may_save_family("dad", invited, larger)
  expect not may_save_family("stranger", invited, larger)
  expect not may_save_family("dad", invited, Family { ..larger, children: [] })
  expect not may_save_family("dad", invited, Family { ..larger, invitation: invited.invitation })

  expired = Family {
    ..invited,
    invitation: Invitation { code_hash: [0; 32], expires: Moment.epoch() },
  }

  expect not may_save_family("dad", expired, larger)
}

fn may_save_board(user_id: Str, was: Board, now: Board) -> Bool {
  var before = State {}
  before.families.put("parkers", Private("parkers", parkers()))
  before.boards.put(("parkers", monday), Private("parkers", was))
  var after = copy before
  after.boards.put(("parkers", monday), Private("parkers", now))
  passes_rules(user_id, before, after)
}

// Who may make this edit, out of a parent, two children and a stranger.
fn who_may(sketch: Str, make_edit: fn(edit Board)) -> List<Text> {
  var edited = sketched(sketch)
  make_edit(edit edited)
  everyone: List<Text> = ["mom", "m", "l", "stranger"]
  everyone.filter(id => may_save_board(id, sketched(sketch), edited))
}

test "only a parent changes the chores and treats" {
  expect who_may(". . . / . . . / . . .", it => it.squares[8].chore = "Nap") == ["mom"]
  expect who_may(". . . / . . . / . . .", it => it.prizes[7].treat = "A pony") == ["mom"]
}

test "no chore changes once it's claimed" {
  expect who_may("{each("m", "m?", "M")} . . / . . . / . . .", it => it.squares[0].chore = "Nap")
    .is_empty()
}

// Who may turn a board with the first top row into one with the second.
fn who_may_play(was: Str, now: Str) -> List<Text> {
  who_may("{was} / . . . / . . .", it => it = sketched("{now} / . . . / . . ."))
}

test "a child holds at most one unfinished square" {
  expect who_may_play("M . .", "M m .") == ["m"]
  expect who_may_play("m . .", "m m .").is_empty()
  expect who_may_play(". . m?", "m . m?").is_empty()
}

test "the store refuses a child's square on a second board" {
  var saved = State {}
  saved.boards.put(("parkers", monday), Private("parkers", sketched("m? L . / . . . / . . .")))
  next = (Text("parkers"), plans.next_monday)
  expect saved.boards.has_conflict(next, Private("parkers", sketched(". . m / . . . / . . .")))
  expect not saved.boards.has_conflict(next, Private("parkers", sketched(". . l / . . . / . . .")))
}

test "a child claims a free square and marks it ready, and then a parent checks it" {
  expect who_may_play(". . .", "m . .") == ["m"]
  expect who_may_play("m . .", "m? . .") == ["m"]
  expect who_may_play("m? . .", "M . .") == ["mom"]
  expect who_may_play("m . .", ". . .") == ["mom", "m"]
  expect who_may_play("M . .", ". . .") == ["mom"]
}

test "no step is skipped, and no square passes to another child" {
  expect who_may_play(each(". . .", "m . .", "l? . .", "L . ."), "M . .").is_empty()
  expect who_may_play(each("l . .", "l? . .", "L . ."), each("m . .", "m? . .")).is_empty()
}

test "a line wins once, and keeps its treat" {
  expect who_may_play("M M M", "M M .") == ["mom"]
  expect who_may_play("M L M", "M L .").is_empty()
  expect who_may("M L M / . . . / . . .", it => it.prizes[0].treat = "Broccoli").is_empty()
}

test "a treat is only given for a line that has won" {
  expect who_may("M L M / . . . / . . .", it => it.prizes[0].is_given = true) == ["mom"]
  expect who_may("M {each("M", "l?")} M / . . . / . . .", it => it.prizes[0].is_given = true)
    .is_empty()
}

test "a board that has been played is only removed along with its family" {
  var before = State {}
  before.families.put("parkers", Private("parkers", parkers()))
  before.boards.put(("parkers", monday), Private("parkers", sketched("M L M / . . . / . . .")))
  var after = copy before
  after.boards.remove(("parkers", monday))
  expect not passes_rules("mom", before, after)
  after.families.remove("parkers")
  expect passes_rules("mom", before, after) and not passes_rules("m", before, after)
}
