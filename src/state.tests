// These tests break each rule in `State.rules` on purpose. The mutations never do, so nothing else
// would notice if a rule were weakened or removed.
import ../share/chore_limits { Limits }
import ./family { Child, Invitation, Parent, Profile, Settings }
import ./helpers/sample_plans { monday, next_monday }
import ./helpers/sketches { sketched }

fn parkers() -> Family {
  Family {
    settings: Settings { name: "The Parkers", time_zone: "UTC" },
    parents: [Parent { id: "mom", name: "Mom" }],
    children: ["m", "l"].map(id => Child {
      id,
      profile: Profile { name: id, mascot: :fox },
      username: "kid",
    }),
  }
}

fn moment(text: Str) -> Moment { time.parse(text) else panic("that isn't a time") }

const midweek = moment("2027-03-03T12:00:00Z")

fn passes_rules(user_id: Str, before: State, after: State, at: Moment = midweek) -> Bool {
  var tx = saved_state.fake_tx(user_id, at)
  saved_state.run_rules(before, after, edit tx)
  tx.broken_rule is none
}

fn may_save_family(user_id: Str, was: Family?, now: Family?) -> Bool {
  var before = State {}
  if was is some(saved) { before.families.put("parkers", Private("parkers", saved)) }
  var after = copy before
  after.families.remove("parkers")
  if now is some(changed) { after.families.put("parkers", Private("parkers", changed)) }
  passes_rules(user_id, before, after)
}

test "only a parent changes their family" {
  var renamed = parkers()
  renamed.settings.name = "The Porkers"
  expect may_save_family("mom", parkers(), renamed)
  expect not may_save_family(each("dad", "m", ""), parkers(), renamed)
}

test "nobody becomes a parent without an invitation" {
  var larger = parkers()
  larger.parents.push(Parent { id: each("dad", "m"), name: "Dad" })
  expect not may_save_family(each("mom", "dad", "m", ""), parkers(), larger)
}

fn mom_alone() -> Family { Family { ..parkers(), children: [] } }

fn couple() -> Family {
  Family { ..mom_alone(), parents: ["mom", "dad"].map(id => Parent { id, name: id }) }
}

test "a new family has nobody but its founder" {
  expect may_save_family("mom", none, mom_alone())
  expect not may_save_family(each("dad", ""), none, mom_alone())
  expect not may_save_family("mom", none, each(parkers(), couple()))
}

fn without_m(can_return: Bool = true) -> Family {
  var smaller = parkers()
  smaller.children[0] = Child { ..smaller.children[0], has_left: true, can_return }
  smaller
}

test "a parent can't list someone else's account as their child" {
  with_leaver = without_m()
  var swapped = parkers()
  swapped.children[0].id = "neighbor"
  expect not may_save_family("mom", parkers(), swapped)
  expect not may_save_family("mom", each(mom_alone(), with_leaver), parkers())
  expect may_save_family("mom", parkers(), with_leaver)
}

test "a child isn't listed under a username that their account doesn't have" {
  var renamed = parkers()
  renamed.children[0].username = "another"
  expect not may_save_family("mom", parkers(), renamed)
}

test "a child keeps their id, and one who is removed can be brought back" {
  expect not may_save_family("mom", each(parkers(), without_m()), without_m(can_return: false))
  expect not may_save_family("mom", without_m(can_return: false), without_m())
  expect not may_save_family("mom", each(parkers(), without_m()), mom_alone())

  var swapped = without_m(), larger = parkers()
  swapped.children[0] = Child {
    ..swapped.children[0],
    id: "neighbor",
    profile: Profile { name: "Sam", mascot: :fox },
  }

  larger.children.push(swapped.children[0])
  expect not may_save_family("mom", without_m(), swapped)
  expect not may_save_family("mom", parkers(), larger)
}

fn may_rename_l(was: Family, name: Str) -> Bool {
  var renamed = copy was
  renamed.children[1].profile.name = name
  may_save_family("mom", was, renamed)
}

test "no child takes the name of one who is present or can be brought back" {
  expect not may_rename_l(each(parkers(), without_m()), each("m", "M"))
  expect may_rename_l(without_m(), "L") and may_rename_l(without_m(can_return: false), "m")
}

test "when a parent leaves, each present child needs a new password" {
  was = Family { ..couple(), children: parkers().children }
  marks = [each(false, true), each(false, true)]
  var now = parkers()
  for at, is_marked in marks { now.children[at].needs_new_password = is_marked }
  expect may_save_family(each("mom", "dad"), was, now) == (marks == [true, true])
}

test "only its last member deletes a family" {
  expect may_save_family("mom", mom_alone(), none)
  expect not may_save_family("dad", mom_alone(), none)
  expect not may_save_family("mom", each(parkers(), couple()), none)
}

test "someone who is invited can add only themselves, once, and in time" {
  invited = Family {
    ..parkers(),
    invitation: Invitation { code_hash: [0; 32], expires: midweek + 1h },
  }

  var larger = parkers()
  larger.parents.push(Parent { id: "dad", name: "Dad" })
  expect may_save_family("dad", invited, larger)
  expect not may_save_family("stranger", invited, larger)
  expect not may_save_family("dad", invited, Family { ..larger, children: [] })
  expect not may_save_family("dad", invited, Family { ..larger, invitation: invited.invitation })

  var promoted = parkers()
  promoted.parents.push(Parent { id: "m", name: "Boss" })
  expect not may_save_family("m", invited, promoted)

  expired = Family { ..invited, invitation: Invitation { code_hash: [0; 32], expires: midweek } }

  expect not may_save_family("dad", expired, larger)
}

fn may_save_board(user_id: Str, was: Board, now: Board) -> Bool {
  var before = State {}
  before.families.put("parkers", Private("parkers", parkers()))
  before.boards.put(("parkers", monday), Private("parkers", was))
  var after = copy before
  after.boards.put(("parkers", monday), Private("parkers", now))
  passes_rules(user_id, before, after)
}

// Who may make this edit, out of a parent, two children and a stranger.
fn who_may(sketch: Str, make_edit: fn(edit Board)) -> List<Text> {
  var edited = sketched(sketch)
  make_edit(edit edited)
  everyone: List<Text> = ["mom", "m", "l", "stranger"]
  everyone.filter(id => may_save_board(id, sketched(sketch), edited))
}

test "only a parent changes the chores and treats" {
  expect who_may(". . . / . . . / . . .", it => it.squares[8].chore = "Nap") == ["mom"]
  expect who_may(". . . / . . . / . . .", it => it.prizes[7].treat = "A pony") == ["mom"]
}

test "no chore changes once it's claimed" {
  expect who_may("{each("m", "m?", "M")} . . / . . . / . . .", it => it.squares[0].chore = "Nap")
    .is_empty()
}

fn some_limit() -> Limits { each(Limits { children: ["m"] }, Limits { days: [:friday] }) }

test "only a parent changes a square's limits, and not while it's held or approved" {
  limits = some_limit()
  expect who_may(". . . / . . . / . . .", it => it.squares[0].limits = limits) == ["mom"]
  taken: Text = "{each("m", "m?", "M")} . . / . . . / . . ."
  expect who_may(taken, it => it.squares[0].limits = limits).is_empty()
  expect who_may(taken, it => it.squares[0] = Square { chore: "Chore 0", limits }).is_empty()
}

test "a begun board keeps its size, or scattered squares could become a winning line" {
  scattered = ". . . M / L M . . / . . . . / . . . ."
  expect who_may(scattered, it => it = sketched(". . . / M L M / . . .")).is_empty()
  untouched = ". . . . / . . . . / . . . . / . . . ."
  expect who_may(untouched, it => it = sketched(". . . / . . . / . . .")) == ["mom"]
}

// Who may turn a board with the first top row into one with the second.
fn who_may_play(was: Str, now: Str) -> List<Text> {
  who_may("{was} / . . . / . . .", it => it = sketched("{now} / . . . / . . ."))
}

test "a child holds at most one unfinished square" {
  expect who_may_play("M . .", "M m .") == ["m"]
  expect who_may_play("m . .", "m m .").is_empty()
  expect who_may_play(". . m?", "m . m?").is_empty()
}

test "the store refuses a child's square on a second board" {
  var saved = State {}
  saved.boards.put(("parkers", monday), Private("parkers", sketched("m? L . / . . . / . . .")))
  next = (Text("parkers"), next_monday)
  expect saved.boards.has_conflict(next, Private("parkers", sketched(". . m / . . . / . . .")))
  expect not saved.boards.has_conflict(next, Private("parkers", sketched(". . l / . . . / . . .")))
}

test "a child claims a free square and marks it ready, and then a parent checks it" {
  expect who_may_play(". . .", "m . .") == ["m"]
  expect who_may_play("m . .", "m? . .") == ["m"]
  expect who_may_play("m? . .", "M . .") == ["mom"]
  expect who_may_play("m . .", ". . .") == ["mom", "m"]
  expect who_may_play("M . .", ". . .") == ["mom"]
}

test "only a parent sends a square back, once it's ready or approved, and to the same child" {
  for (mark, allowed) in [
    ("m?", "mom"), (".", ""), ("m", ""), ("M", "mom"), ("l?", ""), ("L", ""),
  ] {
    senders =
      who_may("{mark} . . / . . . / . . .", it => it.squares[0].progress = :sent_back("m", ""))
    expect senders.join(" ") == allowed
  }
}

test "a square isn't sent back to a child who has another, or out of a winning line" {
  sketch: Text = "{each("M m .", "M . m?", "M L M")} / . . . / . . ."
  expect who_may(sketch, it => it.squares[0].progress = :sent_back("m", "")).is_empty()
}

test "sending a square back changes no other square" {
  was = top_row("{each("M", "m?")} l? .")
  var now = copy was
  now.squares[0].progress = :sent_back("m", "")
  expect may_save_board("mom", was, now)

  match each("freed", "sent back", "retyped") {
    "freed" => now.squares[1].progress = :open
    "sent back" => now.squares[1].progress = :sent_back("l", "")
    else => now.squares[8].chore = "Nap"
  }

  expect not may_save_board("mom", was, now)
}

test "no step is skipped, and no square passes to another child" {
  expect who_may_play(each(". . .", "m . .", "l? . .", "L . ."), "M . .").is_empty()
  expect who_may_play(each("l . .", "l? . .", "L . ."), each("m . .", "m? . .")).is_empty()
}

test "a line wins once, and keeps its treat" {
  expect who_may_play("M M M", "M M .") == ["mom"]
  expect who_may_play("M L M", "M L .").is_empty()
  expect who_may("M L M / . . . / . . .", it => it.prizes[0].treat = "Broccoli").is_empty()
}

test "a treat is only given for a line that has won" {
  expect who_may("M L M / . . . / . . .", it => it.prizes[0].is_given = true) == ["mom"]
  expect who_may("M {each("M", "l?")} M / . . . / . . .", it => it.prizes[0].is_given = true)
    .is_empty()
}

test "a board that has been played is only removed along with its family" {
  var before = State {}
  before.families.put("parkers", Private("parkers", mom_alone()))
  before.boards.put(("parkers", monday), Private("parkers", sketched("M L M / . . . / . . .")))
  var after = copy before
  after.boards.remove(("parkers", monday))
  expect not passes_rules("mom", before, after)
  after.families.remove("parkers")
  expect passes_rules("mom", before, after) and not passes_rules("m", before, after)
}

test "a family's boards are deleted with it" {
  var before = State {}
  before.families.put("parkers", Private("parkers", mom_alone()))
  before.boards.put(("parkers", monday), Private("parkers", top_row("M L M")))
  var after = copy before
  after.families.remove("parkers")
  expect not passes_rules("mom", before, after)
}

// Whether a family in Auckland may save a week's board, when their clocks show `local_time`.
fn may_save_at(local_time: Str, user_id: Str, week: Date, was: Board?, now: Board) -> Bool {
  var before = State {}, owners = parkers()
  owners.settings.time_zone = "Pacific/Auckland"
  before.families.put("parkers", Private("parkers", owners))
  if was is some(saved) {
    before.boards.put(("parkers", week), Private("parkers", saved))
  }

  var after = copy before
  after.boards.put(("parkers", week), Private("parkers", now))
  passes_rules(user_id, before, after, moment("{local_time}+13:00"))
}

fn top_row(row: Str) -> Board { sketched("{row} / . . . / . . .") }

fn may_claim_at(local_time: Str) -> Bool {
  may_save_at(local_time, "m", monday, top_row(". . ."), top_row("m . ."))
}

test "a square is only claimed on this week's board" {
  expect may_claim_at(each("2027-03-01T00:00:00", "2027-03-07T23:59:59"))
  expect not may_claim_at(each("2027-02-28T23:59:59", "2027-03-08T00:00:00", "2999-03-01T12:00:00"))
}

fn limited(row: Str, limits: Limits) -> Board {
  var saved = top_row(row)
  saved.squares[0].limits = limits
  saved
}

test "a child only claims a square that's for them" {
  limits = Limits { children: ["l"] }
  expect may_save_board("l", limited(". . .", limits), limited("l . .", limits))
  expect not may_save_board(
    "m",
    limited(". . .", limits),
    each(limited("m . .", limits), top_row("m . .")),
  )
}

test "a square is only claimed on one of its days, and can be finished on any" {
  limits = Limits { days: [:thursday] }
  (free, held) = (limited(". . .", limits), limited("m . .", limits))
  (early, late) = ("2027-03-03T23:59:59", "2027-03-05T00:00:00")
  expect may_save_at(each("2027-03-04T00:00:00", "2027-03-04T23:59:59"), "m", monday, free, held)
  expect not may_save_at(each(early, late), "m", monday, free, held)
  expect may_save_at(late, "m", monday, held, limited("m? . .", limits))
}

test "a square that's held can still be finished after its week" {
  late = "2027-03-20T12:00:00"
  expect may_save_at(late, "m", monday, top_row("m . ."), top_row(each("m? . .", ". . .")))
  expect may_save_at(late, "mom", monday, top_row("m? . ."), top_row("M . ."))
}

test "only this week and next are planned" {
  var was = some(top_row(". . .")), now = top_row(". . .")
  match each("new", "chore", "limit", "treat") {
    "new" => was = none
    "chore" => now.squares[8].chore = "Nap"
    "limit" => now.squares[8].limits = some_limit()
    else => now.prizes[7].treat = "A pony"
  }

  expect may_save_at(each("2027-02-22T00:00:00", "2027-03-07T23:59:59"), "mom", monday, was, now)
  expect not may_save_at(
    each("2027-02-21T23:59:59", "2027-03-08T00:00:00"),
    "mom",
    monday,
    was,
    now,
  )
  expect not may_save_at("2027-03-02T12:00:00", "mom", monday.plus_days(1) else never, was, now)
}
