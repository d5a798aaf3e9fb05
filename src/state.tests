// These tests break each rule in `State.rules` on purpose. The mutations never do, so nothing else
// would notice if a rule were weakened or removed.
import ./family { Parent, Settings }

fn parkers() -> Family {
  Family {
    settings: Settings { name: "The Parkers", time_zone: "UTC" },
    parents: [Parent { id: "mom", name: "Mom" }],
  }
}

fn passes_rules(user_id: Str, before: State, after: State) -> Bool {
  var tx = saved_state.fake_tx(user_id, Moment.epoch())
  saved_state.run_rules(before, after, edit tx)
  tx.broken_rule is none
}

fn may_save_family(user_id: Str, was: Family, now: Family) -> Bool {
  var before = State {}
  before.families.put("parkers", Private("parkers", was))
  var after = copy before
  after.families.put("parkers", Private("parkers", now))
  passes_rules(user_id, before, after)
}

test "only a parent changes their family" {
  var larger = parkers()
  larger.parents.push(Parent { id: "dad", name: "Dad" })
  expect may_save_family("mom", parkers(), larger)
  expect not may_save_family(each("dad", "mia", ""), parkers(), larger)
}
