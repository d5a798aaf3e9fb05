import server/access_test { Customer }
import server/scenarios
import ./account { joined, signed_in }
import ./board { Treat }
import ./children { child_of }
import ./families { founder }
import ./main { play }
import ./plans { Plan, plan_week, small_plan }

// This finds each export by itself, and fails if one lets anyone see or change another family's
// data.
test "each route keeps families apart" with scenarios {
  set_time_limit(5m)
  access_test.run(play, set_up_family, [
    :shared("/_calls/account/join"), :shared("/_calls/reset/*"),
  ])
}

// This lists what a child may use, so that a route that's added later is refused too.
const not_for_children = """
  /_calls/* except /_calls/account/* /_calls/reset/* /_calls/session /_calls/sign_out
  /_calls/families/me /_calls/weeks/*
  """

// This is called for each of two families, on one server.
fn set_up_family(name: Str) -> Customer {
  signed_out = joined("old-{name}")
  expect signed_out.post("/_calls/sign_out", "").status() == 204
  parent = founder(name)
  child = child_of(parent, "kid-{name}")
  plan_week(parent, plan: Plan { ..small_plan(), treats: List.filled(8, Treat("{name} pie")) })
  Customer {
    people: [parent, signed_in(name), copy child],
    refused: [(signed_out, "/_calls/families/*"), (child, not_for_children)],
  }
}
