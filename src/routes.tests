// The store keeps each save's reply for a day, to answer a repeat, and anyone can get an account.
import calls { Edit, Seen }
import server/scenarios { wait }
import ../share/chore_limits { Day, Limits }
import ./families
import ./helpers/parkers { board_of, finish, get_ready, seen }
import ./helpers/people { child_of, founder, remove_child, signed_in }
import ./helpers/sample_plans {
  chores_of, monday, numbered_plan, plan_week, saved_plan, small_plan,
}
import ./main { play }
import ./plans

with scenarios

test "one account can't fill the server by saving over and over" {
  set_time_limit(5m)
  play(() => {
    pest = founder("pest")
    plan_week(pest)
    again = Server.plans.save(monday, Edit.of(some(small_plan()), some(small_plan())))
    for _ in 2..2000 { _ = pest.send(again) }
    expect pest.post_call(again).status() == 429
    expect signed_in("pest").post_call(again).status() == 429

    plan_week(founder("neighbor"))
    wait(25h)
    _ = pest.send(again)
  })
}

test "the largest family can play a whole board in a day, with every chore sent back twice" {
  set_time_limit(5m)
  play(() => {
    (mom, plan) = (founder("Mom"), numbered_plan(5))
    team = List.filled_by(29, i => child_of(mom, "kid{i}"))
    plan_week(mom, plan: plan)
    for at, chore in chores_of(plan) {
      get_ready(team[at], chore)
      for _ in 0..2 {
        mom.send(Server.squares.send_back(seen(mom, chore), "Once more"))
        team[at].send(Server.squares.mark_ready(seen(mom, chore)))
      }

      _ = mom.send(Server.squares.approve(seen(mom, chore)))
    }

    for line in mom.send(Server.treats.shelf()).owed {
      mom.send(Server.treats.set_given(Seen.of(line), true))
    }

    expect mom.send(Server.treats.shelf()).enjoyed.size == 12
  })
}

test "the largest family can have the longest note sent back on every approved square at once" {
  set_time_limit(5m)
  play(() => {
    (mom, plan) = (founder("Mom"), numbered_plan(5))
    team = List.filled_by(29, i => child_of(mom, "kid{i}"))
    plan_week(mom, plan: plan)
    note = "🧸".repeat(200)

    // Each goes back before the next is done, so that no line wins.
    for at, chore in chores_of(plan) {
      finish(mom, team[at], [chore])
      mom.send(Server.squares.send_back(seen(mom, chore), note))
    }

    for at, tile in board_of(mom).tiles {
      expect tile.square.child?.name == "kid{at}" and tile.square.note == note
    }
  })
}

test "the largest family can choose every child and every day for each square of the largest board" {
  set_time_limit(5m)
  play(() => {
    mom = founder("Mom")
    team = List.filled_by(29, i => child_of(mom, "kid{i}"))
    ids = mom.send(Server.families.roster()).players.map(child => child.id)
    var plan = numbered_plan(5)
    for edit chore in plan.chores {
      chore.limits = Limits { children: ids, days: Day.all.map(day => day) }
    }

    plan_week(mom, plan: plan)
    get_ready(team[28], "Job 24")

    // This request is the largest, since it has the plan both as it was and as it is.
    plan.chores[0].text = "Mop"
    plan_week(mom, plan: plan)
    expect saved_plan(mom) == plan

    // Family lists each child's square, and a removal sends one back.
    for at in 1..24 { get_ready(team[at], "Job {at}") }
    expect mom.send(Server.families.roster()).players.count(it => it.held is not none) == 24
    remove_child(mom, "kid28")
    expect seen(mom, "Job 24").value.stage is :open
  })
}
