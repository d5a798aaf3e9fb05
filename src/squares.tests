import tasks
import server/scenarios { anonymous, kill, start, wait }
import ./helpers/parkers { Parkers, board_of, finish, get_ready, seen, the_parkers }
import ./helpers/people { founder, joined }
import ./helpers/sample_plans { next_monday, plan_week, small_plan }
import ./main { play }
import ./plans

with scenarios

test "three children race for one square, and just one gets it" {
  play(() => {
    Parkers { mom, mia, leo, ava } = the_parkers()
    simulate(only: [], () => {
      (children, claiming) = ([mia, leo, ava], Server.squares.claim(seen(mom, "Cat")))
      replies = tasks.map_index(3, i => children[i].post_call(claiming))
      winner = replies.find_where(reply => reply.status() == 200) else panic("nobody got it")
      expect seen(mom, "Cat").value.child?.name == ["Mia", "Leo", "Ava"][winner]
      expect replies.count(reply => reply.contains("Someone else got that square first.")) == 2
    })
  })
}

test "a child who claims three squares at once gets just one" {
  play(() => {
    mia = the_parkers().mia
    simulate(only: [], () => {
      claims = ["Cat", "Beds", "Toys"].map(chore => Server.squares.claim(seen(mia, chore)))
      replies = tasks.map_index(3, i => mia.post_call(claims[i]))
      expect replies.count(reply => reply.contains("You already have a square.")) == 2
      expect board_of(mia).tiles.count(tile => tile.square.stage is :claimed) == 1
    })
  })
}

test "the server refuses the moves that the page doesn't offer" {
  play(() => {
    Parkers { mom, mia, leo, .. } = the_parkers()
    get_ready(mia, "Cat")
    cat = seen(mom, "Cat")
    expect mia.send(Server.squares.approve(cat)) fails e
      and e.message == "Only a parent can do that."
    expect leo.send(Server.squares.send_back(cat, "")) fails e
      and e.message == "Only a parent can do that."
    expect leo.send(Server.squares.release(cat)) fails e
      and e.message == "That's someone else's square."
    expect leo.send(Server.squares.reopen(cat)) fails e
      and e.message == "Only a parent can do that."
    expect mom.send(Server.squares.claim(seen(mom, "Beds"))) fails e and e.kind is :forbidden
    expect mom.send(Server.squares.approve(seen(mom, "Beds"))) fails e and e.kind is :forbidden
    expect leo.send(Server.squares.claim(Seen.of(ShownSquare { ..cat.value, position: 9 }))) fails e
      and e.kind is :not_found

    expect anonymous().send(Server.squares.approve(cat)) fails e and e.kind is :signed_out
    expect joined("drifter").send(Server.squares.approve(cat)) fails e and e.code == "no_family"
    expect founder("neighbor").send(Server.squares.approve(cat)) fails e and e.kind is :not_found
    expect seen(mom, "Cat").value == cat.value
  })
}

test "nobody claims a chore that was renamed, or approves work that they haven't seen" {
  play(() => {
    Parkers { mom, mia, leo, .. } = the_parkers()
    beds = seen(mia, "Beds")
    var harder = small_plan()
    harder.chores[1].text = "Clear the attic"
    plan_week(mom, plan: harder)
    expect mia.send(Server.squares.claim(beds)) fails e and e.code == "changed_elsewhere"

    get_ready(mia, "Cat")
    mias_work = seen(mom, "Cat")
    mia.send(Server.squares.release(mias_work))
    get_ready(leo, "Cat")
    expect mom.send(Server.squares.approve(mias_work)) fails e and e.code == "changed_elsewhere"
  })
}

test "a square from last week is still a child's one square, and can still win its line" {
  play(() => {
    Parkers { mom, mia, leo, .. } = the_parkers()
    plan_week(mom, next_monday)
    claiming_next = Server.squares.claim(seen(mia, "Toys", next_monday))
    expect mia.send(claiming_next) fails e and e.message.contains("this week's board")
    finish(mom, leo, ["Dishes", "Beds"])
    get_ready(mia, "Cat")

    wait(7 * 24h)
    expect leo.send(Server.squares.claim(seen(leo, "Toys"))) fails e
      and e.message.contains("this week's board")
    expect mia.send(claiming_next) fails e and e.message.starts_with("You already have a square.")
    _ = mom.send(Server.squares.approve(seen(mom, "Cat")))
    expect board_of(mom).lines[0].outcome is :won
    mia.send(claiming_next)
  })
}

test "a plan can be revised around what's claimed and won, but not over it" {
  play(() => {
    Parkers { mom, mia, leo, .. } = the_parkers()
    finish(mom, leo, ["Dishes", "Beds"])
    finish(mom, mia, ["Cat"])
    var plan = small_plan()
    (plan.chores[8].text, plan.treats[1]) = ("Mop", "Circus")
    plan_week(mom, plan: plan)
    expect board_of(mia).lines[0].outcome is :won and board_of(mia).lines[1].treat == "Circus"

    plan.treats[0] = "Broccoli"
    expect plan_week(mom, plan: plan) fails e
      and e.message == "“Pizza” has been won, so it has to stay."
    plan.chores[2].text = "Dog"
    expect plan_week(mom, plan: plan) fails e and e.message.starts_with("“Cat” has been claimed")

    larger = plans.Plan {
      side: 4,
      chores: List.filled(16, plan.chores[0]),
      treats: List.filled(10, plan.treats[0]),
    }

    expect plan_week(mom, plan: larger) fails e and e.message.ends_with("its size can't change.")
  })
}

test "a winning approval is saved once, even if the server crashes or its disk fails" {
  play(() => {
    Parkers { mom, mia, leo, .. } = the_parkers()
    finish(mom, leo, ["Dishes", "Beds"])
    get_ready(mia, "Cat")
    same_call = mom.with_header("idempotency-key", "winning-approval")
    approving = Server.squares.approve(seen(mom, "Cat"))
    _ = simulate(() => same_call.post_call(approving))
    _ = same_call.send(approving)
    kill()
    start([])
    expect mom.send(approving) fails e and e.message == "That square is already done."
    expect board_of(mia).lines.count(line => line.outcome is :won) == 1
  })
}
