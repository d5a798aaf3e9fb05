import tasks
import test_tabs { css }
import server/scenarios { wait }
import ./board { Treat }
import ./helpers/parkers { Parkers, board_of, finish, the_parkers }
import ./helpers/pauses { let_screens_catch_up, press }
import ./helpers/sample_plans { monday, next_monday, plan_week, small_plan }
import ./main { play }
import ./plans { Plan }

with scenarios

test "one approval wins two treats, which are cheered once and kept until they're given"
    with test_tabs {
  play(() => {
    Parkers { mom, mia, leo, ava } = the_parkers()
    finish(mom, mia, ["Dishes", "Beds"])
    finish(mom, leo, ["Plants", "Sweep"])
    watching = mia.open_tab("/")
    finish(mom, ava, ["Cat"])
    let_screens_catch_up()
    expect watching.texts(css(".cheer")) == ["Bingo! Pizza and Games"]
    wait(10s)  // That cheer is over by then.
    finish(mom, ava, ["Table"])
    let_screens_catch_up()
    expect watching.count(css(".cheer")) == 0
    watching.click("Treats")
    expect watching.texts(css(".owed h3, .owed p"))
      == ["Pizza", "Won by Mia and Ava", "Games", "Won by Leo and Ava"]
    expect watching.count(css(".coupon button")) == 0
    watching.close()

    wait(14 * 24h)
    tab = mom.open_tab("/treats")
    press(tab, "Mark Games as given")
    expect tab.texts(css(".owed h3")) == ["Pizza"] and tab.texts(css(".enjoyed h3")) == ["Games"]
    tab.click("Undo giving Games")
    expect tab.texts(css(".owed h3")) == ["Pizza", "Games"]
  })
}

test "a treat isn't given for a line that's unfinished, was done alone or doesn't exist" {
  play(() => {
    Parkers { mom, mia, .. } = the_parkers()
    finish(mom, mia, ["Dishes", "Beds", "Cat"])
    lines = board_of(mom).lines
    for line in [lines[0], lines[3], ShownLine { ..lines[0], number: 8 }] {
      expect mom.send(Server.treats.set_given(Seen.of(line), true)) fails e
        and e.message == "That treat hasn't been won."
    }

    expect mia.send(Server.treats.shelf()).owed.is_empty()
  })
}

test "a treat is given only by a parent, and only once even if two requests race" {
  play(() => {
    Parkers { mom, mia, leo, .. } = the_parkers()
    finish(mom, mia, ["Dishes", "Beds"])
    finish(mom, leo, ["Cat"])
    simulate(only: [], () => {
      giving = Server.treats.set_given(Seen.of(board_of(mom).lines[0]), true)
      expect mia.send(giving) fails e and e.message == "Only a parent can do that."
      replies = tasks.map_index(2, _ => mom.post_call(giving))
      expect replies.count(reply => reply.contains("That treat has already been given.")) == 1
      expect mom.send(Server.treats.shelf()).enjoyed.size == 1
    })
  })
}

test "the oldest treat that's owed comes first, and the latest that was given" {
  play(() => {
    Parkers { mom, mia, leo, .. } = the_parkers()
    plan_week(mom, next_monday)
    for week in [monday, next_monday] {
      finish(mom, mia, ["Dishes", "Beds"], week)
      finish(mom, leo, ["Cat"], week)
      wait(7 * 24h)
    }

    owed = mom.send(Server.treats.shelf()).owed
    expect owed.map(line => line.week) == [monday, next_monday]
    for line in owed { mom.send(Server.treats.set_given(Seen.of(line), true)) }
    expect mom.send(Server.treats.shelf()).enjoyed.map(line => line.week) == [next_monday, monday]
  })
}

test "a parent can undo giving an old treat, however many have been given since" with test_tabs {
  play(() => {
    Parkers { mom, mia, leo, .. } = the_parkers()
    plan_week(mom, next_monday, Plan { ..small_plan(), treats: List.filled(8, Treat("Candy")) })
    for week in [monday, next_monday] {
      finish(mom, mia, ["Dishes", "Beds", "Plants", "Toys", "Sweep"], week)
      finish(mom, leo, ["Cat", "Trash", "Socks", "Table"], week)
      wait(7 * 24h)
    }

    owed = mom.send(Server.treats.shelf()).owed
    expect owed.size == 16
    for line in owed[1..] { mom.send(Server.treats.set_given(Seen.of(line), true)) }

    tab = mom.open_tab("/treats")
    press(tab, "Mark Pizza as given")
    expect tab.count(css(".owed h3")) == 0 and tab.count(css(".enjoyed h3")) == 12
    tab.click("Show 4 earlier treats")
    tab.click("Undo giving Pizza")
    expect tab.texts(css(".owed h3")) == ["Pizza"] and tab.count(css(".enjoyed h3")) == 15
  })
}
