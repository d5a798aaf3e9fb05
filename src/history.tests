import test_tabs { css }
import server/scenarios { wait }
import ./helpers/parkers { Parkers, finish, get_ready, the_parkers }
import ./helpers/people { founder }
import ./helpers/sample_plans { next_monday, plan_week }
import ./main { play }

with scenarios, test_tabs

test "the history adds up the weeks so far, and leaves out the one to come" {
  play(() => {
    Parkers { mom, mia, leo, ava } = the_parkers()
    finish(mom, mia, ["Dishes", "Beds", "Cat", "Trash"])
    finish(mom, leo, ["Toys"])
    wait(7 * 24h)
    plan_week(mom, next_monday)
    plan_week(mom, next_monday.plus_days(7) else never)
    finish(mom, leo, ["Socks", "Cat"], next_monday)
    get_ready(ava, "Toys", next_monday)

    tab = ava.open_tab("/history")
    expect tab.texts(css(".totals dd")) == ["2", "7", "1"]
    expect tab.texts(css(".tally p")) == ["Mia 4 chores", "Leo 3 chores", "Ava 0 chores"]
    expect tab.texts(css("tbody :is(th, td)")).join(" | ")
      == "Mar 8 – Mar 14, 2027 | 🐸 Leo 2 | 2 of 9 | 0 | Mar 1 – Mar 7, 2027 | 🦊 Mia 4, 🐸 Leo 1 | 5 of 9 | 1"
    tab.click("Mar 1 – Mar 7, 2027")
    expect tab.is_visible("This week is over") and tab.is_visible("Toys: Leo did it")
  })
}

test "a new family's history says what will be there" {
  play(() => {
    tab = founder("Mom").open_tab("/history")
    expect tab.texts(css(".totals dd")) == ["0", "0", "0"]
    expect tab.is_visible("Each week will be listed here once it has a board.")
  })
}
