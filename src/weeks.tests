import test_tabs { BrowserTab, css }
import server/scenarios { becomes_true, wait }
import ./helpers/parkers { Parkers, the_parkers }
import ./helpers/people { child_of, founder }
import ./helpers/sample_plans { monday, next_monday, plan_week }
import ./main { play }

with scenarios

fn heading(tab: BrowserTab) -> List<Text> { tab.texts(css(".week hgroup > *")) }

test "a child's page shows the board once it's planned, with each treat at its line's end"
    with test_tabs {
  play(() => {
    mom = founder("mom")
    tab = child_of(mom, "Mia").open_tab("/")
    expect tab.is_visible("There's no board yet") and not tab.is_visible("Plan the board")

    plan_week(mom)
    expect becomes_true(5s, () => tab.is_visible("0 of 9 chores done · 0 treats won"))
    expect tab.texts(css(".bingo .chore, .bingo .treat")).join(" ")
      == "Zoo Dishes Beds Cat Pizza Trash Socks Plants Movie Toys Table Sweep Park Cookies Swim Games Pancakes"
    expect tab.is_visible("Mar 1 – Mar 7 · 7 days left") and not tab.is_visible("Edit the board")
  })
}

test "a new parent is pointed to adding children and planning" with test_tabs {
  play(() => {
    tab = founder("mom").open_tab("/")
    expect tab.is_visible("Add your children")
    tab.click("Later week")
    tab.click("Plan the board")
    expect tab.address() == "/plan/2027-03-08"
  })
}

test "next week's board takes over on Monday" {
  play(() => {
    mom = founder("mom")
    plan_week(mom)
    plan_week(mom, next_monday)
    expect mom.send(Server.weeks.get(next_monday)).when is :to_come
    wait(6 * 24h)
    expect mom.send(Server.weeks.get(none)).when == :this_week(1)

    wait(15h)
    week = mom.send(Server.weeks.get(none))
    expect week.monday == next_monday and week.earlier == monday and week.when == :this_week(7)
    last = mom.send(Server.weeks.get(monday))
    expect last.when is :past and not last.may_plan and last.earlier is none
  })
}

test "a week's heading says when it is" with test_tabs {
  play(() => {
    Parkers { mom, mia, .. } = the_parkers()
    plan_week(mom, next_monday)
    tab = mia.open_tab("/")
    expect heading(tab) == ["This week", "Mar 1 – Mar 7 · 7 days left"]
    tab.click("Later week")
    expect heading(tab) == ["Next week", "Mar 8 – Mar 14 · opens on Monday"]
    expect tab.is_visible("Cat: Not claimed")
    tab.close()

    wait(6 * 24h)
    on_sunday = mia.open_tab("/")
    expect heading(on_sunday) == ["This week", "Mar 1 – Mar 7 · last day!"]
    on_sunday.close()

    wait(24h)
    on_monday = mia.open_tab("/")
    on_monday.click("Earlier week")
    expect heading(on_monday) == ["Mar 1 – Mar 7", "This week is over"]
    expect on_monday.is_visible("Cat: Not claimed")
  })
}

test "a week far away has no board" {
  play(() => {
    mom = founder("mom")
    for day in ["0000-01-01", "0001-01-01", "2027-02-28", "9999-12-31"] {
      expect mom.send(Server.weeks.get(Date.parse(day) else continue)) fails e
        and e.kind is :not_found
    }
  })
}
