import calls { Seen }
import test_tabs { css, open_tab }
import server/scenarios
import ./children
import ./helpers/people { child_of, founder, join_by_form, listed_child }
import ./helpers/sample_plans { plan_week }
import ./main { play }

test "a new grown-up starts a family" with scenarios, test_tabs {
  play(() => {
    tab = open_tab("/")
    join_by_form(tab, "ann")
    tab.type("Family name", "The Parkers")
    tab.type("What the children call you", "Mom")
    tab.click("Start")
    tab.click("Family")
    expect tab.has_text(css("main"), "The Parkers") and tab.is_visible("Menu for Mom")
  })
}

test "nobody starts a second family" with scenarios {
  play(() => {
    expect founder("ann").send(Server.families.start("UTC", "Another", "Ann")) fails e
      and e.message == "You're already in a family."
  })
}

test "a parent renames the family, and picks a time zone that exists" with scenarios, test_tabs {
  play(() => {
    mom = founder("Mom", "Mars/Olympus")
    tab = mom.open_tab("/family")
    expect tab.value("Time zone") == "UTC"
    tab.type("Family name", "The Parkers")
    tab.type("Time zone", "oslo")
    tab.click("Europe/Oslo")
    tab.click("Save settings")
    saved = mom.send(Server.families.roster()).settings
    expect saved == Settings { name: "The Parkers", time_zone: "Europe/Oslo" }

    moving = Edit.of(saved, Settings { ..saved, time_zone: "Mars/Olympus" })
    expect mom.send(Server.families.change_settings(moving)) fails e
      and e.message == "Choose a time zone from the list."
  })
}

test "a family can be deleted once only one parent is left in it" with scenarios, test_tabs {
  play(() => {
    mom = founder("Mom")
    plan_week(mom)
    _ = child_of(mom, "Mia")
    expect mom.send(Server.families.delete()) fails e and e.kind is :forbidden

    mom.send(Server.children.remove(Seen.of(listed_child(mom, "Mia"))))
    tab = mom.open_tab("/family")
    tab.click("Delete this family")
    tab.click("Yes, delete")
    expect tab.is_visible("Start your family")
  })
}
