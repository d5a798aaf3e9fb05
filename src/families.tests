import test_tabs { css, open_tab }
import server/scenarios { TestClient }
import ./account { join_by_form, joined }
import ./main { play }

// Returns a parent who has just started a family.
pub fn founder(name: Str, time_zone: Str = "UTC") -> TestClient {
  parent = joined(name)
  parent.send(Server.families.start(time_zone, "{name}'s family", name))
  parent
}

test "a new grown-up starts a family" with scenarios, test_tabs {
  play(() => {
    tab = open_tab("/")
    join_by_form(tab, "ann")
    tab.type("Family name", "The Parkers")
    tab.type("What the children call you", "Mom")
    tab.click("Start")
    tab.click("Family")
    expect tab.has_text(css("main"), "The Parkers") and tab.is_visible("Menu for Mom")
  })
}

test "nobody starts a second family" with scenarios {
  play(() => {
    expect founder("ann").send(Server.families.start("UTC", "Another", "Ann")) fails e
      and e.message == "You're already in a family."
  })
}
