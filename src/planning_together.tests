// Two parents have the planner open at once. Mom saves first.
import test_tabs { BrowserTab, css }
import server/scenarios { TestClient, wait }
import ./main { play }
import ./parkers { Foursome, limits_for, the_foursome }
import ./planning_limits { choose }
import ./plans { PlannedChore, monday, saved_plan, small_plan }

with scenarios, test_tabs

fn planner_of(parent: TestClient) -> BrowserTab { parent.open_tab("/plan/{monday}") }

fn press(tab: BrowserTab, button: Str) {
  tab.click(button)
  wait(1s)
}

test "changes to different squares and treats are all kept, with no choice to make" {
  play(() => {
    Foursome { mom, dad, .. } = the_foursome()
    (hers, his) = (planner_of(mom), planner_of(dad))
    his.type("Row 3, column 3", "Mop")
    his.type("Treat for Up diagonal", "Farm")
    if each(false, true) { his.set_network(:offline) }
    choose(hers, "Row 1, column 1", ["Mia", "Friday"])
    hers.type("Treat for Row 1", "Circus")
    hers.click("Save the board")
    wait(1m)

    his.set_network(:ok)
    press(his, "Save the board")
    expect not his.is_visible("Keep mine")
    expect his.texts(css(".their-changes li"))
      == ["Row 1, column 1: “Dishes”. For Mia, on Friday", "Treat for Row 1: “Circus”"]
    press(his, "Save the board")

    var both = small_plan()
    both.chores[0].limits = limits_for(mom, ["Mia"], [:friday])
    (both.chores[8].text, both.treats[0], both.treats[7]) = ("Mop", "Circus", "Farm")
    expect saved_plan(mom) == both and his.address() == "/week/{monday}"
  })
}

test "a parent who changed the same square is shown the other's, and chooses one of them whole" {
  play(() => {
    Foursome { mom, dad, .. } = the_foursome()
    (hers, his) = (planner_of(mom), planner_of(dad))
    his.type("Row 3, column 3", "Mop")
    if each(false, true) { his.set_network(:offline) }
    hers.type("Row 3, column 3", "Dust")
    choose(hers, "Row 3, column 3", ["Leo", "Saturday"])
    hers.click("Save the board")
    wait(1m)

    his.set_network(:ok)
    dust = PlannedChore { text: "Dust", limits: limits_for(mom, ["Leo"], [:saturday]) }
    for _ in 0..2 {
      press(his, "Save the board")
      expect his.texts(css(".clash li")) == ["Row 3, column 3: “Dust”. For Leo, on Saturday"]
      expect saved_plan(mom).chores[8] == dust
    }

    answer = each("Use theirs", "Keep mine")
    press(his, answer)
    press(his, "Save the board")
    var chosen = small_plan()
    chosen.chores[8] = if answer == "Use theirs" { dust } else { PlannedChore { text: "Mop" } }
    expect saved_plan(mom) == chosen and his.address() == "/week/{monday}"
  })
}
