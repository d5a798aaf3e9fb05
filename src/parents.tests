import tasks
import test_tabs { BrowserTab, css, open_tab }
import server/scenarios { becomes_true, move_clock, wait }
import ./families
import ./helpers/pauses { let_screens_catch_up }
import ./helpers/people { child_of, founder, id_of, join_by_form, joined, partner_of }
import ./main { play }

with scenarios

test "a newcomer follows a parent's link, creates an account and joins" with test_tabs {
  play(() => {
    mom = founder("Mom").open_tab("/family")
    mom.click("Invite another parent")
    link = mom.value("Invitation link")
    dad = open_tab("/join#{link.cut_text("/join#").1 else never}", browser: "phone")
    join_by_form(dad, "dad")
    expect dad.is_visible("Join Mom's family")
    dad.type("What the children call you", "Dad")
    dad.click("Join as a parent")
    expect dad.address() == "/" and dad.is_visible("Plan the board")
    let_screens_catch_up()
    expect mom.texts(css(".parents b")) == ["Mom", "Dad"]

    mom.click("Remove Dad")
    mom.click("Yes")
    expect becomes_true(5s, () => dad.is_visible("Start your family"))
  })
}

test "a link stops working once it's used, replaced or a week old, or when a parent leaves" {
  play(() => {
    mom = founder("Mom")
    dad = partner_of(mom, "Dad")
    code = dad.send(Server.parents.invite())
    match each("used", "replaced", "old", "left") {
      "used" => joined("gran").send(Server.parents.accept(code, "Gran"))
      "replaced" => _ = mom.send(Server.parents.invite())
      "old" => wait(7 * 24h)
      else => mom.send(Server.parents.remove(id_of(dad)))
    }

    expect joined("late").send(Server.parents.accept(code, "Late")) fails e
      and e.message == "That invitation doesn't work any more. Ask for a new link."
  })
}

test "a child can't invite or remove a parent, or use a link to become one" {
  play(() => {
    mom = founder("Mom")
    mia = child_of(mom, "Mia")
    expect mia.send(Server.parents.invite()) fails e and e.kind is :forbidden
    expect mia.send(Server.parents.remove(id_of(mom))) fails e
      and e.message == "Only a parent can do that."
    expect mia.send(Server.parents.accept(mom.send(Server.parents.invite()), "Boss")) fails e
      and e.message == "You're already in a family."
  })
}

test "if two parents remove each other or both leave at once, one is left" {
  play(() => {
    are_leaving = each(true, false)
    mom = founder("Mom")
    both = [partner_of(mom, "Dad"), mom]
    ids = both.map(parent => id_of(parent))
    simulate(only: [], () => {
      _ = tasks.map_index(
        2,
        i => both[i].post_call(Server.parents.remove(ids[if are_leaving { i } else { 1 - i }])),
      )
      expect both.count(parent => parent.post_call(Server.families.me()).status() == 200) == 1
    })
  })
}

test "a link gives way to the invite button once another parent makes one" with test_tabs {
  play(() => {
    mom = founder("Mom")
    (hers, his) = (mom.open_tab("/family"), partner_of(mom, "Dad").open_tab("/family"))
    let_screens_catch_up()
    for tab in [hers, his] { tab.click("Invite another parent") }
    expect becomes_true(5s, () => hers.is_visible("Invite another parent"))
    expect not hers.is_visible("Invitation link")
    joined("gran").send(Server.parents.accept(shown_code(his), "Gran"))
  })
}

fn shown_code(tab: BrowserTab) -> Text {
  link = tab.value("Invitation link")
  Text(link.cut('#').1 else never)
}

test "a link is on show for just as long as it works" with test_tabs {
  play(() => {
    mom = founder("Mom")
    dad = partner_of(mom, "Dad")
    tab = mom.open_tab("/family")
    tab.click("Invite another parent")
    code = shown_code(tab)
    match each(
      "used",
      "replaced",
      "replaced by her",
      "old",
      "nearly old",
      "left",
      "swapped",
      "child",
    ) {
      "used" => joined("gran").send(Server.parents.accept(code, "Gran"))
      "replaced" => _ = dad.send(Server.parents.invite())
      "replaced by her" => _ = mom.send(Server.parents.invite())
      "old" => move_clock(7 * 24h)
      "nearly old" => move_clock(7 * 24h - 5m)
      "left" => dad.send(Server.parents.remove(id_of(dad)))
      "swapped" => {
        tab.set_network(:offline)
        joined("gran").send(Server.parents.accept(code, "Gran"))
        dad.send(Server.parents.remove(id_of(dad)))
        tab.set_network(:ok)
      }
      else => _ = child_of(mom, "Mia")
    }

    wait(10s)  // A page that was offline, or whose clock has jumped, takes longer to catch up.
    works = joined("late").post_call(Server.parents.inviting_family(code)).status() == 200
    expect tab.is_visible("Invitation link") == works
    expect tab.is_visible("Invite another parent") == not works

    if not works { tab.click("Invite another parent") }
    wait(10s)  // The new link has to outlast several refreshes.
    joined("next").send(Server.parents.accept(shown_code(tab), "Next"))
  })
}
