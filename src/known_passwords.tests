// A parent who has left may still know the children's passwords.
import test_tabs { BrowserTab, css }
import server/scenarios { kill, start }
import ./children { can_sign_in, child_of, set_username }
import ./main { play }
import ./parkers { Foursome, the_foursome }
import ./families

with scenarios, test_tabs

fn marked(tab: BrowserTab) -> List<Text> {
  rows = tab.texts(css(".children li")).filter(row => row.contains("Needs a new password"))
  tab.texts(css(".children b")).filter(name => rows.any(row => row.contains(name)))
}

const reason = "A parent has left"

test "a parent's leaving comes with a warning, and marks each child until their password is set" {
  play(() => {
    Foursome { mom, dad, leo, .. } = the_foursome()
    is_leaving = each(false, true)
    asked = (if is_leaving { dad } else { mom }).open_tab("/family")
    expect marked(asked) == [] and not asked.has_text(css("main"), reason)
    asked.click(if is_leaving { "Leave this family" } else { "Remove Dad" })
    expect asked.has_text(css("dialog"), "children's passwords")
    asked.click("Yes")

    tab = mom.open_tab("/family")
    expect marked(tab) == ["Mia", "Leo"] and tab.has_text(css("main"), reason)
    expect can_sign_in("mia", "a-password") and can_sign_in("leo", "a-password")
    expect leo.send(Server.families.me()).name == "Leo"

    tab.click("Options for Leo")
    tab.click("Set a new password")
    tab.type("Password", "purple pancake")
    tab.click("Set password")
    expect marked(tab) == ["Mia"]
    set_username(mom, "Mia", "mia.p")
    _ = child_of(mom, "Ava")
    kill()
    start([])
    tab.reload()
    expect marked(tab) == ["Mia"] and tab.texts(css(".children b")) == ["Mia", "Leo", "Ava"]
  })
}
