// A parent who has left may still know the children's passwords.
import calls { Edit }
import test_tabs { BrowserTab, css }
import server/scenarios { TestClient, kill, start }
import ./account
import ./children
import ./families
import ./family { Profile }
import ./helpers/parkers { Foursome, the_foursome }
import ./helpers/people {
  can_sign_in, child_of, id_of, listed_child, partner_of, remove_child, set_username,
}
import ./history
import ./main { play }
import ./parents
import ./treats
import ./weeks

with scenarios, test_tabs

fn marked(tab: BrowserTab) -> List<Text> {
  rows = tab.texts(css(".children li")).filter(row => row.contains("Needs a new password"))
  tab.texts(css(".children b")).filter(name => rows.any(row => row.contains(name)))
}

const reason = "A parent has left"

test "a parent's leaving comes with a warning, and marks each child until their password is set" {
  play(() => {
    Foursome { mom, dad, leo, .. } = the_foursome()
    is_leaving = each(false, true)
    asked = (if is_leaving { dad } else { mom }).open_tab("/family")
    expect marked(asked) == [] and not asked.has_text(css("main"), reason)
    asked.click(if is_leaving { "Leave this family" } else { "Remove Dad" })
    expect asked.has_text(css("dialog"), "children's passwords")
    asked.click("Yes")

    tab = mom.open_tab("/family")
    expect marked(tab) == ["Mia", "Leo"] and tab.has_text(css("main"), reason)
    expect can_sign_in("mia", "a-password") and can_sign_in("leo", "a-password")
    expect leo.send(Server.families.me()).name == "Leo"

    tab.click("Options for Leo")
    tab.click("Set a new password")
    tab.type("Password", "purple pancake")
    tab.click("Set password")
    expect marked(tab) == ["Mia"]
    set_username(mom, "Mia", "mia.p")
    _ = child_of(mom, "Ava")
    kill()
    start([])
    tab.reload()
    expect marked(tab) == ["Mia"] and tab.texts(css(".children b")) == ["Mia", "Leo", "Ava"]
  })
}

test "only a password that a parent sets for that child clears their mark" {
  play(() => {
    Foursome { mom, dad, mia, .. } = the_foursome()
    mom.send(Server.parents.remove(id_of(dad)))
    mom.send(Server.children.set_password(listed_child(mom, "Leo").id, "purple pancake"))
    listed = listed_child(mom, "Mia")
    event =
      each("set", "brought back", "her own", "renamed", "new parent", "set, and another leaves")
    if event.starts_with("set") {
      mom.send(Server.children.set_password(listed.id, "purple pancake"))
    }

    match event {
      "brought back" => {
        remove_child(mom, "Mia")
        mom.send(Server.children.bring_back(listed.id, "mia", "purple pancake"))
      }
      // Whoever knows the old password could do this.
      "her own" => mia.send(Server.account.change_password("a-password", "purple pancake"))
      "renamed" => {
        renamed = Profile { name: "Mia Rose", mascot: :pig }
        _ = mom.send(Server.children.change(listed.id, Edit.of(listed.profile, renamed)))
      }
      "new parent" => _ = partner_of(mom, "Gran")
      "set, and another leaves" => mom.send(Server.parents.remove(id_of(partner_of(mom, "Gran"))))
      else => {}
    }

    tab = mom.open_tab("/family")
    is_cleared = event is "set" | "brought back"
    expect marked(tab).any(name => name.starts_with("Mia")) == not is_cleared
    expect tab.has_text(css("main"), reason) == not is_cleared
  })
}

fn replies_to(child: TestClient) -> List<Text> {
  [
    child.post_call(Server.families.me()),
    child.post_call(Server.weeks.get(none)),
    child.post_call(Server.treats.shelf()),
    child.post_call(Server.history.all()),
  ].map(reply => reply.body)
}

test "a child is told nothing of it" {
  play(() => {
    Foursome { mom, dad, mia, .. } = the_foursome()
    before = replies_to(mia)
    mom.send(Server.parents.remove(id_of(dad)))
    expect replies_to(mia) == before
    expect mia.send(Server.families.roster()) fails e and e.kind is :forbidden
  })
}
