// Grown-ups and children for scenes to act as.
import calls { Edit, Seen }
import test_tabs { BrowserTab }
import server/scenarios {
  Checkpoint, Reply, TestClient, anonymous, as_user, becomes_true, checkpoint, last_as_reply,
}
import ../../share/mascots { Mascot }
import ../account
import ../children { ListedChild, Login }
import ../families
import ../family { Profile, Username }
import ../parents

// ## Accounts

// `Server.FILE.NAME(…)` makes the call that the page would. A client's `send` sends it and returns
// the result, or fails as it would on the page. `post_call` returns the whole reply.
pub fn joined(name: Str) -> TestClient {
  since = checkpoint()
  _ = post_join(name, none)
  as_user(name).with_login(post_join(name, mailed_code(name, since)))
}

pub fn post_join(name: Str, code: Text?) -> Reply {
  anonymous().post_call(Server.account.join("{name}@example.com", "a-password", code))
}

// Returns the code in the newest mail to them, which starts with that or with a link that ends in
// it.
pub fn mailed_code(name: Str, since: Checkpoint) -> Text {
  to_them: Text = "MAIL {name.lower_ascii()}@example.com"
  expect becomes_true(20s, () => not since.outgoing_calls(to_them).is_empty())
  line = copy last_as_reply(since.outgoing_calls(to_them)).body.lines()[0]
  Text(line.cut('#').1 else line)
}

pub fn signed_in(name: Str) -> TestClient {
  signing_in = Server.account.sign_in("{name}@example.com", "a-password")
  as_user(name).with_login(anonymous().post_call(signing_in))
}

pub fn join_by_form(tab: BrowserTab, name: Str) {
  tab.click("Create an account")
  tab.type("Email", "{name}@example.com")
  tab.type("Password", "a-password")
  since = checkpoint()
  tab.click("Join")
  tab.type("Code", mailed_code(name, since))
  tab.click("Join")
}

pub fn sign_in_by_form(tab: BrowserTab, name: Str, password: Str) {
  tab.type("Username or email", "{name}@example.com")
  tab.type("Password", password)
  tab.click("Sign in")
}

// ## Parents

// Returns a parent who has just started a family.
pub fn founder(name: Str, time_zone: Str = "UTC") -> TestClient {
  parent = joined(name)
  parent.send(Server.families.start(time_zone, "{name}'s family", name))
  parent
}

pub fn partner_of(parent: TestClient, name: Str) -> TestClient {
  partner = joined(name)
  partner.send(Server.parents.accept(parent.send(Server.parents.invite()), name))
  partner
}

pub fn id_of(parent: TestClient) -> Text {
  parent.send(Server.families.roster()).parents.first_where(it => it.is_me)?.id else never
}

// ## Children

// Adds a child, and signs them in.
pub fn child_of(parent: TestClient, name: Str, mascot: Mascot = :fox) -> TestClient {
  username = name.lower_ascii()
  _ = parent.send(Server.children.add(Profile { name, mascot }, username, "a-password"))
  as_user(name).with_login(anonymous().post_call(Server.account.sign_in(username, "a-password")))
}

pub fn signed_in_child(username: Str, password: Str) -> TestClient {
  as_user(username).with_login(anonymous().post_call(Server.account.sign_in(username, password)))
}

pub fn can_sign_in(login: Str, password: Str) -> Bool {
  anonymous().post_call(Server.account.sign_in(login, password)).status() == 200
}

pub fn listed_child(parent: TestClient, name: Str) -> ListedChild {
  listed = parent.send(Server.families.roster()).players
  listed.first_where(child => child.profile.name == name) else panic("no such child")
}

pub fn set_username(parent: TestClient, name: Str, username: Username) {
  child = listed_child(parent, name)
  _ = parent.send(
    Server.children.change_username(child.id, username_edit(child.username, username))
  )
}

pub fn username_edit(was: Username, now: Username) -> Edit<Login> {
  Edit.of(Login { username: was }, Login { username: now })
}

pub fn remove_child(parent: TestClient, name: Str) {
  parent.send(Server.children.remove(Seen.of(listed_child(parent, name))))
}
