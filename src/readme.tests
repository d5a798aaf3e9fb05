// README.md's "Winning a first treat", step by step, in one browser.
import test_tabs { BrowserTab, css, open_tab }
import server/scenarios { checkpoint }
import ./helpers/pauses { press }
import ./helpers/people { mailed_code }
import ./main { play }

with scenarios, test_tabs

const password = "purple pancake"

fn become(tab: BrowserTab, login: Str) {
  tab.click(css("[aria-label^='Menu for']"))
  tab.click("Sign out")
  tab.type("Username or email", login)
  tab.type("Password", password)
  tab.click("Sign in")
}

fn do_chore(tab: BrowserTab, username: Str, chore: Str) {
  become(tab, username)
  for button in ["{chore}: Up for grabs", "I'll do it!", "It's ready!"] { press(tab, button) }
}

test "a new family wins a first treat as README.md shows" {
  set_time_limit(2m)
  play(() => {
    (tab, since) = (open_tab("/"), checkpoint())
    tab.click("Create an account")
    tab.type("Email", "mom@example.com")
    tab.type("Password", password)
    tab.click("Join")
    tab.type("Code", mailed_code("mom", since))
    tab.click("Join")
    tab.type("Family name", "The Parkers")
    tab.type("What the children call you", "Mom")
    tab.click("Start")

    tab.click("Family")
    for name in ["Mia", "Leo"] {
      tab.click("Add a child")
      tab.type("Name", name)
      tab.type("Username", name.lower_ascii())
      tab.type("Password", password)
      press(tab, "Add")
    }

    tab.click("Board")
    tab.click("Plan the board")
    for at, chore in ["Dishes", "Beds", "Cat"] { tab.type("Row 1, column {at + 1}", chore) }
    tab.type("Treat for Row 1", "Pizza")
    tab.click("Fill the blanks with ideas")
    tab.click("Save the board")

    do_chore(tab, "mia", "Dishes")
    do_chore(tab, "leo", "Beds")
    become(tab, "mom@example.com")
    for chore in ["Dishes", "Beds"] { press(tab, "Approve {chore}") }
    expect tab.texts(css(".glowing :is(.chore, .flag)")) == ["Cat", "Anyone wins!"]

    do_chore(tab, "mia", "Cat")
    become(tab, "mom@example.com")
    tab.click("Approve Cat")
    expect tab.texts(css(".cheer")) == ["Bingo! Pizza"]
    tab.click("Treats")
    tab.click("Mark Pizza as given")
    expect tab.texts(css(".enjoyed h3")) == ["Pizza"]
  })
}
