// The largest board, on a phone that's 390 pixels wide.
import test_tabs { BrowserTab, css }
import server/scenarios
import ./board { Treat }
import ./helpers/parkers { Parkers, finish, get_ready, limit, limits_for, seen, the_parkers }
import ./helpers/pauses { let_screens_catch_up, press }
import ./helpers/people { partner_of }
import ./helpers/planner { planner_of }
import ./helpers/sample_plans { plan_week }
import ./main { play }
import ./plans { Plan, PlannedChore }
import ./squares

with scenarios, test_tabs

const chores: [Str] = [
  "Empty the dishwasher",
  "Sort the recycling",
  "Unpack the groceries",
  "Vacuum the stairs",
  "Wipe the counters",
  "Clean the bathroom",
  "Fold the laundry",
  "Polish the mirrors",
  "Take out the trash",
  "Water the plants",
  "Sweep the kitchen",
  "Pack the lunches",
  "Help cook dinner",
  "Dust the shelves",
  "Line up the shoes",
  "Make the beds",
  "Walk the dog",
  "Feed the pet",
  "Brush the cat",
  "Wash the car",
  "Match the socks",
  "Rake the leaves",
  "Tidy the books",
  "Finish homework",
  "Put every last toy back where it belongs",
]

const treats: List<Treat> = [
  "Trampoline afternoon",
  "Pancake breakfast",
  "Stickers",
  "Bowling",
  "Hot chocolate",
  "Aquarium",
  "Choose what the whole family has for tea",
  "Extra screen time",
  "Marshmallows",
  "Roller skating",
  "A new comic",
  "Planetarium",
]

// Every square is for two children, on three days.
fn crowded_board() -> Parkers {
  parkers = the_parkers()
  Parkers { mom, mia, leo, .. } = parkers
  limits = [
    limits_for(mom, ["Mia", "Leo"], [:monday, :wednesday, :saturday]),
    limits_for(mom, ["Mia", "Ava"], [:monday, :thursday, :sunday]),
    limits_for(mom, ["Leo", "Ava"], [:tuesday, :wednesday, :friday]),
  ]

  plan_week(mom, plan: Plan {
    side: 5,
    chores: List.filled_by(25, at => PlannedChore {
      text: chores[at],
      limits: limits[if at < 9 { 0 } else { at % 3 }],
    }),
    treats,
  })

  finish(mom, mia, chores[..4])
  finish(mom, leo, chores[4..9])
  get_ready(mia, chores[12])
  parkers
}

fn on_a_phone(take tab: BrowserTab) -> BrowserTab {
  tab.resize(390, 844)
  tab
}

test "the board fits a phone, and each treat's name is there to read" {
  set_time_limit(2m)
  play(() => {
    Parkers { mom, leo, .. } = crowded_board()
    tab = on_a_phone(each(mom, leo).open_tab("/"))
    expect tab.texts(css(".treat-names b")) == treats.map(treat => Text(treat))
    expect tab.texts(css(".named-won small")) == ["Row 1"]
    expect tab.count(css(".tile .limit")) == 32  // The nine approved squares show none.
    expect not tab.overflows_horizontally(
      css("html, .bingo, .tile .chore, .limit, .flag, .treat-names li")
    )

    tab.resize(1200, 800)
    expect tab.texts(css(".treat-names b")) == [] and tab.texts(css(".bingo .treat")).size == 12
  })
}

test "an approved square shows who did it, and its limits only when it's tapped" {
  set_time_limit(2m)
  play(() => {
    Parkers { mom, mia, .. } = the_parkers()
    limit(mom, "Dishes", ["Mia", "Leo"], [:monday, :wednesday])
    finish(mom, mia, ["Dishes"])
    tab = on_a_phone(mom.open_tab("/"))
    expect tab.texts(css(".tile-approved > *")) == ["🧼", "Dishes", "🦊", "Mia"]
    expect tab.attribute(css(".tile-approved"), "aria-description") is none
    tab.click("Dishes: Mia did it")
    expect tab.texts(css(".limits")) == ["For Mia and Leo, on Monday or Wednesday"]
    tab.click("Close")

    mom.send(Server.squares.send_back(seen(mom, "Dishes"), ""))
    let_screens_catch_up()
    expect tab.texts(css(".tile .limit")) == ["🦊🐸", "Mon Wed"]
  })
}

test "the planner fits a phone" {
  set_time_limit(2m)
  play(() => {
    tab = on_a_phone(planner_of(crowded_board().mom))
    expect tab.count(css(".who-and-when .limit")) == 50
    expect not tab.overflows_horizontally(css("html, .chores, .chore, textarea, .who-and-when"))
    expect tab.bounding_boxes(css("textarea")).all(box => box.width >= 150)

    tab.click("Who and when: Row 5, column 5")
    expect not tab.overflows_horizontally(css("html, dialog, .choice"))
  })
}

test "another parent's changes to the whole board are brought into view, and fit a phone" {
  set_time_limit(2m)
  play(() => {
    mom = the_parkers().mom
    tab = on_a_phone(planner_of(partner_of(mom, "Dad")))
    tab.click("Shuffle")
    limits = limits_for(mom, ["Mia", "Leo", "Ava"], [:monday, :wednesday, :saturday])
    longest = PlannedChore { text: "W".repeat(40), limits }
    plan_week(mom, plan: Plan { side: 5, chores: List.filled(25, longest), treats })
    let_screens_catch_up()
    press(tab, "Save the board")
    expect tab.count(css(".clash li")) == 9 and tab.count(css(".their-changes li")) == 1 + 16 + 12
    expect 50.0 <= tab.bounding_box(css(".their-changes")).y <= 100.0  // under the top bar
    expect not tab.overflows_horizontally(css("html, .alert"))
  })
}
