// Every week so far, and each child's part in them.
import extra/data_table
import ../../src/history { WeekResult }
import ./layout { FamilyLayout }
import ./team { Team }
import ./week_words

view HistoryScreen() at "/history" in FamilyLayout {
  live so_far = await Server.history.all()

  <title>"History"</title>
  <h1>"History"</h1>
  <div class="panels">
    <section class="panel">
      <h2>"All together"</h2>
      <dl class="totals">
        <div><dt>"Weeks played"</dt><dd>"{@so_far.weeks.size}"</dd></div>
        <div><dt>"Chores done"</dt><dd>"{@so_far.weeks.sum(week => week.approved)}"</dd></div>
        <div><dt>"Treats won"</dt><dd>"{@so_far.weeks.sum(week => week.wins)}"</dd></div>
      </dl>
    </section>
    <Team tallies={@so_far.tallies}/>
  </div>
  <WeekTable weeks={@so_far.weeks}/>
}

view WeekTable(weeks: List<WeekResult>) {
  live columns = [
    data_table.column("monday", "Week"),
    data_table.column("team", "The team", sortable: false, cell_class: "wrap"),
    data_table.column("approved", "Chores done"),
    data_table.column("wins", "Treats won"),
  ]
  live table = data_table.table(weeks, week => "{week.monday}", @columns, default_sort: "-monday")

  <data_table.Table
    table={@table}
    label="Weeks"
    empty="Each week will be listed here once it has a board."
  >
    view cell(week, field) {
      match field {
        "monday" => <a class="row-link" href="/week/{week.monday}">
          "{week_words.dates_of(week.monday)}, {week_words.sunday_of(week.monday).year}"
        </a>
        "approved" => "{week.approved} of {week.squares}"
        else => "{@table.cell_text(week, field)}"
      }
    }
  </data_table.Table>
  if weeks.size > 10 { <data_table.Footer table={@table}/> }
}
