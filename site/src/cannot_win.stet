// Warns a parent of the treats that nobody can earn.
import ../../share/chore_limits { Limits }
import ../../share/grid { Side }
import ../../share/prospects { Obstacle, Outlook }
import ./line_icon { LineIcon }

// In the planner, a chore or a treat may be blank.
pub view CannotWin(
  outlook: Outlook,
  side: Side,
  chores: List<Text>,
  limits: List<Limits>,
  treats: List<Text>,
) {
  // With fewer than two children no line can win, and the board says so already.
  if outlook.players.size < 2 { return }

  listed = grid.lines(side)
    .filter_map(line => some((line, try prospects.obstacle(outlook, side, limits, line))))

  if listed.is_empty() { return }
  <section class="panel cannot-win" role="status">
    <h2>"Lines that can't win"</h2>
    for (line, obstacle) in listed key line {
      <p>
        <LineIcon side={side} line={line}/>
        <span>
          <b>
            if treats[line].is_blank() { "No treat yet" } else { {treats[line]} }
          </b>
          <small>"{grid.line_name(side, line)}: {reason(obstacle, outlook, side, chores)}"</small>
        </span>
      </p>
    }
  </section>
}

fn reason(obstacle: Obstacle, outlook: Outlook, side: Side, chores: [Text]) -> Text {
  match obstacle {
    :no_child(at) => "everyone that {chore_name(side, chores, at)} is for has been removed."
    :no_day(at) => "the last day for {chore_name(side, chores, at)} has passed."
    :one_child(id) => {
      only = outlook.players.first_where(child => child.id == id)
        else panic("only a present child can do a square")
      "{only.name} would do it all, and it takes two children."
    }
  }
}

fn chore_name(side: Side, chores: [Text], at: Size) -> Text {
  if chores[at].is_blank() { grid.square_name(side, at).lower_ascii() } else { "“{chores[at]}”" }
}
