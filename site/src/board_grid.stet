// The bingo card. Each line's treat is on a ticket at its end.
import icons { Icon }
import locale
import widgets/menus
import ../../share/grid
import ../../src/shown { ShownLine }
import ../../src/weeks { ShownBoard }
import ./ideas
import ./line_icon { LineIcon }
import ./tile { SquareTile }

pub view BoardGrid(board: ShownBoard, on.choose: Size) {
  live side = board.side
  live done = board.tiles.count(tile => tile.square.stage is :approved)
  live won = board.lines.count(line => line.outcome is :won)

  <section class="bingo side-{@side}" aria-label="The board">
    <div class="score">
      <p>
        <b>"{@done} of {board.tiles.size} chores done"</b>
        " · {@won.with_noun("treat", "treats")} won"
      </p>
      <div class="bar"><div style.width="{100 * @done / board.tiles.size}%"></div></div>
    </div>
    <Ticket line={board.lines[2 * @side + 1]}/>
    for row in 0..@side {
      for tile in board.tiles[row * @side..(row + 1) * @side] key tile.square.position {
        <SquareTile tile={tile} on.click={on.choose(tile.square.position)}/>
      }
      <Ticket line={board.lines[row]}/>
    }
    for line in @side..=2 * @side { <Ticket line={board.lines[line]}/> }
    <TreatNames lines={board.lines}/>
  </section>
}

// For a phone, where a ticket only has room for its picture.
view TreatNames(lines: List<ShownLine>) {
  <ul class="treat-names" aria-label="The treats">
    for line in lines key line.number {
      <li class="named-{line.outcome.name}">
        <LineIcon side={line.side} line={line.number}/>
        <span>
          <small>{grid.line_name(line.side, line.number)}</small>
          <span aria-hidden="true">"{ideas.treat_emoji(line.treat)} "</span>
          <b>{line.treat}</b>
        </span>
      </li>
    }
  </ul>
}

view Ticket(line: ShownLine) {
  live name = grid.line_name(line.side, line.number)

  <div class="slot">
    <menus.Popover
      class="plain ticket ticket-{line.outcome.name}"
      aria-label="{@name}: {line.treat}"
      popup_label={@name}
    >
      view label() {
        <span class="prize" aria-hidden="true">
          <LineIcon side={line.side} line={line.number}/>
          {ideas.treat_emoji(line.treat)}
        </span>
        <span class="treat">{line.treat}</span>
        if line.outcome is :won { <span class="rosette"><Icon name={icons.trophy}/></span> }
      }
      <div class="about">
        <LineIcon side={line.side} line={line.number}/>
        <p><b>"{@name}: {line.treat}"</b><br/>{outcome_words(line)}</p>
      </div>
    </menus.Popover>
  </div>
}

pub fn outcome_words(line: ShownLine) -> Text {
  team = locale.list(line.team.map(child => Text(child.name)))
  match line.outcome {
    :unfinished => "{line.approved} of {line.side} done"
    :solo => "No win, since {team} did it all alone"
    :won => "Won by {team}"
  }
}
