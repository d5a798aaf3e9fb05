// The first screen, which has a week's board.
import icons { Icon }
import time { Date }
import ../../src/weeks { ShownBoard, Week }
import ./board_grid { BoardGrid }
import ./cannot_win { CannotWin }
import ./celebration { WatchForWins }
import ./finishes { OneToGo }
import ./in_hand { InHand }
import ./layout { FamilyLayout }
import ./square_dialog { SquareDialog }
import ./team { Team }
import ./week_words

view ThisWeek() at "/" in FamilyLayout {
  live week = await Server.weeks.get(none)

  <WeekPage week={@week} key={@week.monday}/>
}

view OtherWeek(day: Date) at "/week/{day}" in FamilyLayout {
  live week = await Server.weeks.get(day)

  <WeekPage week={@week}/>
}

view WeekPage(week: Week) {
  var chosen: Size? = none

  <WeekHeader week={week}/>
  if week.may_plan and week.needs_children {
    <p class="alert warning">
      <span>"It takes two children to win a line. " <a href="/family">"Add your children"</a></span>
    </p>
  }
  <div class="play-area">
    <InHand week={week}/>
    <div class="board">
      if week.board is some(board) {
        <BoardGrid board={board} on.choose={@chosen = value}/>
      } else {
        <NoBoard week={week}/>
      }
    </div>
    if week.board is some(board) {
      <div class="stack beside">
        if week.outlook is some(outlook) {
          <CannotWin
            outlook={outlook}
            side={board.side}
            chores={board.tiles.map(tile => tile.square.chore)}
            limits={board.tiles.map(tile => tile.terms.limits)}
            treats={board.lines.map(line => line.treat)}
          />
        }
        <OneToGo tiles={board.tiles} on.choose={@chosen = value}/>
        <Team tallies={board.tallies}/>
      </div>
    }
  </div>
  if week.board is some(board) { <WatchForWins lines={board.lines}/> }
  if @chosen is some(position) and week.board?.tiles.get(position) is some(tile) {
    <SquareDialog chosen={tile} is_parent={week.is_parent} on.close={@chosen = none}/>
  }
}

view WeekHeader(week: Week) {
  live dates = week_words.dates_of(week.monday)

  <header class="week">
    <hgroup>
      match week.when {
        :past => { <h1>{@dates}</h1> <p>"This week is over"</p> }
        :this_week(1) => { <h1>"This week"</h1> <p>"{@dates} · last day!"</p> }
        :this_week(days) => { <h1>"This week"</h1> <p>"{@dates} · {days} days left"</p> }
        :to_come => { <h1>"Next week"</h1> <p>"{@dates} · opens on Monday"</p> }
      }
    </hgroup>
    <div class="row">
      if week.may_plan and week.board is not none {
        <a class="button" href="/plan/{week.monday}" aria-label="Edit the board">
          <Icon name={icons.pencil}/><span class="wide-only">"Edit the board"</span>
        </a>
      }
      if week.earlier is some(monday) {
        <a class="button" href="/week/{monday}" aria-label="Earlier week">
          <Icon name={icons.chevron_left}/><span class="wide-only">"Earlier"</span>
        </a>
      }
      if week.later is some(monday) {
        <a class="button" href="/week/{monday}" aria-label="Later week">
          <span class="wide-only">"Later"</span><Icon name={icons.chevron_right}/>
        </a>
      }
    </div>
  </header>
}

view NoBoard(week: Week) {
  <section class="panel no-board">
    <span aria-hidden="true">"🧹🧦🍕"</span>
    <h2>"There's no board yet"</h2>
    if week.may_plan {
      <p class="muted">
        "Fill a grid with chores, and name a treat for each line. There are ideas to start from."
      </p>
      <a class="button primary" href="/plan/{week.monday}">"Plan the board"</a>
    } else {
      <p class="muted">"It will be here as soon as a parent has filled it in."</p>
    }
  </section>
}
