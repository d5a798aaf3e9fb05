// The treats that the children have won, and those that they've had.
import calls
import icons { Icon }
import ../../src/shown { ShownLine }
import ../../src/treats
import ./board_grid { outcome_words }
import ./ideas
import ./layout { FamilyLayout }
import ./line_icon { LineIcon }
import ./week_words

const enjoyed_at_first = 12

view TreatsScreen() at "/treats" in FamilyLayout {
  live shelf = await Server.treats.shelf()
  var shows_all = false
  live hidden = if @shows_all { 0 } else { max(@shelf.enjoyed.size - enjoyed_at_first, 0) }

  <title>"Treats"</title>
  <hgroup><h1>"Treats"</h1><p>"Won together, and kept here until they're enjoyed."</p></hgroup>
  if @shelf.owed.is_empty() {
    <p class="empty panel">"No treats are waiting. Finish a line together to win one!"</p>
  } else {
    <ul class="coupons owed">
      for line in @shelf.owed key (line.week, line.number) {
        <Coupon line={line} may_give={@shelf.may_give}/>
      }
    </ul>
  }
  if not @shelf.enjoyed.is_empty() {
    <h2>"Already enjoyed"</h2>
    <ul class="coupons enjoyed">
      for line in @shelf.enjoyed[..@shelf.enjoyed.size - @hidden] key (line.week, line.number) {
        <Coupon line={line} may_give={@shelf.may_give}/>
      }
    </ul>
  }
  if @hidden > 0 {
    <div>
      <button on.click={@shows_all = true}>
        "Show {@hidden.with_noun("earlier treat", "earlier treats")}"
      </button>
    </div>
  }
}

view Coupon(line: ShownLine, may_give: Bool) {
  live decision = calls.deciding_on(line)

  <li class="coupon">
    <span class="picture" aria-hidden="true">{ideas.treat_emoji(line.treat)}</span>
    <h3>{line.treat}</h3>
    <p>{outcome_words(line)}</p>
    <div class="stub">
      <LineIcon side={line.side} line={line.number}/>
      <a href="/week/{line.week}">{week_words.dates_of(line.week)}</a>
      if may_give and line.is_given {
        <button
          class="ghost"
          aria-label="Undo giving {line.treat}"
          on.click={await Server.treats.set_given(@decision.seen, false)}
        >
          "Undo"
        </button>
      } else if may_give {
        <button
          class="primary"
          aria-label="Mark {line.treat} as given"
          on.click={await Server.treats.set_given(@decision.seen, true)}
        >
          <Icon name={icons.check}/>"Mark given"
        </button>
      }
    </div>
  </li>
}
