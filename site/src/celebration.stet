// A cheer for each line that wins while its board is on the screen, or by the viewer's own
// approval.
import browser
import locale
import time { Date }
import ../../src/shown { ShownLine }
import ./ideas

// A win can be both, in either order, and is only cheered once.
var cheered: List<(Date, Size)> = []
var treats: List<Text> = []

pub action cheer(won: List<ShownLine>) {
  news = won.filter(line => not @cheered.has((line.week, line.number)))
  if news.is_empty() { return }
  @cheered.extend(news.map(line => (line.week, line.number)))
  show(news.map(line => line.treat))
}

action show(won_treats: List<Text>) {
  restart if running

  @treats = won_treats
  await sleep(5s)
  @treats = []
}

pub view WatchForWins(lines: List<ShownLine>) {
  live won = lines.filter(line => line.outcome is :won)
  var won_earlier = @won.map(line => line.number)

  task watch {
    restart on @won.size

    cheer(@won.filter(line => not @won_earlier.has(line.number)))
  }
}

pub view Celebration() {
  // Someone who comes to another family has cheered none of its lines.
  task forget { @cheered = [] }

  <div>
    if not @treats.is_empty() {
      <div class="celebration" popover="manual" role="alert" on.mount={keep_on_top(element)}>
        for piece in 0..30 {
          <span
            class="confetti"
            aria-hidden="true"
            style.left="{piece * 37 % 96}%"
            style.animation-delay="{piece * 530 % 1800}ms"
          >
            if piece % 2 == 0 {
              {ideas.treat_emoji(@treats[piece / 2 % @treats.size])}
            } else {
              "⭐"
            }
          </span>
        }
        <p class="cheer"><b>"Bingo!"</b> " " <span>{locale.list(@treats)}</span></p>
      </div>
    }
  </div>
}

// No z-index is above a dialog or a popover. The browser draws those in the order that they opened,
// so the cheer opens again after any other does. It never takes the focus.
fn keep_on_top(popover: HTMLElement) {
  Window.show_above_modals(popover)
  document.on_toggle(event => {
    if event.new_state == "open" and event.target?.as<HTMLElement>() != popover {
      popover.hide_popover()
      popover.show_popover()
    }
  }, capture: true)
}
