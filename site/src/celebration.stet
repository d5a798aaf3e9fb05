// A cheer for each line that wins while its board is on the screen.
import locale
import ../../src/shown { ShownLine }
import ./ideas

pub view Celebration(lines: List<ShownLine>) {
  live won = lines.filter(line => line.outcome is :won)
  var cheered = @won.map(line => line.number)
  var treats: List<Text> = []

  task cheer {
    restart on @won.size

    @treats = @won.filter(line => not @cheered.has(line.number)).map(line => line.treat)
    @cheered = @won.map(line => line.number)
    await sleep(5s)
    @treats = []
  }

  <div class="celebration" role="status">
    if not @treats.is_empty() {
      for piece in 0..30 {
        <span
          class="confetti"
          aria-hidden="true"
          style.left="{piece * 37 % 96}%"
          style.animation-delay="{piece * 530 % 1800}ms"
        >
          if piece % 2 == 0 { {ideas.treat_emoji(@treats[piece / 2 % @treats.size])} } else { "⭐" }
        </span>
      }
      <p class="cheer"><b>"Bingo!"</b> " " <span>{locale.list(@treats)}</span></p>
    }
  </div>
}
