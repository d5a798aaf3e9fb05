// How a child is shown, wherever they appear.
import ../../share/mascots { Mascot }

pub view MascotBadge(mascot: Mascot) {
  <span class="mascot mascot-{mascot.name}" aria-hidden="true">{mascot.emoji}</span>
}
