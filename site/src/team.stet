import ../../src/shown { Tally }
import ./mascot_badge { MascotBadge }

// How much each child has done. They're never ranked, since they win together.
pub view Team(tallies: List<Tally>) {
  live total = tallies.sum(tally => tally.approved)

  if tallies.is_empty() { return }
  <section class="panel team">
    <h2>"The team"</h2>
    for tally in tallies {
      <div class="tally mascot-{tally.child.mascot.name}">
        <MascotBadge mascot={tally.child.mascot}/>
        <p>
          <b>{tally.child.name}</b> " "
          <span class="muted">{tally.approved.with_noun("chore", "chores")}</span>
        </p>
        <div class="share"><div style.width="{100 * tally.approved / max(@total, 1)}%"></div></div>
      </div>
    }
  </section>
}
