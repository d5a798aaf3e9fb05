// How the game goes, beside a form for someone who isn't playing yet.

const sample_squares: List<Text> = ["🧦", "🐸", "🪴", "🦊", "🐸", "🦊", "🧹", "🛏️", "🐳"]

pub view Welcome(children: view()) {
  <main class="welcome">
    <div class="pitch">
      <p class="name">"Family Chore Bingo"</p>
      <p class="motto">"The chore chart that nobody wins alone."</p>
      <div class="sample" aria-hidden="true">
        for position, emoji in sample_squares key position {
          <span class.won={position / 3 == 1}>{emoji}</span>
        }
      </div>
      <ol>
        <li>"A parent fills the week's grid with chores."</li>
        <li>"Children claim a square, do it, and get it checked."</li>
        <li>"A line wins a treat, if at least two children helped."</li>
      </ol>
    </div>
    <div class="door stack">children()</div>
  </main>
}
