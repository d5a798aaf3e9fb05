// What a grown-up sees while they aren't in a family.
import locale
import ../../src/families
import ./layout { Field }

pub view StartFamily() {
  <title>"Start your family"</title>
  <div class="stack">
    <hgroup>
      <h1>"Start your family"</h1>
      <p>"Then add your children, and fill in this week's board."</p>
    </hgroup>
    <form class="card" on.submit={await Server.families.start(locale.zone_name() else "UTC", form)}>
      <Field label="Family name" name="family_name" placeholder="The Parkers" required autofocus/>
      <Field label="What the children call you" name="name" placeholder="Mom" required/>
      <button class="primary">"Start"</button>
    </form>
    <p class="muted">
      "Is your family already playing? Ask a parent there for an invitation link."
    </p>
    <div><button on.click={Server.sign_out("/")}>"Sign out"</button></div>
  </div>
}
