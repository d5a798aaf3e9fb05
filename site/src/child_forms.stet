// The dialogs in which a parent looks after a child's account.
import editing { Draft }
import widgets/dialog
import widgets/toasts
import ../../share/mascots { Mascot }
import ../../src/children
import ../../src/family { Profile }
import ./layout { Field }
import ./mascot_badge { MascotBadge }

pub view AddChildDialog(suggested: Mascot, on.close) {
  var draft = Draft<Profile>.blank().preset((edit new) => new.mascot.set(suggested))

  <dialog.Dialog aria-label="Add a child" on.close={on.close()}>
    <form
      edits={edit @draft}
      key={1}
      on.submit={
        _ = await Server.children.add(form)
        toasts.show("They can sign in now.", kind: :success)
        await on.close()
      }
    >
      <h2>"Add a child"</h2>
      <ProfileFields profile={edit @draft}/>
      <Field label="Username" name="username" required autocomplete="off" autocapitalize="none"/>
      <PasswordField/>
      <footer>
        <button type="button" on.click={on.close()}>"Cancel"</button>
        <button class="primary">"Add"</button>
      </footer>
    </form>
  </dialog.Dialog>
}

view ProfileFields(edit profile: Draft<Profile>) {
  <Field label="Name" value={edit @profile.name} required autocomplete="off" autofocus/>
  <fieldset class="mascots">
    <legend>"Mascot"</legend>
    for mascot in Mascot.all {
      <label>
        <input
          type="radio"
          name="mascot"
          aria-label={mascot.label}
          value={mascot}
          checked={edit @profile.mascot}
        />
        <MascotBadge mascot={mascot}/>
      </label>
    }
  </fieldset>
}

view PasswordField() {
  <Field
    label="Password"
    name="password"
    type="password"
    placeholder="8 or more letters, such as two silly words"
    required
    autocomplete="new-password"
  />
}
