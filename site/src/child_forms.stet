// The dialogs in which a parent looks after a child's account.
import editing { Draft }
import widgets/dialog
import widgets/toasts
import ../../share/mascots { Mascot }
import ../../src/children { ListedChild, Login }
import ../../src/family { Profile }
import ./layout { Field }
import ./mascot_badge { MascotBadge }

pub view AddChildDialog(suggested: Mascot, on.close) {
  var draft = Draft<Profile>.blank().preset((edit new) => new.mascot.set(suggested))

  <dialog.Dialog aria-label="Add a child" on.close={on.close()}>
    <form
      edits={edit @draft}
      key={1}
      on.submit={
        _ = await Server.children.add(form)
        toasts.show("They can sign in now.", kind: :success)
        await on.close()
      }
    >
      <h2>"Add a child"</h2>
      <ProfileFields profile={edit @draft}/>
      <UsernameField name="username"/>
      <PasswordField/>
      <footer>
        <button type="button" on.click={on.close()}>"Cancel"</button>
        <button class="primary">"Add"</button>
      </footer>
    </form>
  </dialog.Dialog>
}

pub view EditChildDialog(child: ListedChild, on.close) {
  var draft = Draft.of(child.profile)

  <dialog.Dialog aria-label="Edit {child.profile.name}" on.close={on.close()}>
    <form
      edits={edit @draft}
      key={child.id}
      on.submit={
        await Server.children.change(child.id, form)
        await on.close()
      }
    >
      <h2>"Edit {child.profile.name}"</h2>
      <ProfileFields profile={edit @draft}/>
      <footer>
        <button type="button" on.click={on.close()}>"Cancel"</button>
        <button class="primary">"Save"</button>
      </footer>
    </form>
  </dialog.Dialog>
}

pub view ChildUsernameDialog(child: ListedChild, on.close) {
  var draft = Draft.of(Login { username: child.username })

  <dialog.Dialog aria-label="A new username" on.close={on.close()}>
    <form
      edits={edit @draft}
      key={child.id}
      on.submit={
        await Server.children.change_username(child.id, form)
        await on.close()
      }
    >
      <h2>"A new username for {child.profile.name}"</h2>
      <UsernameField value={edit @draft.username}/>
      <footer>
        <button type="button" on.click={on.close()}>"Cancel"</button>
        <button class="primary">"Save"</button>
      </footer>
    </form>
  </dialog.Dialog>
}

pub view ChildPasswordDialog(child: ListedChild, on.close) {
  <dialog.Dialog aria-label="A new password" on.close={on.close()}>
    <form
      on.submit={
        await Server.children.set_password(child.id, form)
        toasts.show("{child.profile.name} can sign in with it now.", kind: :success)
        await on.close()
      }
    >
      <h2>"A new password for {child.profile.name}"</h2>
      <PasswordField/>
      <footer>
        <button type="button" on.click={on.close()}>"Cancel"</button>
        <button class="primary">"Set password"</button>
      </footer>
    </form>
  </dialog.Dialog>
}

pub view BringBackDialog(child: ListedChild, on.close) {
  <dialog.Dialog aria-label="Bring back a child" on.close={on.close()}>
    // allow(unchecked-edit): The old username is only a suggestion, and replaces nothing.
    <form
      on.submit={
        await Server.children.bring_back(child.id, form)
        toasts.show("{child.profile.name} can sign in again.", kind: :success)
        await on.close()
      }
    >
      <h2>"Bring back {child.profile.name}"</h2>
      <UsernameField name="username" value={child.username}/>
      <PasswordField label="New password"/>
      <footer>
        <button type="button" on.click={on.close()}>"Cancel"</button>
        <button class="primary">"Bring back"</button>
      </footer>
    </form>
  </dialog.Dialog>
}

view ProfileFields(edit profile: Draft<Profile>) {
  <Field label="Name" value={edit @profile.name} required autocomplete="off" autofocus/>
  <fieldset class="mascots">
    <legend>"Mascot"</legend>
    for mascot in Mascot.all {
      <label>
        <input
          type="radio"
          name="mascot"
          aria-label={mascot.label}
          value={mascot}
          checked={edit @profile.mascot}
        />
        <MascotBadge mascot={mascot}/>
      </label>
    }
  </fieldset>
}

view UsernameField(...input) {
  <Field label="Username" required autocomplete="off" autocapitalize="none" .../>
}

view PasswordField(label: Str = "Password") {
  <Field
    label={label}
    name="password"
    type="password"
    placeholder="8 or more characters"
    required
    autocomplete="new-password"
  />
}
