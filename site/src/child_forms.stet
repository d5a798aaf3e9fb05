// The dialogs in which a parent looks after a child's account.
import editing { Draft }
import widgets/dialog
import widgets/toasts
import ../../share/mascots { Mascot }
import ../../src/children { ListedChild, Login }
import ../../src/family { Profile }
import ./layout { Field }
import ./mascot_badge { MascotBadge }

pub view AddChildDialog(suggested: Mascot, on.close) {
  var draft = Draft<Profile>.blank().preset((edit new) => new.mascot.set(suggested))

  <FormDialog
    label="Add a child"
    accept="Add"
    edits={edit @draft}
    key={1}
    on.submit={
      _ = await Server.children.add(form)
      toasts.show("They can sign in now.", kind: :success)
      await on.close()
    }
    on.close={on.close()}
  >
    <ProfileFields profile={edit @draft}/>
    <UsernameField name="username"/>
    <PasswordField/>
  </FormDialog>
}

pub view EditChildDialog(child: ListedChild, on.close) {
  var draft = Draft.of(child.profile)

  <FormDialog
    label="Edit {child.profile.name}"
    edits={edit @draft}
    key={child.id}
    on.submit={
      await Server.children.change(child.id, form)
      await on.close()
    }
    on.close={on.close()}
  >
    <ProfileFields profile={edit @draft}/>
  </FormDialog>
}

pub view ChildUsernameDialog(child: ListedChild, on.close) {
  var draft = Draft.of(Login { username: child.username })

  <FormDialog
    label="A new username"
    edits={edit @draft}
    key={child.id}
    on.submit={
      await Server.children.change_username(child.id, form)
      await on.close()
    }
    on.close={on.close()}
  >
    view heading() { "A new username for {child.profile.name}" }
    <UsernameField value={edit @draft.username}/>
  </FormDialog>
}

pub view ChildPasswordDialog(child: ListedChild, on.close) {
  <FormDialog
    label="A new password"
    accept="Set password"
    on.submit={
      await Server.children.set_password(child.id, form)
      toasts.show("{child.profile.name} can sign in with it now.", kind: :success)
      await on.close()
    }
    on.close={on.close()}
  >
    view heading() { "A new password for {child.profile.name}" }
    <PasswordField/>
  </FormDialog>
}

pub view BringBackDialog(child: ListedChild, on.close) {
  <FormDialog
    label="Bring back a child"
    accept="Bring back"
    on.submit={
      // allow(unchecked-edit): The old username is only a suggestion, and replaces nothing.
      await Server.children.bring_back(child.id, form)
      toasts.show("{child.profile.name} can sign in again.", kind: :success)
      await on.close()
    }
    on.close={on.close()}
  >
    view heading() { "Bring back {child.profile.name}" }
    <UsernameField name="username" value={child.username}/>
    <PasswordField label="New password"/>
  </FormDialog>
}

// `label` names the dialog for a screen reader, and `accept` is on the button that sends the form.
view FormDialog(
  label: Str,
  heading: view() = view() { {label} },
  accept: Str = "Save",
  children: view(),
  on.close,
  ...form,
) {
  <dialog.Dialog aria-label={label} on.close={on.close()}>
    <form ...>
      <h2>heading()</h2>
      children()
      <footer>
        <button type="button" on.click={on.close()}>"Cancel"</button>
        <button class="primary">{accept}</button>
      </footer>
    </form>
  </dialog.Dialog>
}

view ProfileFields(edit profile: Draft<Profile>) {
  <Field label="Name" value={edit @profile.name} required autocomplete="off" autofocus/>
  <fieldset class="mascots">
    <legend>"Mascot"</legend>
    for mascot in Mascot.all {
      <label>
        <input
          type="radio"
          name="mascot"
          aria-label={mascot.label}
          value={mascot}
          checked={edit @profile.mascot}
        />
        <MascotBadge mascot={mascot}/>
      </label>
    }
  </fieldset>
}

view UsernameField(...input) {
  <Field label="Username" required autocomplete="off" autocapitalize="none" .../>
}

view PasswordField(label: Str = "Password") {
  <Field
    label={label}
    name="password"
    type="password"
    placeholder="8 or more characters"
    required
    autocomplete="new-password"
  />
}
