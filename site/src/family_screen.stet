// Where parents see and change who is in the family.
import calls { Seen }
import icons { Icon }
import widgets/dialog
import widgets/menus
import ../../share/mascots { Mascot }
import ../../src/children { ListedChild }
import ../../src/families
import ../../src/held_squares { HeldSquare }
import ./child_forms {
  AddChildDialog, BringBackDialog, ChildPasswordDialog, ChildUsernameDialog, EditChildDialog,
}
import ./layout { FamilyLayout }
import ./limit_words
import ./mascot_badge { MascotBadge }
import ./parents_panel { ParentsPanel }
import ./settings_panel { SettingsPanel }
import ./week_words

view FamilyScreen() at "/family" in FamilyLayout {
  live roster = await Server.families.roster()
  live time_zones = await Server.families.time_zones()
  live unused = Mascot.all.filter(mascot => @roster.players.all(it => it.profile.mascot != mascot))
  var is_adding = false

  <title>"Family"</title>
  <header>
    <h1>{@roster.settings.name}</h1>
    <button class="primary" on.click={@is_adding = true}>
      <Icon name={icons.plus}/>"Add a child"
    </button>
  </header>
  if @is_adding {
    <AddChildDialog suggested={@unused.first() else :fox} on.close={@is_adding = false}/>
  }
  <div class="panels">
    <section class="panel">
      <h2>"Children"</h2>
      if not @roster.needing_passwords.is_empty() {
        <p class="alert warning">
          "A parent has left, and can still sign in as any child whose password they know. Set a new one for each child who is marked."
        </p>
      }
      <ul class="list children">
        for child in @roster.players {
          <ChildRow child={child} needs_password={@roster.needing_passwords.has(child.id)}/>
        }
      </ul>
      if @roster.players.size < 2 {
        <p class="empty">
          "It takes two children to win a line. They don't need an email address to play."
        </p>
      }
      if not @roster.removed_children.is_empty() {
        <h2>"Removed children"</h2>
        <ul class="list removed">
          for child in @roster.removed_children { <RemovedChildRow child={child}/> }
        </ul>
      }
    </section>
    <ParentsPanel listed={@roster.parents} has_players={not @roster.players.is_empty()}/>
    <SettingsPanel roster={@roster} time_zones={@time_zones}/>
  </div>
}

type Changing = profile | username | password

view ChildRow(child: ListedChild, needs_password: Bool) {
  var changing: Changing? = none

  // The server is sent what the question was made from. If that's out of date, it's asked again.
  action remove() {
    skip if running

    var told = child, lead = ""
    while await dialog.confirm(
      "Remove {told.profile.name}?",
      lead + removal_words(told),
      accept: "Yes, remove",
      is_destructive: true,
    ) {
      // allow(unchecked-edit): No refresh changes `told`, and the question has just said it.
      await Server.children.remove(Seen.of(told)) catch error {
        if error.code != "changed_elsewhere" { fail error }
        roster = await Server.families.roster()
        told = roster.players.first_where(it => it.id == child.id) else return
        lead = "Something has changed, so {told.profile.name} hasn't been removed yet. "
        continue
      }

      return
    }
  }

  <li>
    <MascotBadge mascot={child.profile.mascot}/>
    <div>
      <b>{child.profile.name}</b> <small>"Signs in as {child.username}"</small>
      if needs_password { <span class="status warning">"Needs a new password"</span> }
    </div>
    <menus.Menu class="ghost icon" aria-label="Options for {child.profile.name}">
      view label() { <Icon name={icons.ellipsis}/> }
      <menus.MenuItem on.click={@changing = :profile}>"Change name or mascot"</menus.MenuItem>
      <menus.MenuItem on.click={@changing = :username}>"Change username"</menus.MenuItem>
      <menus.MenuItem on.click={@changing = :password}>"Set a new password"</menus.MenuItem>
      <menus.MenuItem on.click={remove()}>"Remove from the family"</menus.MenuItem>
    </menus.Menu>
    if @changing == :profile {
      <EditChildDialog child={child} on.close={@changing = none}/>
    }
    if @changing == :username {
      <ChildUsernameDialog child={child} on.close={@changing = none}/>
    }
    if @changing == :password {
      <ChildPasswordDialog child={child} on.close={@changing = none}/>
    }
  </li>
}

fn removal_words(child: ListedChild) -> Text {
  closing = "Their account is closed until a parent brings them back. The chores that they finished still count."
  HeldSquare { square, terms } = child.held else return closing
  week: Text = if terms.timing is :other_week {
    ", from {week_words.dates_of(square.week)}"
  } else {
    ""
  }

  once_free = limit_words.once_free(terms, leaver: child.id)
  advice = if square.stage is :ready { "It's ready, so you can approve it first. " } else { "" }
  "{child.profile.name} holds “{square.chore}”{week}. It will be freed, and won't count. "
    + "{once_free} {advice}{closing}"
}

view RemovedChildRow(child: ListedChild) {
  var is_returning = false

  <li>
    <MascotBadge mascot={child.profile.mascot}/>
    <div><b>{child.profile.name}</b></div>
    <button
      class="ghost"
      aria-label="Bring back {child.profile.name}"
      on.click={@is_returning = true}
    >
      "Bring back"
    </button>
    if @is_returning {
      <BringBackDialog child={child} on.close={@is_returning = false}/>
    }
  </li>
}
