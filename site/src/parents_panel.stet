// The family's grown-ups, and the link that invites another.
import avatar { Avatar }
import browser { window }
import icons { Icon }
import sha256 { sha256 }
import widgets/dialog
import widgets/toasts
import ../../src/families { ListedParent }
import ../../src/parents

pub view ParentsPanel(listed: List<ListedParent>, has_players: Bool) {
  <section class="panel">
    <h2>"Parents"</h2>
    <ul class="list parents">
      for parent in listed {
        <ParentRow parent={parent} may_remove={listed.size > 1} has_players={has_players}/>
      }
    </ul>
    <Invitation/>
  </section>
}

view ParentRow(parent: ListedParent, may_remove: Bool, has_players: Bool) {
  live verb: Text = if parent.is_me { "Leave this family" } else { "Remove {parent.name}" }

  fn remove() {
    var detail = "It takes a new invitation to come back."
    if has_players {
      who = if parent.is_me { "You" } else { parent.name }
      detail += " {who} may know the children's passwords, and could still sign in as them."
      detail += " Each child will be marked “Needs a new password” until a parent sets one."
    }

    if await dialog.confirm("{@verb}?", detail, accept: "Yes", is_destructive: true) {
      await Server.parents.remove(parent.id)
    }
  }

  <li>
    <Avatar name={parent.name}/>
    <div>
      <b>{parent.name}</b> if parent.is_me { <small>"That's you"</small> }
    </div>
    if may_remove {
      <button class="ghost" aria-label={@verb} on.click={await remove()}>
        if parent.is_me { "Leave" } else { "Remove" }
      </button>
    }
  </li>
}

view Invitation() {
  var code: Text? = none

  if @code is some(code) {
    <InvitationLink code={code} on.stale={@code = none}/>
  } else {
    <div>
      <button on.click={@code = await Server.parents.invite()}>
        <Icon name={icons.link}/>"Invite another parent"
      </button>
    </div>
  }
}

view InvitationLink(code: Str, on.stale) {
  // A browser doesn't send what follows the # to any server, so the code stays out of logs.
  var address: Text = "{window.location.origin}/join#{code}"
  live works = Server.parents.link_works(sha256(code))

  task give_way {
    run while @works == false

    on.stale()
  }

  <div class="input">
    <input aria-label="Invitation link" readonly value={@address}/>
    <button on.click={await copy_link(@address)}>"Copy"</button>
  </div>
  <p class="muted">
    "Send this to one grown-up. It works once, within a week, and makes them a parent here."
  </p>
}

fn copy_link(address: Str) {
  if await Clipboard.write(address) {
    toasts.show("The link is copied.", kind: :success)
  } else {
    toasts.show(
      "This browser won't copy it. Select the link, and copy it yourself.",
      kind: :warning,
    )
  }
}
