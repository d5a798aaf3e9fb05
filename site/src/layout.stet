// What the screens share.
import avatar { Avatar }
import icons { Icon }
import router
import widgets/dialog
import widgets/menus
import widgets/toasts
import ../../src/families { Me }
import ./celebration { Celebration }
import ./mascot_badge { MascotBadge }
import ./sign_in { SignInAgain }
import ./welcome { Welcome }

// Goes around every screen.
pub view Layout(children: view()) {
  <title>"Chore Bingo"</title>
  if Server.session_ended { <SignInAgain/> }

  // An invisible screen keeps its typing and its scroll position.
  <div class.signed-out={Server.session_ended}>children()</div>
  <dialog.ConfirmDialog/>
  <toasts.ToastList/>

  // The last title wins, and the screen's may be private.
  if Server.session_ended { <title>"Sign in again"</title> }
}

// Goes around a screen that's for someone who isn't playing yet.
pub view WelcomeLayout(children: view()) in Layout { <Welcome>children()</Welcome> }

// Goes around the screens that are for someone in a family.
pub view FamilyLayout(children: view()) in Layout {
  live me = await Server.families.me()
  live section: Text = router.segments().first() else ""

  task live { await Server.follow_changes() }

  <div class="shell">
    <header>
      <a class="brand" href="/"><Icon name={icons.grid_3x3}/>"Chore Bingo"</a>
      <nav>
        <a href="/" aria-current={if @section is "" | "week" | "plan" { "page" }}>
          <Icon name={icons.layout_grid}/>"Board"
        </a>
        <a href="/treats" aria-current={if @section == "treats" { "page" }}>
          <Icon name={icons.gift}/>"Treats"
        </a>
        <a href="/history" aria-current={if @section == "history" { "page" }}>
          <Icon name={icons.calendar_days}/>"History"
        </a>
        if @me.is_parent {
          <a href="/family" aria-current={if @section == "family" { "page" }}>
            <Icon name={icons.users}/>"Family"
          </a>
        }
      </nav>
      <AccountMenu me={@me}/>
    </header>
    <main class="flow">children()</main>
  </div>
  <Celebration/>
}

view AccountMenu(me: Me) {
  <div class="row end">
    <menus.Menu class="ghost" aria-label="Menu for {me.name}">
      view label() {
        if me.mascot is some(mascot) {
          <MascotBadge mascot={mascot}/>
        } else {
          <Avatar name={me.name}/>
        }
        {me.name}
      }
      <menus.MenuLink href="/account">"Change password"</menus.MenuLink>
      <menus.MenuItem on.click={Server.sign_out("/")}>"Sign out"</menus.MenuItem>
    </menus.Menu>
  </div>
}

// An input and its label. If what's typed is refused, Stet puts the reason after the label, inside
// the div.
pub view Field(label: Str, ...input) {<div><label>{label} <input .../></label></div>}
