// The page. Each screen is a view with an address, in one of the files that's imported here.
import calls { CallError }
import ./layout { Layout }
import ./account_screen
import ./board_screen
import ./family_screen
import ./history_screen
import ./join_screen
import ./plan_screen
import ./reset_screens
import ./sign_in { SignInForm }
import ./start_family { StartFamily }
import ./treats_screen
import ./welcome { Welcome }

// This takes a screen's place if there's no such address, or if a query that the screen awaits is
// refused.
view ErrorPage(error: CallError) at else in Layout {
  // If a session has just ended, the layout is already offering a sign-in.
  if error.kind is :signed_out and not Server.session_ended {
    <Welcome><SignInForm/></Welcome>
  } else if error.code == "no_family" {
    <Welcome><StartFamily/></Welcome>
  } else {
    <Welcome>
      <h1>{error.message}</h1>
      <a href="/">"Go to this week's board"</a>
    </Welcome>
  }
}
