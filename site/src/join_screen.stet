// What an invitation's link, /join#CODE, opens.
import router
import ../../src/parents
import ./layout { Field, WelcomeLayout }
import ./sign_in { SignInForm }

view JoinScreen() at "/join" in WelcomeLayout {
  live inviting = Server.parents.inviting_family(router.fragment())

  <title>"Join a family"</title>
  <div class="stack">
    if @inviting.failure is some(error) {
      if error.kind is :signed_out {
        <p class="alert primary">
          "You're invited to join a family as a parent. First sign in, or create an account."
        </p>
        <SignInForm/>
      } else {
        <h1>{error.message}</h1>
        <a href="/">"Go to Chore Bingo"</a>
      }
    } else if @inviting is some(family_name) {
      <h1>"Join {family_name}"</h1>
      <form
        class="card"
        on.submit={
          await Server.parents.accept(router.fragment(), form)
          router.replace("/")
        }
      >
        <Field label="What the children call you" name="name" placeholder="Dad" required autofocus/>
        <button class="primary">"Join as a parent"</button>
      </form>
    }
  </div>
}
