// The page. Each screen is a view with an address. To add one, write it in a file of its own and
// import that file here.
import calls { CallError }
import site
import ./layout { Layout }
import ./account_screen
import ./claims_screen
import ./days_screen
import ./gang_screen
import ./pay_screens
import ./people_screen
import ./reset_screens
import ./sign_in { SignInForm }
import ./tally_screen

// The page's settings, which an ordinary app leaves as they are.
const config = site.Config {}

// This takes a screen's place if there's no such address, or if a query that the screen awaits is
// refused.
view ErrorPage(error: CallError) at else in Layout {
  // If a session has just ended, the layout is already offering a sign-in.
  if error.kind is :signed_out and not Server.session_ended {
    <SignInForm/>
  } else if error.code == "waiting" {
    <Waiting/>
  } else {
    <main class="flow narrow">
      <h1>{error.message}</h1>
      <a href="/">"Go to the tally"</a>
    </main>
  }
}

view Waiting() {
  // The screen that was refused comes back by itself once they're let in.
  task live { await Server.follow_changes() }

  <main class="flow narrow">
    <h1>"Waiting to be let in"</h1>
    <p>"Tell the contractor that you've joined. The tally will show here once she lets you in."</p>
    <p><button on.click={Server.sign_out("/")}>"Sign out"</button></p>
  </main>
}
