// The page. Each screen is a view with an address, in one of the files that's imported here.
import calls { CallError }
import site
import ../../src/account
import ./layout { Shell }
import ./account_screen
import ./holds_screen
import ./home_screen
import ./new_topic_screen
import ./people_screen
import ./quake_screen
import ./quakes_screen
import ./reset_screens
import ./sign_in { SignInForm }
import ./topic_screen

// A draft may be about private data, so it isn't left on a device after its author has signed out.
const config = site.Config { erase_unsent_at_sign_out: true }

// This takes a screen's place if there's no such address, or if a query that the screen awaits is
// refused.
view ErrorPage(error: CallError) at else in Shell {
  live me = Server.account.me()
  var wants_sign_in = false

  // If a session has just ended, the layout is already offering a sign-in.
  if (error.kind is :signed_out or @wants_sign_in) and not Server.session_ended {
    <SignInForm/>
  } else {
    <div class="empty">
      <h1>{error.message}</h1>
      <a href="/">"Go to the discussions"</a>

      // Signing in here comes back to this address, which a colleague may have sent.
      if @me?.is_team == false {
        <button on.click={@wants_sign_in = true}>"I'm on the team"</button>
      }
    </div>
  }
}
