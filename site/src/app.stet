// The page. Each screen is a view with an address, in one of the files that's imported here.
import calls { CallError }
import site
import ./account_screen
import ./clearing_screen
import ./desk_screen
import ./doors_screen
import ./layout { Layout }
import ./loans_screen
import ./log_screen
import ./lookup_screen
import ./people_screen
import ./reset_screens
import ./sign_in { SignInForm }
import ./timeline_screen
import ./workers_screen

const config = site.Config {}

// This takes a screen's place if there's no such address, or if a query that the screen awaits is
// refused.
view ErrorPage(error: CallError) at else in Layout {
  <div class="stack lobby">
    // If a session has just ended, the layout is already offering a sign-in.
    if error.kind is :signed_out and not Server.session_ended {
      <SignInForm/>
    } else {
      <h1>{error.message}</h1>
      <a href="/">"Go to the desk"</a>
    }
  </div>
}
