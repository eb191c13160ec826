// The page. Each screen is a view with an address, in one of the files that's imported here.
import calls { CallError }
import site
import ./layout { Layout }
import ./account_screen
import ./compare_screen
import ./family_screen
import ./home_screen
import ./join_screen
import ./my_version_screen
import ./party_screen
import ./reset_screens
import ./settings_screen
import ./start_screen
import ./tree_screen
import ./welcome { Welcome }

// Relatives often share a device, so signing out leaves no half-done form on it.
const config = site.Config { erase_unsent_at_sign_out: true }

// This takes a screen's place if there's no such address, or if a query that the screen awaits is
// refused.
view ErrorPage(error: CallError) at else in Layout {
  // If a session has just ended, the layout is already offering a sign-in.
  if error.kind is :signed_out and not Server.session_ended {
    <Welcome/>
  } else {
    <div class="empty">
      <h1>{error.message}</h1>
      <a href="/">"Go to your recipes"</a>
    </div>
  }
}
