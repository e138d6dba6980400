// The page. Each screen is a view with an address.
import calls { CallError }
import site
import ./layout { Layout, Lobby }
import ./account_screen
import ./compare_screen
import ./counter_screen
import ./details_screens
import ./people_screen
import ./reset_screens
import ./sample_screen
import ./sign_in { SignInForm }

const config = site.Config {}

// This takes a screen's place if there's no such address, or if a query that the screen awaits is
// refused.
view ErrorPage(error: CallError) at else in Layout {
  // If a session has just ended, the layout is already offering a sign-in.
  if error.kind is :signed_out and not Server.session_ended {
    <Lobby><SignInForm/></Lobby>
  } else {
    <div class="empty">
      <h1>{error.message}</h1>
      <a href="/">"Back to the counter"</a>
    </div>
  }
}
