// The page. Each screen is a view with an address. To add one, write it in a file of its own and
// import that file here.
import calls { CallError }
import locale
import site
import ./layout { Layout, Lobby }
import ./account_screen
import ./log_screen
import ./people_screen
import ./reset_screens
import ./rest_rule_screen
import ./shifts_screen
import ./sign_in { SignInForm }
import ./today_screen
import ./trends_screen

// A browser's rules for a time zone may not be the server's, so the page doesn't ask it for them.
// `locale.date_time` and `locale.moment_date` would too, but can't be listed, since data tables
// have them for columns of Moments.
claim never uses locale.local_date
claim never uses locale.moment_at
claim never uses locale.moment_time
claim never uses locale.utc_offset

// The page's settings, which an ordinary app leaves as they are.
const config = site.Config {}

// This takes a screen's place if there's no such address, or if a query that the screen awaits is
// refused.
view ErrorPage(error: CallError) at else in Layout {
  <Lobby>
    // If a session has just ended, the layout is already offering a sign-in.
    if error.kind is :signed_out and not Server.session_ended {
      <SignInForm/>
    } else {
      <h1>{error.message}</h1>
      <a href="/">"Go to the start"</a>
    }
  </Lobby>
}
