// The page. Each screen is a view with an address. To add one, write it in a file of its own and
// import that file here.
import calls { CallError }
import site
import ../../src/sign_off
import ./account_screen
import ./follow_ups_screen
import ./home_screen
import ./layout { Doorstep }
import ./list_changes
import ./people_screen
import ./register_screen
import ./repair_screen
import ./reset_screens
import ./room_screen
import ./sign_in { SignInForm }

// These two ask nothing first, so no button sends one without asking whether its list has changed.
claim before Server.sign_off.accept(_) { list_changes.allows_press returned true }
claim before Server.sign_off.take_back(_) { list_changes.allows_press returned true }

// The page's settings, which an ordinary app leaves as they are.
const config = site.Config {}

// This takes a screen's place if there's no such address, or if a query that the screen awaits is
// refused.
view ErrorPage(error: CallError) at else in Doorstep {
  // If a session has just ended, the layout is already offering a sign-in.
  if error.kind is :signed_out and not Server.session_ended {
    <SignInForm/>
  } else {
    <h1>{error.message}</h1>
    <a href="/">"Back to the punch list"</a>
  }
}
