// The page. Each screen is a view with an address. To add one, write it in a file of its own and
// import that file here.
import calls { CallError }
import site
import ./layout { Layout, Porch }
import ./account_screen
import ./corrections_pane
import ./desk
import ./notebook_screen
import ./people_screen
import ./reset_screens
import ./settle_screen
import ./sign_in { SignInForm }
import ./version_pane
import ./waiting { Waiting }

// The page's settings, which an ordinary app leaves as they are.
const config = site.Config {}

// This takes a screen's place if there's no such address, or if a query that the screen awaits is
// refused.
view ErrorPage(error: CallError) at else in Layout {
  // If a session has just ended, the layout is already offering a sign-in.
  if error.kind is :signed_out and not Server.session_ended {
    <Porch><SignInForm/></Porch>
  } else if error.code == "waiting" {
    <Porch><Waiting/></Porch>
  } else {
    // This may be in place of a pane, which a narrow screen only shows if it's `open`.
    <div class="refusal open">
      <h1>{error.message}</h1>
      <a class="button" href="/">"Go to the chat"</a>
    </div>
  }
}
