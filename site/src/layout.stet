// What the screens share.
import widgets/dialog
import widgets/toasts
import ./sign_in { SignInAgain }

// Goes around every screen.
pub view Layout(children: view()) {
  <title>"Correct Me a Little"</title>
  if Server.session_ended { <SignInAgain/> }

  // An invisible screen keeps its typing and its scroll position.
  <div class.signed-out={Server.session_ended}>children()</div>
  <dialog.ConfirmDialog/>
  <toasts.ToastList/>

  // The last title wins, and the screen's may be private.
  if Server.session_ended { <title>"Sign in again"</title> }
}

// Goes around what's shown to someone who isn't in the chat yet.
pub view Porch(children: view()) {
  <main class="porch">
    <header>
      <p>"Correct Me a Little"</p>
      <p>
        "Practice Yoruba with the family. They answer as they always would, and correct you in private, a little at a time."
      </p>
    </header>
    <div class="card stack">children()</div>
  </main>
}

// An input and its label. If what's typed is refused, Stet puts the reason after the label, inside
// the div.
pub view Field(label: Str, ...input) {<div><label>{label} <input .../></label></div>}
