// What goes around every screen, whether or not someone is signed in.
import icons { Icon }
import ./sign_in { SignInAgain }

pub view Layout(children: view()) {
  <title>"Clear to Ship"</title>
  if Server.session_ended { <SignInAgain/> }

  // An invisible screen keeps its typing and its scroll position.
  <div class.signed-out={Server.session_ended}>children()</div>

  // The last title wins, and the screen's may be private.
  if Server.session_ended { <title>"Sign in again"</title> }
}

pub view VisitorLayout(children: view()) in Layout { <Doorway>children()</Doorway> }

// Goes around whatever a visitor sees.
pub view Doorway(children: view()) {
  <main class="doorway">
    <hgroup>
      <Icon name={icons.fence}/>
      <strong>"Clear to Ship"</strong>
      <p class="muted">"Know when every animal has finished its wait."</p>
    </hgroup>
    children()
  </main>
}

// An input and its label. If what's typed is refused, Stet puts the reason after the label, inside
// the div.
pub view Field(label: Str, ...input) {<div><label>{label} <input .../></label></div>}
