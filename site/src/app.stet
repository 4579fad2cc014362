// The page. Each screen is a view with an address. To add one, write it in a file of its own and
// import that file here.
import calls { CallError }
import icons { Icon }
import site
import ./layout { Doorway }
import ./account_screen
import ./board_screen
import ./roster_screen
import ./decisions_screen
import ./log_screen
import ./people_screen
import ./process_screen
import ./proposal_screen
import ./reset_screens
import ./sign_in { SignInForm }
import ./writing_screens

// The page's settings, which an ordinary app leaves as they are.
const config = site.Config {}

// This takes a screen's place if there's no such address, or if a query that the screen awaits is
// refused.
view ErrorPage(error: CallError) at else in Doorway {
  // If a session has just ended, the layout is already offering a sign-in.
  if error.kind is :signed_out and not Server.session_ended {
    <Introduction/>
    <SignInForm/>
  } else if error.code == "newcomer" {
    <WaitingRoom/>
  } else {
    <h1>{error.message}</h1>
    <a href="/">"Go to the proposals"</a>
  }
}

view Introduction() {
  <div class="introduction">
    <p class="wordmark"><Icon name={icons.git_merge}/>"Consensus"</p>
    <p class="muted">
      "Know when a proposal has passed. Only active maintainers count, and no employer decides alone."
    </p>
  </div>
}

// The screen that was refused takes this one's place as soon as the chair admits them.
view WaitingRoom() {
  <div class="introduction">
    <h1>"You're nearly in"</h1>
    <p class="muted">
      "The chair has to record who you work for, and admit you as a maintainer. This page will open when they have."
    </p>
  </div>
}
