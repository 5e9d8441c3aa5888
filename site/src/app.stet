// The page. Each screen is a view with an address. Their files are imported here.
import calls { CallError }
import site
import ./layout { Layout }
import ./account_screen
import ./editor_screen
import ./overall_screen
import ./people_screen
import ./play_screen
import ./practice_screen
import ./reset_screens
import ./review_screens
import ./shifts_screen
import ./welcome { Welcome }

// Unsaved work in the editor has surprises in it, and the next person at the device may be a
// player.
const config = site.Config { erase_unsent_at_sign_out: true, wasm: ["site/src/analyst"] }

// This takes a screen's place if there's no such address, or if a query that the screen awaits is
// refused.
view ErrorPage(error: CallError) at else in Layout {
  <main class="flow">
    // If a session has just ended, the layout is already offering a sign-in.
    if error.kind is :signed_out and not Server.session_ended {
      <Welcome/>
    } else {
      <div class="empty">
        <h1>{error.message}</h1>
        <a class="button" href="/">"Go to the shifts"</a>
      </div>
    }
  </main>
}
