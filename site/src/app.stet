// The page. Each screen is a view with an address, in one of the files that's imported here.
import calls { CallError }
import router
import site
import ../../src/account
import ./layout { Doorway, Layout, Shell }
import ./account_screen
import ./families_screen
import ./lessons_screen
import ./minutes_screen
import ./openings_screen
import ./people_screen
import ./reset_screens
import ./sign_in { SignInForm }
import ./term_screen
import ./waiting_screen
import ./week_screen

const config = site.Config {}

// Sends each person on to their own first screen.
view Home() at "/" in Shell {
  live me = await Server.account.me()

  task go_on {
    if @me.family_id is some(id) {
      router.replace("/families/{id}")
    } else {
      router.replace("/week")
    }
  }
}

// This takes a screen's place if there's no such address, or if a query that the screen awaits is
// refused.
view ErrorPage(error: CallError) at else in Layout {
  <Doorway>
    // If a session has just ended, the layout is already offering a sign-in.
    if error.kind is :signed_out and not Server.session_ended {
      <SignInForm/>
    } else {
      <h1>{error.message}</h1>
      <a href="/">"Back to the start"</a>
    }
  </Doorway>
}
