// The page. Each screen is a view with an address, in one of the files that are imported here.
import calls { CallError }
import router
import site
import ../../src/account
import ./layout { Layout, Shell }
import ./account_screen
import ./limits_screen
import ./people_screen
import ./reset_screens
import ./sign_in { SignInForm }
import ./team_screen
import ./year_screen

const config = site.Config {}

view Home() at "/" in Shell {
  live me = await Server.account.me()

  task go_on {
    year = @me.usual_year
    if @me.is_clerk { router.replace("/team/{year}") } else { router.replace("/years/{year}") }
  }

  <p class="muted">"Opening {@me.usual_year}…"</p>
}

// This takes a screen's place if there's no such address, or if a query that the screen awaits is
// refused.
view ErrorPage(error: CallError) at else in Layout {
  <div class="stack doorway">
    // If a session has just ended, the layout is already offering a sign-in.
    if error.kind is :signed_out and not Server.session_ended {
      <SignInForm/>
    } else {
      <h1>{error.message}</h1>
      <a href="/">"Go to the start"</a>
    }
  </div>
}
