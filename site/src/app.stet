// The page. Each screen is a view with an address, in one of the files that's imported here.
import calls { CallError }
import router
import site
import ../../src/account
import ./layout { Layout, Porch, Shell }
import ./account_screen
import ./funeral_screen
import ./funerals_screen
import ./people_screen
import ./plan_screen
import ./requests_screen
import ./reset_screens
import ./schedule_screen
import ./sign_in { SignInForm }

const config = site.Config {}

// Sends each person to the screen that's theirs.
view Home() at "/" in Shell {
  live me = await Server.account.me()

  task forward {
    match @me.role {
      :director | :admin => router.replace("/funerals")
      :provider => router.replace("/requests")
      :family => router.replace("/schedule")
    }
  }

  <main></main>
}

// This takes a screen's place if there's no such address, or if a query that the screen awaits is
// refused.
view ErrorPage(error: CallError) at else in Layout {
  <Porch>
    // If a session has just ended, the layout is already offering a sign-in.
    if error.kind is :signed_out and not Server.session_ended {
      <SignInForm/>
    } else {
      <h1>{error.message}</h1>
      <a href="/">"Go to the first page"</a>
    }
  </Porch>
}
