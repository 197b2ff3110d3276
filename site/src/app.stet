// The page. Each screen is a view with an address, in one of the files that's imported here.
import calls { CallError }
import site
import ./layout { Layout, TopBar }
import ./account_screen
import ./compare_screen
import ./example_screen
import ./findings_screen
import ./join_screen
import ./manuscript_screen
import ./people_screen
import ./reading_screen
import ./reset_screens
import ./shelf_screen
import ./slips_screen
import ./solution_screen
import ./welcome { Welcome }

const config = site.Config {}

// This takes a screen's place if there's no such address, or if a query that the screen awaits is
// refused.
view ErrorPage(error: CallError) at else in Layout {
  <TopBar/>

  // If a session has just ended, the layout is already offering a sign-in.
  if error.kind is :signed_out and not Server.session_ended {
    <Welcome/>
  } else {
    <main class="flow narrow">
      <h1>{error.message}</h1>
      <a href="/">"Go to your shelf"</a>
    </main>
  }
}
