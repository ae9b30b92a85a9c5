// The page. Each screen is a view with an address, in one of the files that's imported here.
import calls { CallError }
import icons { Icon }
import router
import site
import ./layout { Layout }
import ./account_screen
import ./card_screen
import ./crew_screen
import ./diagram_screen
import ./outing_screen
import ./outings_screen
import ./point_screen
import ./questions_screen
import ./reading_screen
import ./reset_screens
import ./sails_screen
import ./welcome { Welcome }

const config = site.Config {}

// This takes a screen's place if there's no such address, or if a query that the screen awaits is
// refused.
view ErrorPage(error: CallError) at else in Layout {
  // If a session has just ended, the layout is already offering a sign-in.
  if error.kind is :signed_out and not Server.session_ended {
    <Welcome/>
  } else {
    <Refusal error={error}/>
  }
}

view Refusal(error: CallError) {
  <div class="refusal">
    <Icon name={icons.anchor}/>
    <h1>{error.message}</h1>
    if not router.segments().is_empty() { <a class="button" href="/">"Go to the diagram"</a> }
  </div>
}
