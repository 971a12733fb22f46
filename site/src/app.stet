// The page. Each screen is a view with an address. To add one, write it in a file of its own and
// import that file here.
import calls { CallError }
import icons { Icon }
import site
import ./layout { Layout }
import ./account_screen
import ./assignments_screen
import ./bed_screen
import ./families_screen
import ./garden_screen
import ./history_screen
import ./layout_screen
import ./my_beds_screen
import ./people_screen
import ./reset_screens
import ./sign_in { SignInForm }

// The page's settings, which an ordinary app leaves as they are.
const config = site.Config {}

// This takes a screen's place if there's no such address, or if a query that the screen awaits is
// refused.
view ErrorPage(error: CallError) at else in Layout {
  // If a session has just ended, the layout is already offering a sign-in.
  if error.kind is :signed_out and not Server.session_ended {
    <Welcome/>
  } else {
    <div class="empty refusal">
      <Icon name={icons.sprout}/>
      <h1>{error.message}</h1>
      // This loads the page afresh, since a newcomer may be waiting at that very address.
      <a class="button" href="/" rel="external">"Go to the garden"</a>
    </div>
  }
}

view Welcome() {
  <main class="welcome">
    <div class="stack">
      <Icon name={icons.sprout}/>
      <h1>"Beds That Remember"</h1>
      <p>
        "Gardeners come and go, but the soil keeps its history. See what grew in your bed before you, and plan what can go there next."
      </p>
    </div>
    <SignInForm/>
  </main>
}
