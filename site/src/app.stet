// The page. Each screen is a view with an address. To add one, write it in a file of its own and
// import that file here.
import calls { CallError }
import site
import ./layout { Brand, Layout }
import ./account_screen
import ./applicants_screen
import ./dossier_screen
import ./file_screen
import ./home_screen
import ./people_screen
import ./reference_screen
import ./requests_screen
import ./reset_screens
import ./terms_screens
import ./welcome { Welcome }

// A teacher may write on a computer that the applicant uses too, so no draft outlasts a sign-out.
const config = site.Config { erase_unsent_at_sign_out: true }

// This takes a screen's place if there's no such address, or if a query that the screen awaits is
// refused.
view ErrorPage(error: CallError) at else in Layout {
  // If a session has just ended, the layout is already offering a sign-in.
  if error.kind is :signed_out and not Server.session_ended {
    <Welcome/>
  } else {
    <main class="flow narrow">
      <Brand/>
      <h1>{error.message}</h1>
      <div class="row">
        <a class="button primary" href="/">"Go to the scholarships"</a>
        <button on.click={Server.sign_out("/")}>"Sign in as someone else"</button>
      </div>
    </main>
  }
}
