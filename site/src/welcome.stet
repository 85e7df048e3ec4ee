// What a visitor sees at any address: what the app is for, and the way in.
import router
import ../../src/coverage { Place }
import ./layout { Brand }
import ./matching_diagram { MatchingDiagram, Writer }
import ./sign_in { SignInForm }

const example_writers: List<Writer> = [
  Writer { position: 0, name: "Ms. Okada", ticks: ["Teacher", "Employer"] },
  Writer { position: 1, name: "Mr. Bell", ticks: ["Teacher"] },
]

const example_places: List<Place> = [
  Place { kind: "Teacher", holder: 1 },
  Place { kind: "Employer", holder: 0 },
  Place { kind: "Community member", holder: none },
]

pub view Welcome() {
  <main class="welcome">
    <div class="stack">
      <Brand/>
      if router.segments().first() == "requests" {
        <h1>"You've been asked for a reference"</h1>
        <p>
          "Sign in with the email address that the request was sent to, or create an account with it. The applicant can never read what you write."
        </p>
      } else {
        <h1>"Know which reference you're still missing"</h1>
        <p>
          "Name your referees. They write in confidence and tick every way they know you, and each is counted wherever that helps your scholarship file most."
        </p>
      }
    </div>
    <SignInForm/>
    <div class="stack">
      <h2>"For example"</h2><MatchingDiagram writers={example_writers} places={example_places}/>
    </div>
  </main>
}
