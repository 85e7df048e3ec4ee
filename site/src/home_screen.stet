// The first screen, which lists the scholarships.
import ../../src/scholarships
import ./layout { Layout }

view HomeScreen() at "/" in Layout {
  live offered = await Server.scholarships.list()

  <header>
    <h1>"Scholarships"</h1>
    <button on.click={Server.sign_out("/")}>"Sign out"</button>
  </header>
  <ul class="list">
    for scholarship in @offered { <li>{scholarship.terms.title}</li> }
  </ul>
}
