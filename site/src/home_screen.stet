// The first screen, which lists the scholarships.
import icons { Icon }
import ../../src/account
import ../../src/scholarships
import ./layout { Shell }
import ./scholarship_parts { ScholarshipCard }

view HomeScreen() at "/" in Shell {
  live me = await Server.account.me()
  live offered = await Server.scholarships.list()

  <main class="flow">
    <header>
      <h1>"Scholarships"</h1>
      if @me.is_office {
        <a class="button primary" href="/office/new"><Icon name={icons.plus}/>"New scholarship"</a>
      }
    </header>
    if @offered.is_empty() { <p class="empty">"No scholarships are on offer yet."</p> }
    <ul class="tiles">
      for scholarship in @offered {
        <ScholarshipCard scholarship={scholarship}>
          if @me.is_office {
            <a class="button" href="/office/{scholarship.id}/edit">"Edit"</a>
          }
        </ScholarshipCard>
      }
    </ul>
  </main>
}
