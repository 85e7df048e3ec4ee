// The first screen, which has the user's own files, and the other scholarships.
import icons { Icon }
import router
import ../../src/account
import ../../src/applications
import ../../src/files { ApplicantFile }
import ../../src/office
import ../../src/scholarships { ShownScholarship }
import ../../src/statements
import ./layout { Shell }
import ./requests_screen { RequestList, needs_answer }
import ./scholarship_parts { Deadline, ScholarshipCard }
import ./standing { Meter, headline }

view HomeScreen() at "/" in Shell {
  live me = await Server.account.me()
  live offered = await Server.scholarships.list()
  live my_files = await Server.applications.mine()
  live others = @offered.filter(it => not @my_files.any(file => file.scholarship.id == it.id))
  live requests = await Server.statements.invitations()
  live unanswered = @requests.filter(needs_answer)

  <main class="flow">
    if not @unanswered.is_empty() {
      <div class="card stack">
        <h2>"You've been asked for a reference"</h2>
        <RequestList requests={@unanswered}/>
      </div>
    }
    <header>
      <h1>
        if @my_files.is_empty() { "Scholarships" } else { "Your applications" }
      </h1>
      if @me.is_office {
        <a class="button primary" href="/office/new"><Icon name={icons.plus}/>"New scholarship"</a>
      }
    </header>
    if @offered.is_empty() { <p class="empty">"No scholarships are on offer yet."</p> }
    if not @my_files.is_empty() {
      <ul class="tiles">
        for file in @my_files { <FileCard file={file}/> }
      </ul>
      if not @others.is_empty() { <h2>"Other scholarships"</h2> }
    }
    <ul class="tiles">
      for scholarship in @others {
        <ScholarshipCard scholarship={scholarship}>
          if @me.is_office {
            <OfficeSummary scholarship={scholarship}/>
          } else if scholarship.is_open {
            <ApplyButton scholarship={scholarship}/>
          }
        </ScholarshipCard>
      }
    </ul>
  </main>
}

view FileCard(file: ApplicantFile) {
  live title = file.scholarship.terms.title
  live missing = file.coverage.missing
  live required = file.coverage.places.size

  <li class="card stack">
    <div>
      <h3>{@title}</h3>
      <Deadline scholarship={file.scholarship}/>
    </div>
    <strong class={if @missing.is_empty() { "success" } else { "warning" }}>
      {headline(file)}
    </strong>
    <footer class="row">
      <Meter filled={@required - @missing.size} required={@required}/>
      <a class="button end" href="/files/{file.id}" aria-label="Open your file for {@title}">
        "Open your file"
      </a>
    </footer>
  </li>
}

view ApplyButton(scholarship: ShownScholarship) {
  <button
    class="primary end"
    aria-label="Apply for {scholarship.terms.title}"
    on.click={
      file_id = await Server.applications.start(scholarship.id)
      router.push("/files/{file_id}")
    }
  >
    "Apply"
  </button>
}

// The cards all make the same call, so they share one request.
view OfficeSummary(scholarship: ShownScholarship) {
  live tallies = Server.office.tallies()

  if @tallies is some(tallies)
      and tallies.first_where(it => it.scholarship_id == scholarship.id) is some(tally) {
    <span class="tally">
      "{tally.applicants.with_noun("applicant", "applicants")} · {tally.complete} complete"
    </span>
    if tally.unread > 0 { <span class="badge primary">"{tally.unread} to read"</span> }
  }
  <a
    class="button end"
    href="/office/{scholarship.id}"
    aria-label="See the files for {scholarship.terms.title}"
  >
    "See the files"
  </a>
}
