// An applicant's own file.
import ../../src/applications
import ./layout { BackLink, Shell }
import ./scholarship_parts { Deadline }
import ./standing { Standing }

view FileScreen(id: Text) at "/files/{id}" in Shell {
  live file = await Server.applications.one(id)

  <title>{@file.scholarship.terms.title}</title>
  <main class="flow">
    <hgroup>
      <BackLink href="/" label="All scholarships"/>
      <h1>{@file.scholarship.terms.title}</h1>
      <Deadline scholarship={@file.scholarship}/>
    </hgroup>
    <Standing file={@file}/>
  </main>
}
