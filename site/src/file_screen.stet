// An applicant's own file.
import icons { Icon }
import widgets/dialog
import widgets/toasts
import ../../share/terms { Kind }
import ../../src/applications
import ../../src/files { ApplicantFile, Referee }
import ../../src/referees
import ./layout { BackLink, Shell }
import ./matching_diagram { MatchingDiagram, writers_in }
import ./referee_list { AskForm, RefereeRow }
import ./scholarship_parts { Deadline }
import ./standing { Standing, all_of }

view FileScreen(id: Text) at "/files/{id}" in Shell {
  live file = await Server.applications.one(id)

  <title>{@file.scholarship.terms.title}</title>
  <main class="flow">
    <hgroup>
      <BackLink href="/" label="All scholarships"/>
      <h1>{@file.scholarship.terms.title}</h1>
      <p class="written">{@file.scholarship.terms.summary}</p>
      <Deadline scholarship={@file.scholarship}/>
    </hgroup>
    <Standing file={@file}/>
    <div class="with-aside">
      <div class="stack">
        <MatchingDiagram writers={writers_in(@file)} places={@file.coverage.places}/>
        <YourReferees file={@file}/>
      </div>
      if @file.scholarship.is_open {
        <aside class="stack">
          <AskForm file={@file}/><WhoCounts kinds={@file.scholarship.terms.kinds}/>
        </aside>
      }
    </div>
  </main>
}

view YourReferees(file: ApplicantFile) {
  live is_open = file.scholarship.is_open

  <section class="stack">
    <h2>"Your referees"</h2>
    if file.referees.is_empty() {
      <p class="empty">
        "You haven't asked anyone. Each reference has to come from a different person."
      </p>
    } else if @is_open and not file.unasked.is_empty() {
      <p class="alert primary">"You still need to ask someone for: {all_of(file.unasked)}."</p>
    }
    <ul class="list people">
      for referee in file.referees {
        <RefereeRow referee={referee}>
          if @is_open and referee.status is :waiting { <WaitingButtons referee={referee}/> }
        </RefereeRow>
      }
    </ul>
    <p class="note">
      <Icon name={icons.lock}/>
      "Statements are confidential. You see that one has arrived, and the office reads them once your file is complete."
    </p>
  </section>
}

view WaitingButtons(referee: Referee) {
  if referee.may_be_mailed {
    <button
      class="small"
      aria-label="Remind {referee.name}"
      on.click={
        await Server.referees.remind(referee.id)
        toasts.show("A reminder is on its way to {referee.name}.", kind: :success)
      }
    >
      "Remind"
    </button>
  }
  <button
    class="ghost small"
    aria-label="Withdraw request to {referee.name}"
    on.click={
      if await dialog.confirm(
        "Withdraw your request to {referee.name}?",
        detail: "They won't be able to send a statement unless you ask them again.",
        accept: "Withdraw",
      ) {
        await Server.referees.withdraw(referee.id)
      }
    }
  >
    "Withdraw"
  </button>
}

view WhoCounts(kinds: List<Kind>) {
  <dl class="who-counts">
    for kind in kinds.filter(it => not it.hint.is_blank()) key kind.name {
      <div><dt>{kind.name}</dt><dd>{kind.hint}</dd></div>
    }
  </dl>
}
