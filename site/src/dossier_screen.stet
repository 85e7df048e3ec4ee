// Where the office reads a file, or sees why it can't yet, and rules on it.
import calls
import icons { Icon }
import locale
import ../../src/office { Dossier, Letter }
import ../../src/rulings
import ../../src/state { Ruling }
import ./layout { BackLink, Shell }
import ./matching_diagram { MatchingDiagram, writers_in }
import ./referee_list { RefereeRow, WhatIsExcluded }
import ./ruling_forms { RulingDialog, TimeButtons, VerdictMenu }
import ./ruling_history { RulingHistory }
import ./scholarship_parts { Deadline }
import ./standing { Standing }

view DossierScreen(id: Text) at "/read/{id}" in Shell {
  live dossier = await Server.office.dossier(id)
  live history = await Server.rulings.history(id)
  live file = @dossier.file
  live others = @file.referees.filter(it => not @dossier.letters.any(letter => letter.id == it.id))

  // This is kept here, since a ruling can seal the statement that it was chosen from.
  var chosen: Ruling? = none

  <title>"{@file.applicant}'s file"</title>
  <main class="flow medium">
    <header>
      <hgroup>
        <BackLink href="/office/{@file.scholarship.id}" label={@file.scholarship.terms.title}/>
        <h1>{@file.applicant}</h1>
        <p>{@dossier.email}</p>
        <Deadline scholarship={@file.scholarship}/>
      </hgroup>
      if @dossier.stage is not :own_file {
        <TimeButtons dossier={@dossier} on.choose={@chosen = value}/>
      }
    </header>
    <Standing file={@file}/>
    if not @file.scholarship.is_open and not @file.coverage.missing.is_empty() {
      <div class="alert warning">
        "This file has closed, so {@file.applicant} needs more time to complete it."
      </div>
    }
    <MatchingDiagram writers={writers_in(@file)} places={@file.coverage.places}/>
    if @dossier.letters.is_empty() {
      <p class="note">
        <Icon name={icons.lock}/>
        if @dossier.stage is :own_file {
          "This is your own file, so you can't read its statements."
        } else {
          "The statements stay sealed until the file is complete."
        }
      </p>
    }
    for letter in @dossier.letters {
      <LetterCard letter={letter}>
        <VerdictMenu dossier={@dossier} request_id={letter.id} on.choose={@chosen = value}/>
      </LetterCard>
    }
    if not @dossier.letters.is_empty() { <ReadingMark dossier={@dossier}/> }
    if not @others.is_empty() {
      <h2>
        if @dossier.letters.is_empty() { "Referees" } else { "Also asked" }
      </h2>
      <ul class="list people">
        for referee in @others {
          <RefereeRow referee={referee}>
            <VerdictMenu dossier={@dossier} request_id={referee.id} on.choose={@chosen = value}/>
          </RefereeRow>
        }
      </ul>
    }
    if @dossier.stage is not :own_file { <RulingHistory file={@file} history={@history}/> }
    if @chosen is some(ruling) {
      <RulingDialog file={@file} ruling={ruling} on.close={@chosen = none}/>
    }
  </main>
}

// `children` are the card's buttons.
view LetterCard(letter: Letter, children: view()) {
  <article class="card stack letter">
    <header class="row">
      <div>
        <h2>{letter.name}</h2>
        <small class="muted">"{letter.email} · ticked {locale.list(letter.ticks)}"</small>
        <WhatIsExcluded exclusion={letter.exclusion}/>
      </div>
      if letter.counts_as is some(kind) {
        <span class="badge success end">"Counts as {kind}"</span>
      } else if letter.exclusion.is_set_aside {
        <span class="badge danger end">"Set aside"</span>
      } else if letter.exclusion.remaining(letter.ticks).is_empty() {
        <span class="badge danger end">"Doesn't count"</span>
      } else {
        <span class="badge end">"Spare"</span>
      }
      children()
    </header>
    <p class="written statement">{letter.text}</p>
    <small class="muted">
      "Sent {locale.date_time(letter.arrived_at)}"
      if letter.named_as != letter.name { " · the applicant named them as “{letter.named_as}”" }
      if letter.revised_at is some(moment) { " · revised {locale.date_time(moment)}" }
    </small>
  </article>
}

view ReadingMark(dossier: Dossier) {
  live decision = calls.deciding_on(dossier.version)

  <div class="row">
    <p class="muted">
      if dossier.readers.is_empty() {
        "Nobody has marked this file as read."
      } else {
        "Read by {locale.list(dossier.readers)}."
      }
    </p>
    if dossier.stage is :done {
      <button class="end" on.click={await Server.office.mark_unread(dossier.file.id)}>
        "Mark as unread"
      </button>
    } else {
      <button
        class="primary end"
        on.click={await Server.office.mark_read(dossier.file.id, @decision.seen)}
      >
        <Icon name={icons.check}/>"Mark as read"
      </button>
    }
  </div>
}
