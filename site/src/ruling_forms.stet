// How the office makes a ruling. Each is chosen with a button, and a dialog then asks why.
import icons { Icon }
import locale
import time
import widgets/dialog
import widgets/menus
import ../../src/files { ApplicantFile, Referee }
import ../../src/office { Dossier }
import ../../src/rulings
import ../../src/state { Reason, Ruling, Verdict }
import ./layout { Field }
import ./ruling_history { command, description }

// Draws nothing unless this user may rule on that request's statement.
pub view VerdictMenu(dossier: Dossier, request_id: Text, on.choose: Ruling) {
  if not dossier.may_rule_on.has(request_id) { return }

  referee = dossier.file.referees.first_where(it => it.id == request_id) else return

  <menus.Menu class="ghost small" aria-label="Rule on the statement from {referee.email}">
    view label() { <Icon name={icons.gavel}/>"Rule" }
    for verdict in choices(referee) key command(verdict) {
      <menus.MenuItem on.click={on.choose(:on_statement(request_id, verdict))}>
        {command(verdict)}
      </menus.MenuItem>
    }
  </menus.Menu>
}

fn choices(referee: Referee) -> List<Verdict> {
  :answered(answer) = referee.status else return []
  struck = referee.exclusion.struck
  answer.ticks.filter(kind => not struck.has(kind)).map(kind => Verdict.strike(kind))
    + struck.map(kind => Verdict.undo_strike(kind))
    + [if referee.exclusion.is_set_aside { Verdict.undo_set_aside } else { Verdict.set_aside }]
}

pub view RulingDialog(file: ApplicantFile, ruling: Ruling, on.close) {
  <dialog.AlertDialog class="ruling" aria-label={description(file, ruling)} on.close={on.close()}>
    // allow(unchecked-edit): Its field starts empty, and replaces nothing.
    <form
      on.submit={
        await Server.rulings.make(file.id, ruling, form)
        on.close()
      }
    >
      <h2>{description(file, ruling)}</h2>
      <ReasonAndButtons applicant={file.applicant} on.cancel={on.close()}/>
    </form>
  </dialog.AlertDialog>
}

pub view TimeButtons(dossier: Dossier, on.choose: Ruling) {
  var is_giving = false

  <div class="row">
    <button on.click={@is_giving = true}>
      <Icon name={icons.calendar_plus}/>
      if dossier.own_date is none { "Give more time" } else { "Change the date" }
    </button>
    if dossier.own_date is some(date) {
      <button class="ghost" on.click={on.choose(:take_time(date))}>"Take the time away"</button>
    }
  </div>
  if @is_giving {
    <TimeDialog dossier={dossier} on.close={@is_giving = false}/>
  }
}

view TimeDialog(dossier: Dossier, on.close) {
  fn give_time(until: time.Date, reason: Reason) {
    await Server.rulings.make(dossier.file.id, :give_time(until), reason)
  }

  <dialog.AlertDialog class="ruling" aria-label="More time" on.close={on.close()}>
    // allow(unchecked-edit): Its fields start empty, and it shows any date that it would replace.
    <form
      on.submit={
        await give_time(form)
        on.close()
      }
    >
      <h2>"More time for {dossier.file.applicant}"</h2>
      <div>
        <Field label="Until" name="until" class="date" type="date" required/>
        <small class="muted">
          "The scholarship's deadline is {locale.date(dossier.usual_deadline)}."
          if dossier.own_date is some(date) { " This file's own date is {locale.date(date)}." }
        </small>
      </div>
      <ReasonAndButtons applicant={dossier.file.applicant} on.cancel={on.close()}/>
    </form>
  </dialog.AlertDialog>
}

// A reason is kept off the device, which someone outside the office may use next.
view ReasonAndButtons(applicant: Str, on.cancel) {
  <div>
    <label>
      "Reason" <textarea name="reason" rows="3" required data-never-store=""></textarea>
    </label>
    <small class="muted">
      "Only the office sees this. {applicant} is emailed what changed, but not why or who ruled."
    </small>
  </div>
  <footer>
    <button type="button" on.click={on.cancel()}>"Cancel"</button>
    <button class="primary">"Make ruling"</button>
  </footer>
}
