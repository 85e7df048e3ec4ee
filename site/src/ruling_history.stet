// Rulings in words, and a file's history of them.
import locale
import ../../src/files { ApplicantFile }
import ../../src/office { Dossier }
import ../../src/state { Ruling, Verdict }

pub fn command(verdict: Verdict) -> Text {
  match verdict {
    :strike(kind) => "Strike {kind}"
    :undo_strike(kind) => "Undo the strike of {kind}"
    :set_aside => "Set aside"
    :undo_set_aside => "Undo setting aside"
  }
}

// This gives a referee's address, since an applicant can call two of them by one name.
pub fn description(file: ApplicantFile, ruling: Ruling) -> Text {
  match ruling {
    :on_statement(request_id, verdict) => {
      referee = file.referees.first_where(it => it.id == request_id)
        else panic("a statement stays in its file")
      "{command(verdict)}: {referee.name} ({referee.email})"
    }
    :give_time(until) => "Give until {locale.date(until)}"
    :take_time(until) => "Take away the time until {locale.date(until)}"
  }
}

pub view RulingHistory(dossier: Dossier) {
  <h2>"Rulings"</h2>
  if dossier.history.is_empty() { <p class="muted">"Nobody has ruled on this file."</p> }
  <ul class="list history">
    for i, past in dossier.history key dossier.history.size - i {
      <li>
        <div>
          <strong>{description(dossier.file, past.ruling)}</strong>
          <small>"{past.ruler} · {locale.date_time(past.at)}"</small>
          <p class="written">{past.reason}</p>
        </div>
      </li>
    }
  </ul>
}
