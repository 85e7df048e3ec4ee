// Rulings in words, and a file's history of them.
import locale
import ../../src/files { ApplicantFile }
import ../../src/rulings { PastRuling }
import ../../src/state { Ruling, Verdict }

pub fn command(verdict: Verdict) -> Text {
  match verdict {
    :strike(kind) => "Strike {kind}"
    :undo_strike(kind) => "Undo the strike of {kind}"
    :set_aside => "Set aside"
    :undo_set_aside => "Undo setting aside"
  }
}

// This gives a referee's address, since an applicant can call two of them by one name.
pub fn description(file: ApplicantFile, ruling: Ruling) -> Text {
  match ruling {
    :on_statement(request_id, verdict) => {
      // The file and its history are fetched apart, so the file may be a moment behind.
      referee = file.referees.first_where(it => it.id == request_id) else return command(verdict)
      "{command(verdict)}: {referee.name} ({referee.email})"
    }
    :give_time(until) => "Give until {locale.date(until)}"
    :take_time(until) => "Take away the time until {locale.date(until)}"
  }
}

pub view RulingHistory(file: ApplicantFile, history: List<PastRuling>) {
  <h2>"Rulings"</h2>
  if history.is_empty() { <p class="muted">"Nobody has ruled on this file."</p> }
  <ul class="list history">
    for i, past in history key history.size - i {
      <li>
        <div>
          <strong>{description(file, past.ruling)}</strong>
          <small>"{past.ruler} · {locale.date_time(past.at)}"</small>
          <p class="written">{past.reason}</p>
        </div>
      </li>
    }
  </ul>
}
