// What happens once a referee's mail is given up.
part of notices

// The queue tells nobody when it gives a job up, so a referee's mail ends with an answer instead.
type Outcome = sent | given_up(Mailing)

fn save_outcome(edit db: State, edit tx: Tx, notice: Notice, outcome: Outcome) {
  if outcome is :given_up(mailing) { save_failure(edit db, edit tx, notice.id, mailing) }
}

fn mailing_of(job: jobs.Job<Notice>) -> Mailing {
  Mailing { to: job.value.to, queued_at: job.added_at }
}

// Saves that this mail was given up, if it's the request's latest. A withdrawn request or a closed
// file may come back, so it's saved for those too, but the applicant isn't told.
fn save_failure(edit db: State, edit tx: Tx, request_id: Str, mailing: Mailing) {
  spec is_latest = (old db).requests.row(request_id)?.latest_mail() == mailing
  claim if is_latest { files.has_failed(db, request_id) } else { identical(db, old db) }
  claim tell_of_failure.calls.size
    <= if is_latest and not files.has_failed(old db, request_id) { 1 } else { 0 }

  request = db.requests.get(request_id) else panic("a request is never removed")
  if request.latest_mail() != mailing or db.mail_given_up_at(request_id, request) is not none {
    return
  }

  db.failed_mails.put(request_id, FailedMail { mail: mailing, given_up_at: tx.now })
  terms = access.file_terms(db, request.file_id, db.application_of(request))
  if request.status is :waiting and terms.is_open(tx.now) { tell_of_failure(db, edit tx, request) }
}
