// The mail to referees and applicants. Each is queued in the change that causes it, so none is lost
// in a crash. Nothing here is given a statement's text, a ruling's reason or who ruled.
//
// This file queues it, and the parts in notices/ do the rest.
part notices/wording, notices/sending, notices/failures, notices/earlier_releases

import error
import json { Json }
import logging
import smtp
import unicode
import server/backend { Tx }
import server/jobs
import server/mail
import server/private_rows
import server/rules { no_caller }
import server/store
import ./access
import ./coverage { Coverage }
import ./files
import ./mail_settings { Mailer }
import ./scholarships { ShownScholarship }
import ./state { database, FailedMail, Mailing, Message, Request, Ruling, State, UserName }

type Topic =
  | request       // to a referee
  | news          // to an applicant, about a referee
  | ruling        // to an applicant
  | earlier_news  // from an earlier release, whose text already says how the file stood

Topic is Json

// `id` is the request's in a notice to a referee, and otherwise the file's. `text` is how the mail
// begins, and `Notice.worded` adds the rest as it's sent.
data Notice { topic: Topic, id: Text, to: Text, subject: Text, text: Text }

Notice is Json {
  is_saved = true
  version = 2

  fn upgrade(take old: NoticeV1) -> Notice {
    Notice { topic: old.topic(), id: old.id, to: old.to, subject: old.subject, text: old.text }
  }
}

data Notices {}

Notices is jobs.Queue {
  name = "notices"
  Value = Notice
}

pub fn tell_referee(db: State, edit tx: Tx, request_id: Str, request: Request, is_reminder: Bool) {
  claim never uses private_rows.read_as

  // The limit on mail goes by the time, and with this its proof needn't look at the wording.
  claim tx.now == (old tx).now

  Notices {}.add(edit tx, request.file_id, for_referee(db, request_id, request, is_reminder))
}

pub type News = arrived | ticks_changed(times: Int) | declined

// A referee can change their ticks any number of times, so the mail about that needs a limit.
const max_tick_mails = 10

pub fn tell_applicant(db: State, edit tx: Tx, request: Request, news: News) {
  claim never uses private_rows.read_as

  if news is :ticks_changed(times) and times > max_tick_mails { return }
  warning = if news == :ticks_changed(max_tick_mails) { last_tick_mail_warning } else { "" }
  queue_for_applicant(db, edit tx, request.file_id, :news, what_happened(request, news), warning)
}

pub fn tell_of_ruling(db: State, edit tx: Tx, file_id: Str, ruling: Ruling) {
  claim never uses private_rows.read_as

  queue_for_applicant(db, edit tx, file_id, :ruling, what_changed(db, ruling))
}

fn tell_of_failure(db: State, edit tx: Tx, request: Request) {
  claim never uses private_rows.read_as

  queue_for_applicant(db, edit tx, request.file_id, :news, what_failed(request), failure_advice)
}

fn queue_for_applicant(
  db: State,
  edit tx: Tx,
  file_id: Str,
  topic: Topic,
  subject: Str,
  advice: Str = "",
) {
  to = db.applicant_of(db.application(file_id)).email
  text: Text = if advice.is_empty() { "{subject}." } else { "{subject}. {advice}" }
  Notices {}.add(edit tx, file_id, Notice { topic, id: file_id, to, subject, text })
}
