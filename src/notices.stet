// The mail to referees and applicants. Each is queued in the change that causes it, so none is lost
// in a crash. Nothing here is given a statement's text, a ruling's reason or who ruled.
//
// This file queues it, and the parts in notices/ do the rest.
part notices/wording, notices/sending, notices/failures, notices/earlier_releases

import error
import json { Json }
import logging
import smtp
import unicode
import server/backend { Tx }
import server/jobs
import server/mail
import server/private_rows
import server/rules { no_caller }
import server/store
import ./access
import ./coverage { Coverage }
import ./files { ApplicantFile }
import ./mail_settings { Mailer }
import ./scholarships { ShownScholarship }
import ./state {
  database, Application, FailedMail, Mailing, Message, Request, Ruling, State, UserName,
}

// The mail ends with a link to /`screen`/`id`. With `adds_standing`, it first says how the file
// `id` stands, and with `adds_closing` too, when that closes. Those are looked up as it's sent,
// since a mail that was held up can follow a newer one.
data Notice {
  to: Text,
  subject: Text,
  text: Text,
  screen: Text,
  id: Text,
  adds_standing: Bool = false,
  adds_closing: Bool = false,
}

Notice is Json { is_saved = true }

fn Notice.is_for_referee(self) -> Bool { @screen == "requests" }

data Notices {}

Notices is jobs.Queue {
  name = "notices"
  Value = Notice
}

pub fn tell_referee(db: State, edit tx: Tx, request_id: Str, request: Request, is_reminder: Bool) {
  claim never uses private_rows.read_as

  Notices {}.add(edit tx, request.file_id, for_referee(db, request_id, request, is_reminder))
}

pub type News = arrived | ticks_changed(times: Int) | declined

// A referee can change their ticks any number of times, so the mail about that needs a limit.
const max_tick_mails = 10

pub fn tell_applicant(db: State, edit tx: Tx, request: Request, news: News) {
  claim never uses private_rows.read_as

  if news is :ticks_changed(times) and times > max_tick_mails { return }
  subject = match news {
    :arrived => "The statement from {request.name} has arrived"
    :ticks_changed(_) => "{request.name} has changed how they know you"
    :declined => "{request.name} can't give you a reference"
  }

  warning = if news == :ticks_changed(max_tick_mails) {
    " We won't email you about their next changes, so check your file before the deadline."
  } else {
    ""
  }

  Notices {}.add(edit tx, request.file_id, Notice {
    to: db.applicant_of(db.application_of(request)).email,
    subject,
    text: "{subject}.{warning}",
    screen: "files",
    id: request.file_id,
    adds_standing: true,
  })
}

pub fn tell_of_ruling(
  db: State,
  edit tx: Tx,
  file_id: Str,
  application: Application,
  ruling: Ruling,
) {
  claim never uses private_rows.read_as

  subject = what_changed(db, ruling)
  Notices {}.add(edit tx, file_id, Notice {
    to: db.applicant_of(application).email,
    subject,
    text: "{subject}.",
    screen: "files",
    id: file_id,
    adds_standing: true,
    adds_closing: true,
  })
}

fn tell_of_failure(db: State, edit tx: Tx, request: Request) {
  claim never uses private_rows.read_as

  subject: Text = "We couldn't email your request to {request.email}"
  Notices {}.add(edit tx, request.file_id, Notice {
    to: db.applicant_of(db.application_of(request)).email,
    subject,
    text: "{subject}. Please check that address, or ask someone else.",
    screen: "files",
    id: request.file_id,
    adds_standing: true,
  })
}
