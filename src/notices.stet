// The mail to referees and applicants. Each is queued in the change that causes it, so none is lost
// in a crash. Nothing here is given a statement's text, a ruling's reason or who ruled.
import error
import json { Json }
import logging
import smtp
import unicode
import server/backend { Tx }
import server/jobs
import server/mail
import server/private_rows
import server/rules { no_caller }
import server/store
import ./access
import ./coverage { Coverage }
import ./files { ApplicantFile }
import ./mail_settings { Mailer }
import ./scholarships { ShownScholarship }
import ./state {
  database, Application, FailedMail, Mailing, Message, Request, Ruling, State, UserName,
}

// The mail ends with a link to /`screen`/`id`. With `adds_standing`, it first says how the file
// `id` stands, and with `adds_closing` too, when that closes. Those are looked up as it's sent,
// since a mail that was held up can follow a newer one.
data Notice {
  to: Text,
  subject: Text,
  text: Text,
  screen: Text,
  id: Text,
  adds_standing: Bool = false,
  adds_closing: Bool = false,
}

Notice is Json { is_saved = true }

fn Notice.is_for_referee(self) -> Bool { @screen == "requests" }

data Notices {}

Notices is jobs.Queue {
  name = "notices"
  Value = Notice
}

pub fn tell_referee(db: State, edit tx: Tx, request_id: Str, request: Request, is_reminder: Bool) {
  claim never uses private_rows.read_as

  Notices {}.add(edit tx, request.file_id, for_referee(db, request_id, request, is_reminder))
}

// A referee takes this for the office's words, so the applicant's only ones in it are her name.
fn for_referee(db: State, request_id: Str, request: Request, is_reminder: Bool) -> Notice {
  application = db.application_of(request)
  applicant = on_one_line(db.applicant_of(application).name)
  terms = access.file_terms(db, request.file_id, application)
  note = if request.message.is_blank() {
    ""
  } else {
    "They have left you a note, which is on the request's screen.\n\n"
  }

  text = """
    Hello,

    {applicant} is applying for {terms.title}, and has named you as a referee.
    Your statement is due by {terms.deadline}, and they will never be able to read it.

    {note}To write or to decline, open this link and sign in as {request.email}.
    If you're new, create an account with that address.
    """

  prefix = if is_reminder { "Reminder: " } else { "" }
  subject = "{prefix}{applicant} has asked you for a reference"
  Notice { to: request.email, subject, text, screen: "requests", id: request_id }
}

fn on_one_line(name: Str) -> Text {
  parts = unicode.split_where(name, char => char.is_space() or char.is_unsafe_to_print())
  parts.filter(part => not part.is_empty()).join(" ")
}

// A referee's mail is the same whatever the applicant's note says, if there is one, and whatever
// name she gave them. Nothing calls this.
pub fn mail_ignores_her_words(
  db: State,
  id: Text,
  request: Request,
  name: UserName,
  message: Message,
  is_reminder: Bool,
) -> ProofOnly<Bool> {
  claim if succeeds and message.is_blank() == request.message.is_blank() { result }

  retyped = Request { ..request, name, message }
  var other = copy db

  // allow(lost-edit): The copy is only made to word the same mail.
  other.requests.put(id, retyped)
  (first, second) =
    (for_referee(db, id, request, is_reminder), for_referee(other, id, retyped, is_reminder))
  proof_only(first == second)
}

pub type News = arrived | ticks_changed(times: Int) | declined

// A referee can change their ticks any number of times, so the mail about that needs a limit.
const max_tick_mails = 10

pub fn tell_applicant(db: State, edit tx: Tx, request: Request, news: News) {
  claim never uses private_rows.read_as

  if news is :ticks_changed(times) and times > max_tick_mails { return }
  subject = match news {
    :arrived => "The statement from {request.name} has arrived"
    :ticks_changed(_) => "{request.name} has changed how they know you"
    :declined => "{request.name} can't give you a reference"
  }

  warning = if news == :ticks_changed(max_tick_mails) {
    " We won't email you about their next changes, so check your file before the deadline."
  } else {
    ""
  }

  Notices {}.add(edit tx, request.file_id, Notice {
    to: db.applicant_of(db.application_of(request)).email,
    subject,
    text: "{subject}.{warning}",
    screen: "files",
    id: request.file_id,
    adds_standing: true,
  })
}

pub fn tell_of_ruling(
  db: State,
  edit tx: Tx,
  file_id: Str,
  application: Application,
  ruling: Ruling,
) {
  claim never uses private_rows.read_as

  subject = what_changed(db, ruling)
  Notices {}.add(edit tx, file_id, Notice {
    to: db.applicant_of(application).email,
    subject,
    text: "{subject}.",
    screen: "files",
    id: file_id,
    adds_standing: true,
    adds_closing: true,
  })
}

// An undoing doesn't say that anything counts again, since another ruling may still be in force.
fn what_changed(db: State, ruling: Ruling) -> Text {
  match ruling {
    :on_statement(request_id, verdict) => {
      name = db.requests.get(request_id)?.name else panic("a request is never removed")
      match verdict {
        :strike(kind) => "The office has struck the {kind} tick from {name}"
        :undo_strike(kind) => "The {kind} tick from {name} is no longer struck"
        :set_aside => "The office has set aside the statement from {name}"
        :undo_set_aside => "The statement from {name} is no longer set aside"
      }
    }
    :give_time(until) => "The office has given you until {until}"
    :take_time(_) => "The office has taken away the extra time that it gave you"
  }
}

// Saves that this mail was given up, if it's the request's latest. A withdrawn request or a closed
// file may come back, so it's saved for those too, but the applicant isn't told.
fn save_failure(edit db: State, edit tx: Tx, request_id: Str, mailing: Mailing) {
  spec is_latest = (old db).requests.row(request_id)?.latest_mail() == mailing
  claim if is_latest { files.has_failed(db, request_id) } else { identical(db, old db) }
  claim tell_of_failure.calls.size
    <= if is_latest and not files.has_failed(old db, request_id) { 1 } else { 0 }

  request = db.requests.get(request_id) else panic("a request is never removed")
  if request.latest_mail() != mailing or db.mail_given_up_at(request_id, request) is not none {
    return
  }

  db.failed_mails.put(request_id, FailedMail { mail: mailing, given_up_at: tx.now })
  terms = access.file_terms(db, request.file_id, db.application_of(request))
  if request.status is :waiting and terms.is_open(tx.now) { tell_of_failure(db, edit tx, request) }
}

fn tell_of_failure(db: State, edit tx: Tx, request: Request) {
  claim never uses private_rows.read_as

  subject: Text = "We couldn't email your request to {request.email}"
  Notices {}.add(edit tx, request.file_id, Notice {
    to: db.applicant_of(db.application_of(request)).email,
    subject,
    text: "{subject}. Please check that address, or ask someone else.",
    screen: "files",
    id: request.file_id,
    adds_standing: true,
  })
}

// An earlier release began a referee's mail with "Dear", and put the applicant's words in it. One
// of those may still be waiting for the relay.
fn Notice.without_her_words(self, db: State) -> Notice {
  claim never uses private_rows.read_as

  if not @is_for_referee() or not @text.starts_with("Dear ") { return self }
  request = db.requests.get(@id) else panic("a request is never removed")
  is_reminder = @subject.starts_with("Reminder: ")
  for_referee(db, @id, Request { ..request, email: @to }, is_reminder)
}

fn Notice.worded(self, db: State, now: Moment) -> Text {
  claim never uses private_rows.read_as

  if not @adds_standing { return @text }
  application = db.applications.get(@id) else panic("an application is never removed")
  file = files.shown(db, @id, application, now)
  text: Text =
    "{@text}\n\nYour file for {file.scholarship.terms.title} is {standing(file.coverage)}."
  if @adds_closing { "{text}\n\n{closing(file.scholarship)}" } else { text }
}

fn closing(scholarship: ShownScholarship) -> Text {
  date = scholarship.terms.deadline
  if scholarship.is_open {
    "It closes once {date} has ended in every time zone."
  } else {
    "It has closed, since it was due by {date}."
  }
}

fn standing(found: Coverage) -> Text {
  if found.missing.is_empty() { return "complete" }
  missing: Text = "still missing: {found.missing.join(", ")}"
  if found.also_helpful.is_empty() { return missing }
  "{missing}. Another {found.also_helpful.join(" or ")} would help too"
}

// An earlier release left the mails that it gave up in the queue, which keeps them for 30 days.
pub fn save_earlier_failures() {
  given_up = store.read_state(database.jobs(), all => {
    all.stuck(Notices {}, most: all.count(Notices {}) + all.count_given_up(Notices {}))
      .filter(job => job.is_given_up and job.value.is_for_referee())
      .map(job => (copy job.value.id, mailing_of(job)))
  })

  for (request_id, mailing) in given_up {
    database.change(no_caller(), (db, tx) => save_failure(edit db, edit tx, request_id, mailing))
  }
}

// Sends until the server stops. account_mail logs what's wrong with the settings.
pub fn send_queued() {
  (mailer, site_url) = (mail_settings.mailer(), mail_settings.site_url()) catch _ { return }

  // A file's mails go one at a time, so that a slow one can't be overtaken once it's worded.
  options = jobs.Options { max_concurrent_per_owner: 1 }
  Notices {}.run(
    database,
    :one_peer,
    job => send(mailer, site_url, job),
    save_outcome,
    options: options,
  )
}

// The queue tells nobody when it gives a job up, so a referee's mail ends with an answer instead.
type Outcome = sent | given_up(Mailing)

fn save_outcome(edit db: State, edit tx: Tx, notice: Notice, outcome: Outcome) {
  if outcome is :given_up(mailing) { save_failure(edit db, edit tx, notice.id, mailing) }
}

fn mailing_of(job: jobs.Job<Notice>) -> Mailing {
  Mailing { to: job.value.to, queued_at: job.added_at }
}

fn send(mailer: Mailer, site_url: Href, job: jobs.Job<Notice>) -> Outcome {
  notice = job.value.without_her_words(database.state())
  address =
    smtp.Address.parse_international(notice.to) else fail jobs.give_up(error.other("bad address"))
  link: Href = "{site_url}/{notice.screen}/{notice.id}"
  message = smtp.Mail {
    sender: smtp.Mailbox { name: "The Right Three References", address: mailer.sender },
    to: [smtp.Mailbox { name: "", address }],
    subject: notice.subject,
    text: "{notice.worded(database.state(), Clock.now())}\n\n{link}\n",
  }

  verdict = mail.try_send_smtp(mailer.relay, job.idempotency_key, message)
  jobs.require_sent(verdict) catch e {
    is_final = job.is_last_try or verdict is :give_up(_, _)
    if not (is_final and notice.is_for_referee()) { fail e }
    logging.error("gave up on a mail to a referee: {e}")
    return :given_up(mailing_of(job))
  }

  :sent
}
