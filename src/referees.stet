// What an applicant does about their referees.
import calls
import server/backend { Tx, User }
import ./access
import ./addresses
import ./allowance
import ./mailbox
import ./notices
import ./state { Application, Message, Request, State, UserName }

// Each request sends mail to an address of the applicant's choosing, so there have to be limits.
const max_requests = 30  // in one file
const max_mails = 60     // for one applicant's mailbox, in any 24 hours

pub data Nomination { name: UserName, email: Text, asked_as: Text, message: Message = "" }

export mutation ask(
  user: User,
  edit db: State,
  edit tx: Tx,
  file_id: Text,
  nomination: Nomination,
) {
  // Whenever a request is made, or its address changes, that exact address is mailed.
  claim if succeeds {
    every changed: Text {
      if db.requests.row(changed) is some(saved)
          and (old db).requests.row(changed)?.email != saved.email {
        any notices.tell_referee(_, _, linked, mailed, _) returned _ {
          linked == changed and mailed.email == saved.email
        }
      }
    }
  }

  application = access.own_application(db, user, file_id)
  access.check_open(access.file_terms(db, file_id, application), tx.now)
  address = addresses.for_request(nomination.email)
  check_nomination(db, application, nomination.asked_as, address)

  // A file has each mailbox once, so someone who was withdrawn gets their old request back.
  (id, earlier) = db.requests.find(it => it.mailbox, (file_id, mailbox.of(address)))
    else return ask_someone_new(edit db, edit tx, file_id, nomination, address)
  if earlier.status is not :withdrawn {
    fail calls.invalid("You've already asked {earlier.name} at {earlier.email}.", field: "email")
  }

  Nomination { name, asked_as, message, .. } = nomination
  renewed = Request { ..earlier, name, asked_as, message, asked_at: tx.now, status: :waiting }
  if address == earlier.email {
    ask_again(edit db, edit tx, id, renewed)
  } else {
    correct_address(edit db, edit tx, id, renewed, address)
  }
}

fn ask_someone_new(edit db: State, edit tx: Tx, file_id: Str, nomination: Nomination, email: Str) {
  if db.requests.count_by(it => it.file, file_id) >= max_requests {
    fail calls.invalid("A file can name up to {max_requests} people, and yours has reached that.")
  }

  id = tx.new_id()
  if db.requests.has(id) { panic("a new id is unused") }
  Nomination { name, asked_as, message, .. } = nomination
  request = Request {
    file_id,
    name,
    email,
    asked_as,
    message,
    asked_at: tx.now,
    mailed_at: tx.now,
    status: :waiting,
  }

  save_and_mail(edit db, edit tx, id, request, is_reminder: false)
}

fn ask_again(edit db: State, edit tx: Tx, id: Str, request: Request) {
  proved require db.requests.row(id)?.file_id == request.file_id

  // If this always mailed, withdrawing and asking again would get round the limit on reminders.
  if request.may_be_mailed(tx.now) {
    save_and_mail(edit db, edit tx, id, request, is_reminder: false)
  } else {
    db.requests.put(id, request)
  }
}

fn correct_address(edit db: State, edit tx: Tx, id: Str, request: Request, email: Str) {
  proved require db.requests.row(id)?.file_id == request.file_id

  if request.corrected_at is some(at) and tx.now < at + 24h {
    fail calls.invalid(
      "You can correct an address once a day. {try_again(at + 24h - tx.now)}",
      field: "email",
    )
  }

  corrected = Request { ..request, email, corrected_at: tx.now }
  save_and_mail(edit db, edit tx, id, corrected, is_reminder: false)
}

// Saves the request with this mail on record. This is the only way to mail a referee, as main.stet
// claims.
fn save_and_mail(edit db: State, edit tx: Tx, id: Str, request: Request, is_reminder: Bool) {
  proved require if db.requests.row(id) is some(was) { was.file_id == request.file_id }

  // Each mail goes on record, and is within the limit.
  claim notices.tell_referee.calls.size <= 1
  claim if succeeds {
    db.requests.row(id)?.recent_mails(tx.now)
      == ((old db).requests.row(id)?.recent_mails(tx.now) else []) + [tx.now]
  }

  claim if succeeds {
    allowance.mail_count(db, db.applicant_of(db.application_of(request)).email, tx.now) <= 60
  }

  check_allowance(db, db.application_of(request), tx.now)
  earlier_mails = db.requests.get(id)?.recent_mails(tx.now) else []
  db.requests.put(id, Request { ..request, mailed_at: tx.now, earlier_mails })
  notices.tell_referee(db, edit tx, id, request, is_reminder: is_reminder)
}

fn check_allowance(db: State, application: Application, now: Moment) {
  claim succeeds == (allowance.mail_count(db, db.applicant_of(application).email, now) < 60)

  sent = allowance.recent_mails(db, db.applicant_of(application).email, now)
  if sent.size < max_mails { return }

  // An earlier release may have sent more than the limit, so this isn't always the oldest.
  free_at = sent.sorted()[sent.size - max_mails] + 24h
  fail calls.invalid(
    "We send up to {max_mails} emails to your referees in 24 hours, and you've reached that. {try_again(free_at - now)}"
  )
}

fn check_nomination(db: State, application: Application, asked_as: Str, address: Str) {
  if not db.terms_of(application).has_kind(asked_as) {
    fail calls.invalid("Choose one of the kinds that are required.", field: "asked_as")
  }

  if db.is_own_mailbox(application.applicant_id, address) {
    fail calls.invalid("You can't be your own referee.", field: "email")
  }
}

// This gives the wait and not the time of day, since the server doesn't know the reader's zone.
fn try_again(wait: Duration) -> Text {
  total = wait.round_up(1m) / 1m
  (hours, minutes) =
    ((total / 60).with_noun("hour", "hours"), (total % 60).with_noun("minute", "minutes"))
  if total < 60 { return "Try again in {minutes}." }
  if total % 60 == 0 { "Try again in {hours}." } else { "Try again in {hours} and {minutes}." }
}

expect try_again(1ms) == "Try again in 1 minute."
expect try_again(1h + 61s) == "Try again in 1 hour and 2 minutes."
expect try_again(24h - 1s) == "Try again in 24 hours."

export mutation remind(user: User, edit db: State, edit tx: Tx, id: Text) {
  request = waiting_request(db, user, id, tx.now)
  if not request.may_be_mailed(tx.now) {
    fail calls.invalid("We emailed {request.name} less than a day ago.")
  }

  save_and_mail(edit db, edit tx, id, request, is_reminder: true)
}

export mutation withdraw(user: User, edit db: State, edit tx: Tx, id: Text) {
  request = waiting_request(db, user, id, tx.now)
  db.requests.put(id, Request { ..request, status: :withdrawn })
}

fn waiting_request(db: State, user: User, id: Str, now: Moment) -> Request {
  (request, application) = access.request_by(db, user, id)
  access.check_open(access.file_terms(db, request.file_id, application), now)
  match request.status {
    :waiting => request
    :answered(_) => fail calls.invalid("The statement from {request.name} has already arrived.")
    :declined => fail calls.invalid("{request.name} has declined.")
    :withdrawn => fail calls.invalid("You've already withdrawn your request to {request.name}.")
  }
}
