// What an applicant does about their referees.
import calls
import email { Email }
import server/backend { Tx, User }
import ./access
import ./mailbox
import ./state { Message, Request, State, UserName }

// Each request sends mail to an address of the applicant's choosing, so there has to be a limit.
const max_requests = 30

pub data Nomination { name: UserName, email: Email, asked_as: Text, message: Message = "" }

export mutation ask(
  user: User,
  edit db: State,
  edit tx: Tx,
  file_id: Text,
  nomination: Nomination,
) {
  application = access.own_application(db, user, file_id)
  access.check_open(db, application.scholarship_id, tx.now)
  if not access.terms(db, application.scholarship_id).has_kind(nomination.asked_as) {
    fail calls.invalid("Choose one of the kinds that are required.", field: "asked_as")
  }

  address: Text = "{nomination.email}"
  if db.is_own_mailbox(user.id, address) {
    fail calls.invalid("You can't be your own referee.", field: "email")
  }

  id = withdrawn_request_id(db, file_id, address) else new_request_id(db, edit tx, file_id)
  db.requests.put(id, Request {
    file_id,
    name: nomination.name,
    email: address,
    asked_as: nomination.asked_as,
    message: nomination.message,
    asked_at: tx.now,
    status: :waiting,
  })
}

// Someone who was withdrawn gets their old request back, so that a file has each person once.
fn withdrawn_request_id(db: State, file_id: Str, address: Str) -> Text? {
  (id, request) = try db.requests.find(it => it.mailbox, (file_id, mailbox.of(address)))
  if request.status is not :withdrawn {
    fail calls.invalid("You've already asked {request.name} at {request.email}.", field: "email")
  }

  id
}

fn new_request_id(db: State, edit tx: Tx, file_id: Str) -> Text {
  if db.requests.count_by(it => it.file, file_id) >= max_requests {
    fail calls.invalid("A file can name up to {max_requests} people, and yours has reached that.")
  }

  id = tx.new_id()
  if db.requests.has(id) { panic("a new id is unused") }
  id
}

export mutation withdraw(user: User, edit db: State, edit tx: Tx, id: Text) {
  request = waiting_request(db, user, id, tx.now)
  db.requests.put(id, Request { ..request, status: :withdrawn })
}

fn waiting_request(db: State, user: User, id: Str, now: Moment) -> Request {
  (request, application) = access.request_by(db, user, id)
  access.check_open(db, application.scholarship_id, now)
  match request.status {
    :waiting => request
    :answered(_) => fail calls.invalid("The statement from {request.name} has already arrived.")
    :declined => fail calls.invalid("{request.name} has declined.")
    :withdrawn => fail calls.invalid("You've already withdrawn your request to {request.name}.")
  }
}
