// What a referee does: they see who has asked, and write, revise or decline.
import calls { Edit }
import server/backend { Now, Tx, User }
import server/private_rows { Private }
import ./access
import ./account
import ./notices
import ./readings
import ./scholarships { ShownScholarship }
import ./state { Answer, Request, State, Statement, StatementText, Status, Ticks }

pub data Reference { ticks: Ticks, text: StatementText }

// A request as its referee sees it, which has nothing about the rest of the file.
pub data ShownRequest {
  key id: Text,
  applicant: Text,
  applicant_email: Text,
  scholarship: ShownScholarship,
  asked_as: Text,
  message: Text,
  status: Status,
}

fn shown(db: State, user: User, id: Str, now: Moment) -> ShownRequest {
  (request, application) = access.request_to(db, user, id)
  applicant = db.applicant_of(application)
  ShownRequest {
    id,
    applicant: applicant.name,
    applicant_email: applicant.email,
    scholarship: scholarships.shown_for_file(db, request.file_id, application, now),
    asked_as: request.asked_as,
    message: request.message,
    status: request.status,
  }
}

// This call and the next say "invitation" for a request. Their names are in the addresses that open
// pages call, so they stay. Everywhere else, an invitation is to an account.
export query invitations(user: User, db: State, now: Now) -> List<ShownRequest> {
  access.request_ids_to(db, user)
    .map(id => shown(db, user, id, now))
    .sorted_by(it => it.scholarship.terms.deadline)
}

export query invitation(user: User, db: State, now: Now, id: Text) -> ShownRequest {
  shown(db, user, id, now)
}

spec fn is_saved(db: State, id: Str, reference: Reference) -> Bool {
  db.requests.row(id)?.status is some(:answered(answer))
    and answer.ticks == reference.ticks
    and access.saved_statement(db, id)?.text == reference.text
}

// No other statement changes, and a request, which its applicant sees, gets no copy of the words.
spec fn only_changes_reference(before: State, after: State, id: Str) -> Bool {
  after.statements.differs_only_at(before.statements, id)
    and after.requests.differs_only_at(before.requests, id)
    and if after.requests.row(id) is some(now) {
      before.requests.row(id) is some(was) and now == Request { ..was, status: now.status }
    }
}

// What this referee sent, or none if they haven't yet.
export query sent(user: User, db: State, id: Text) -> Reference? {
  claim if succeeds and result is some(reference) { is_saved(db, id, reference) }

  (request, _) = access.request_to(db, user, id)
  Reference { ticks: (try request.answer()).ticks, text: (try access.statement(db, user, id)).text }
}

export mutation send(user: User, edit db: State, edit tx: Tx, id: Text, reference: Reference) {
  claim if succeeds { is_saved(db, id, reference) }
  claim only_changes_reference(old db, db, id)

  request = open_request(db, user, id, tx.now)
  if request.status is :answered(_) or db.statements.has(id) {
    fail calls.invalid("You've already sent a statement. You can revise that one.")
  }

  check_ticks(db, request, reference.ticks)
  answer = Answer { ticks: reference.ticks, arrived_at: tx.now }
  db.requests.put(id, Request { ..request, status: :answered(answer) })
  statement = Statement { text: reference.text, signed: account.name_of(db, user.id) }
  db.statements.put(id, Private(user.id, statement))
  readings.clear(edit db, request.file_id)
  notices.tell_applicant(db, edit tx, request, :arrived)
}

export mutation revise(
  user: User,
  edit db: State,
  edit tx: Tx,
  id: Text,
  change: Edit<Reference>,
) -> Reference {
  claim if succeeds { is_saved(db, id, result) }
  claim only_changes_reference(old db, db, id)

  request = open_request(db, user, id, tx.now)
  (some(answer), some(statement)) = (request.answer(), access.statement(db, user, id))
    else fail calls.invalid("You haven't sent a statement yet.")

  saved = Reference { ticks: answer.ticks, text: statement.text }
  revised = change.over(saved)
  if revised == saved { return saved }

  check_ticks(db, request, revised.ticks)
  has_new_ticks = revised.ticks.sorted() != saved.ticks.sorted()
  tick_changes = if has_new_ticks { answer.tick_changes + 1 } else { answer.tick_changes }
  db.requests.put(id, Request {
    ..request,
    status: :answered(Answer { ..answer, ticks: revised.ticks, tick_changes }),
  })

  db.statements.put(id, Private(user.id, Statement {
    ..statement,
    text: revised.text,
    revised_at: tx.now,
  }))

  readings.clear(edit db, request.file_id)
  if has_new_ticks {
    notices.tell_applicant(db, edit tx, request, :ticks_changed(tick_changes))
  }

  revised
}

export mutation decline(user: User, edit db: State, edit tx: Tx, id: Text) {
  request = open_request(db, user, id, tx.now)
  if request.status is :answered(_) {
    fail calls.invalid("You've already sent a statement, so it's too late to decline.")
  }

  if request.status is :declined { return }
  db.requests.put(id, Request { ..request, status: :declined })
  notices.tell_applicant(db, edit tx, request, :declined)
}

// A request to this user that they can still answer.
fn open_request(db: State, user: User, id: Str, now: Moment) -> Request {
  (request, application) = access.request_to(db, user, id)
  access.check_open(access.file_terms(db, request.file_id, application), now)
  if request.status is :withdrawn {
    fail calls.invalid("The applicant has withdrawn this request.")
  }

  request
}

fn check_ticks(db: State, request: Request, ticks: [Text]) {
  kinds = db.terms_of(db.application_of(request)).kinds
  if kinds.count(kind => ticks.has(kind.name)) != ticks.size {
    fail calls.invalid("Tick only the kinds that are listed, once each.", field: "ticks")
  }
}
