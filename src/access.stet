// Who may see and do what. Queries and mutations get their rows from these functions, and don't
// test the user themselves.
import calls
import time
import server/backend { Staff, Tx, User }
import server/private_rows
import ../share/terms { Terms }
import ./addresses
import ./files
import ./mailbox
import ./roles { Role }
import ./state { Application, Entry, Request, State, Statement }

pub fn is_office(user: User) -> Bool { user.role >= Role.staff.rank() }

// Every member may read every scholarship's terms.
pub fn terms(db: State, scholarship_id: Str) -> Terms {
  db.scholarships.get(scholarship_id)?.terms
    else fail calls.not_found("That scholarship is no longer on offer.")
}

// The terms as they apply to one file. Its deadline is the later of the scholarship's and its own.
pub fn file_terms(db: State, file_id: Str, application: Application) -> Terms {
  usual = db.terms_of(application)
  Terms { ..usual, deadline: extended_to(db, file_id, usual) else usual.deadline }
}

// A file's own date, unless the scholarship's deadline has caught up with it.
pub fn extended_to(db: State, file_id: Str, usual: Terms) -> time.Date? {
  date = try db.own_dates.get(file_id)
  if date > usual.deadline { date } else { none }
}

pub fn check_open(in_force: Terms, now: Moment) {
  if not in_force.is_open(now) {
    fail calls.invalid("The deadline for this scholarship has passed.")
  }
}

// ## Applicants

pub fn check_may_apply(db: State, tx: Tx, user: User) {
  if is_office(user) { fail calls.forbidden("People in the office can't apply.") }

  // The members include those who are disabled, or only invited.
  has_office_account = tx.members.list().items.any(member => {
    member.role >= Role.staff.rank() and db.is_own_mailbox(user.id, member.name)
  })

  if has_office_account {
    fail calls.forbidden(
      "Your mailbox has an account in the office, or an invitation to one, so you can't apply."
    )
  }
}

pub fn own_applications(db: State, user: User) -> List<(Text, Application)> {
  db.applications.all_with_key(it => it.applicant, user.id).to_list()
}

pub fn own_application(db: State, user: User, id: Str) -> Application {
  if db.applications.get(id) is some(application) and application.applicant_id == user.id {
    return application
  }

  fail calls.not_found("That isn't one of your files.")
}

// A request that this user made, and its application.
pub fn request_by(db: State, user: User, id: Str) -> (Request, Application) {
  request = db.requests.get(id) else fail calls.not_found("That isn't one of your files.")
  (request, own_application(db, user, request.file_id))
}

// ## Referees

pub fn request_ids_to(db: State, user: User) -> List<Text> {
  address = addresses.opened_by(db, user.id) else return []
  db.requests.all_with_key(it => it.email, address).keys()
}

// A request that was made to this user's address, and its application.
pub fn request_to(db: State, user: User, id: Str) -> (Request, Application) {
  if db.requests.get(id) is some(request)
      and addresses.opened_by(db, user.id) == request.email
      and db.applications.get(request.file_id) is some(application) {
    return (request, application)
  }

  fail calls.not_found("To open a request, sign in with the email address that it was sent to.")
}

// ## The office

pub fn check_may_be_given(db: State, address: Str, role: Role) {
  if role is not :member and db.has_applied(address) {
    fail calls.invalid(
      "Someone with that mailbox has applied for a scholarship, so they can't be staff or an admin."
    )
  }
}

pub fn file_ids_for(db: State, _: Staff, scholarship_id: Str) -> List<Text> {
  db.applications.all_with_key(it => it.scholarship, scholarship_id).keys()
}

pub fn any_application(db: State, _: Staff, id: Str) -> Application {
  db.applications.get(id) else fail calls.not_found("There's no such file.")
}

// ## Statements

pub type Seal = own_file | not_office | incomplete

// Why this user may not read all of a file's statements, or none if they may.
pub fn seal(db: State, user: User, file_id: Str) -> Seal? {
  if is_own_file(db, user.id, file_id) { return :own_file }
  if not is_office(user) { return :not_office }
  if not files.is_complete(db, file_id) { return :incomplete }
  none
}

// An applicant may have a second account, under another spelling of their address.
fn is_own_file(db: State, user_id: Str, file_id: Str) -> Bool {
  applicant_id = db.applications.get(file_id)?.applicant_id else return false
  applicant_id == user_id
    or (db.profiles.get(user_id) is some(reader) and db.is_own_mailbox(applicant_id, reader.email))
}

// For claims: this user made that request, from this account or another that has the same mailbox.
spec fn is_applicant_for(db: State, user_id: Str, request_id: Str) -> Bool {
  db.requests.row(request_id) is some(request) and is_applicant_of(db, user_id, request.file_id)
}

spec fn is_applicant_of(db: State, user_id: Str, file_id: Str) -> Bool {
  application = db.applications.row(file_id) else return false
  application.applicant_id == user_id
    or (db.profiles.row(application.applicant_id) is some(applicant)
      and db.profiles.row(user_id) is some(reader)
      and mailbox.of(applicant.email) == mailbox.of(reader.email))
}

// For claims. A spec function never runs, so this is no way round `statement`.
pub spec fn saved_statement(db: State, request_id: Str) -> Statement? {
  saved = try db.statements.row(request_id)
  saved.read(private_rows.read_as(saved.owner))
}

// This is the only way to a saved statement, as main.stet claims.
pub fn statement(db: State, user: User, request_id: Str) -> Statement? {
  // An applicant can never read a statement in their own file, whatever their role.
  claim if is_applicant_for(db, user.id, request_id) { result is none }

  // Anyone else can if they wrote it, or if they're in the office and the file is complete.
  claim if db.requests.row(request_id) is some(asked)
      and not is_applicant_for(db, user.id, request_id)
      and db.statements.row(request_id) is some(saved) {
    (result is not none)
      == (saved.owner == user.id
        or (user.role >= Role.staff.rank() and files.is_complete(db, asked.file_id)))
  }

  // What they get is the statement that's saved for this request, with nothing changed.
  claim if result is not none {
    db.requests.row(request_id) is not none and result == saved_statement(db, request_id)
  }

  stored = try db.statements.get(request_id)
  request = try db.requests.get(request_id)
  match seal(db, user, request.file_id) {
    none => stored.read(private_rows.read_as(stored.owner))
    some(:own_file) => none
    some(_) => stored.read(private_rows.read_as(user.id))
  }
}

// ## Rulings

pub fn application_to_rule_on(db: State, tx: Tx, staff: Staff, file_id: Str) -> Application {
  application = any_application(db, staff, file_id)
  if is_own_file(db, tx.user_id, file_id) {
    fail calls.forbidden("You can't rule on your own file.")
  }

  application
}

// Whether the page should offer rulings on a statement from this address.
pub fn may_rule_on(db: State, staff: Staff, file_id: Str, address: Str) -> Bool {
  not is_own_file(db, staff.id, file_id) and not db.is_own_mailbox(staff.id, address)
}

pub fn request_to_rule_on(db: State, tx: Tx, _: Staff, file_id: Str, id: Str) -> Request {
  if db.requests.get(id) is some(request) and request.file_id == file_id {
    if db.is_own_mailbox(tx.user_id, request.email) {
      fail calls.forbidden("You can't rule on your own statement.")
    }

    return request
  }

  fail calls.not_found("That referee isn't in this file.")
}

// For claims, like `saved_statement`.
pub spec fn saved_entry(db: State, key: (Text, Int)) -> Entry? {
  saved = try db.history.row(key)
  saved.read(private_rows.read_as(saved.owner))
}

// A file's rulings, oldest first. This is the only way to a reason, as main.stet claims.
pub fn history(db: State, user: User, file_id: Str) -> List<Entry> {
  // The office gets every entry, unless the file is their own, and nobody else gets any.
  spec is_hidden = user.role < Role.staff.rank() or is_applicant_of(db, user.id, file_id)
  claim result.size == if is_hidden { 0 } else { db.history.count_in(:under(file_id)) }
  claim every number, entry in result { saved_entry(db, (file_id, number)) == entry }

  if not is_office(user) or is_own_file(db, user.id, file_id) { return [] }
  List.filled_by(db.history.count_under(file_id), number => {
    stored = db.history.get((file_id, number)) else panic("an entry is never removed")
    stored.read(private_rows.read_as(file_id)) else panic("an entry is owned by its file")
  })
}
