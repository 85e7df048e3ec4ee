// Proves that no query gives away anything of a statement that its caller may not read. Nothing
// calls this code. Add each new query to it. people.list takes no State, so it's only tested.
import server/backend { Now, Staff, User }
import server/private_rows { Private }
import ./account
import ./applications
import ./files
import ./mailbox
import ./office
import ./roles { Role }
import ./scholarships
import ./state { State, Statement }
import ./statements

// Any saved data, and anything else that one of its statements might have said.
pub data Secret { db: State, request_id: Text, other: Statement }

// Rules 1 and 8 in NOTES.md. This doesn't call access.stet, whose mistakes it would share.
fn Secret.is_hidden_from(self, user: User) -> Bool {
  request = @db.requests.get(@request_id) else return true
  if @db.applications.get(request.file_id) is some(file) {
    if file.applicant_id == user.id { return true }
    if @db.profiles.get(file.applicant_id) is some(applicant)
        and @db.profiles.get(user.id) is some(reader)
        and mailbox.of(applicant.email) == mailbox.of(reader.email) {
      return true
    }
  }

  @db.statements.get(@request_id)?.owner != user.id
    and (user.role < Role.staff.rank() or not files.is_complete(@db, request.file_id))
}

// Whether `query` replies or refuses in the same way, whatever a hidden statement says.
fn Secret.is_kept<T, E>(self, user: User, query: fn(State) -> T fails E) -> ProofOnly<Bool> {
  if not @is_hidden_from(user) { return proof_only(true) }
  saved = @db.statements.get(@request_id) else return proof_only(true)
  var reworded = copy @db

  // allow(lost-edit): The copy is only made to be asked the same query.
  reworded.statements.put(@request_id, Private(saved.owner, @other))
  (first, second) = (outcome(() => query(@db)), outcome(() => query(reworded)))
  proof_only(identical(first, second))
}

type Outcome<T, E> = replied(T) | refused(E)

fn outcome<T, E>(query: fn() -> T fails E) -> Outcome<T, E> {
  :replied(query() catch refusal { return :refused(refusal) })
}

// ## Each query

pub fn account_me(secret: Secret, user: User) -> ProofOnly<Bool> fails nothing {
  claim result

  secret.is_kept(user, db => account.me(user, db))
}

pub fn scholarships_list(secret: Secret, user: User, now: Now) -> ProofOnly<Bool> fails nothing {
  claim result

  secret.is_kept(user, db => scholarships.list(user, db, now))
}

pub fn scholarships_one(secret: Secret, user: User, now: Now, id: Text) -> ProofOnly<Bool>
    fails nothing {
  claim result

  secret.is_kept(user, db => scholarships.one(user, db, now, id))
}

pub fn applications_mine(secret: Secret, user: User, now: Now) -> ProofOnly<Bool> fails nothing {
  claim result

  secret.is_kept(user, db => applications.mine(user, db, now))
}

pub fn applications_one(secret: Secret, user: User, now: Now, id: Text) -> ProofOnly<Bool>
    fails nothing {
  claim result

  secret.is_kept(user, db => applications.one(user, db, now, id))
}

pub fn statements_invitations(secret: Secret, user: User, now: Now) -> ProofOnly<Bool>
    fails nothing {
  claim result

  secret.is_kept(user, db => statements.invitations(user, db, now))
}

pub fn statements_invitation(secret: Secret, user: User, now: Now, id: Text) -> ProofOnly<Bool>
    fails nothing {
  claim result

  secret.is_kept(user, db => statements.invitation(user, db, now, id))
}

pub fn statements_sent(secret: Secret, user: User, id: Text) -> ProofOnly<Bool> fails nothing {
  claim result

  secret.is_kept(user, db => statements.sent(user, db, id))
}

pub fn office_tallies(secret: Secret, staff: Staff) -> ProofOnly<Bool> fails nothing {
  claim result

  secret.is_kept(User.of_staff(staff), db => office.tallies(staff, db))
}

pub fn office_list(secret: Secret, staff: Staff, id: Text) -> ProofOnly<Bool> fails nothing {
  claim result

  secret.is_kept(User.of_staff(staff), db => office.list(staff, db, id))
}

pub fn office_dossier(secret: Secret, staff: Staff, now: Now, id: Text) -> ProofOnly<Bool>
    fails nothing {
  claim result

  secret.is_kept(User.of_staff(staff), db => office.dossier(staff, db, now, id))
}
