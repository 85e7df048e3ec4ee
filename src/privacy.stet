// Proves that no query gives away anything of a statement or a history that its caller may not
// read. Nothing calls this code. Add each new query to it. people.list takes no State, so it's only
// tested.
import server/backend { Now, Staff, User }
import server/private_rows { Private }
import ./access
import ./account
import ./applications
import ./files
import ./finding
import ./mailbox
import ./office
import ./phrases { Phrase }
import ./roles { Role }
import ./rulings
import ./scholarships
import ./state { Entry, State, Statement }
import ./statements

// Any saved data, and anything else that one of its private rows might have said.
pub data Secret { db: State, other: Wording }

pub type Wording = statement(request_id: Text, Statement) | entry(file_id: Text, number: Int, Entry)

// Rules 1 to 3 in NOTES.md. This doesn't call access.stet, whose mistakes it would share.
fn Secret.is_hidden_from(self, user: User) -> Bool {
  is_outsider = user.role < Role.staff.rank()
  match @other {
    :statement(request_id, _) => {
      request = @db.requests.get(request_id) else return true
      if @is_applicant(user, request.file_id) { return true }
      @db.statements.get(request_id)?.owner != user.id
        and (is_outsider or not files.is_complete(@db, request.file_id))
    }
    :entry(file_id, _, _) => is_outsider or @is_applicant(user, file_id)
  }
}

fn Secret.is_applicant(self, user: User, file_id: Str) -> Bool {
  file = @db.applications.get(file_id) else return false
  file.applicant_id == user.id
    or (@db.profiles.get(file.applicant_id) is some(applicant)
      and @db.profiles.get(user.id) is some(reader)
      and mailbox.of(applicant.email) == mailbox.of(reader.email))
}

// Whether `query` replies or refuses in the same way, whatever a hidden row says.
fn Secret.is_kept<T, E>(self, user: User, query: fn(State) -> T fails E) -> ProofOnly<Bool> {
  if not @is_hidden_from(user) { return proof_only(true) }
  var reworded = copy @db
  match @other {
    :statement(request_id, statement) => {
      saved = @db.statements.get(request_id) else return proof_only(true)

      // allow(lost-edit): The copy is only made to be asked the same query.
      reworded.statements.put(request_id, Private(saved.owner, statement))
    }
    :entry(file_id, number, entry) => {
      reworded.history.put((file_id, number), Private(file_id, entry))
    }
  }

  (first, second) = (outcome(() => query(@db)), outcome(() => query(reworded)))
  proof_only(identical(first, second))
}

type Outcome<T, E> = replied(T) | refused(E)

fn outcome<T, E>(query: fn() -> T fails E) -> Outcome<T, E> {
  :replied(query() catch refusal { return :refused(refusal) })
}

// ## Each query

pub fn account_me(secret: Secret, user: User) -> ProofOnly<Bool> fails nothing {
  claim result

  secret.is_kept(user, db => account.me(user, db))
}

pub fn scholarships_list(secret: Secret, user: User, now: Now) -> ProofOnly<Bool> fails nothing {
  claim result

  secret.is_kept(user, db => scholarships.list(user, db, now))
}

pub fn scholarships_one(secret: Secret, user: User, now: Now, id: Text) -> ProofOnly<Bool>
    fails nothing {
  claim result

  secret.is_kept(user, db => scholarships.one(user, db, now, id))
}

pub fn applications_mine(secret: Secret, user: User, now: Now) -> ProofOnly<Bool> fails nothing {
  claim result

  secret.is_kept(user, db => applications.mine(user, db, now))
}

pub fn applications_one(secret: Secret, user: User, now: Now, id: Text) -> ProofOnly<Bool>
    fails nothing {
  claim result

  secret.is_kept(user, db => applications.one(user, db, now, id))
}

pub fn statements_invitations(secret: Secret, user: User, now: Now) -> ProofOnly<Bool>
    fails nothing {
  claim result

  secret.is_kept(user, db => statements.invitations(user, db, now))
}

pub fn statements_invitation(secret: Secret, user: User, now: Now, id: Text) -> ProofOnly<Bool>
    fails nothing {
  claim result

  secret.is_kept(user, db => statements.invitation(user, db, now, id))
}

pub fn statements_sent(secret: Secret, user: User, id: Text) -> ProofOnly<Bool> fails nothing {
  claim result

  secret.is_kept(user, db => statements.sent(user, db, id))
}

pub fn office_tallies(secret: Secret, staff: Staff) -> ProofOnly<Bool> fails nothing {
  claim result

  secret.is_kept(User.of_staff(staff), db => office.tallies(staff, db))
}

pub fn office_list(secret: Secret, staff: Staff, id: Text) -> ProofOnly<Bool> fails nothing {
  claim result

  secret.is_kept(User.of_staff(staff), db => office.list(staff, db, id))
}

pub fn office_dossier(secret: Secret, staff: Staff, now: Now, id: Text) -> ProofOnly<Bool>
    fails nothing {
  claim result

  secret.is_kept(User.of_staff(staff), db => office.dossier(staff, db, now, id))
}

pub fn rulings_history(secret: Secret, staff: Staff, id: Text) -> ProofOnly<Bool> fails nothing {
  claim result

  secret.is_kept(User.of_staff(staff), db => rulings.history(staff, db, id))
}

pub fn finding_find(secret: Secret, staff: Staff, id: Text, phrase: Phrase) -> ProofOnly<Bool>
    fails nothing {
  claim result

  secret.is_kept(User.of_staff(staff), db => finding.find(staff, db, id, phrase))
}
