// How saved rows may change. state.stet holds every change to these, and state.tests breaks each
// one on purpose.
import server/saved_state { Tx }
import ../share/terms { is_over }
import ./addresses
import ./allowance
import ./mailbox
import ./roles { Role }
import ./state { Request, State, Status }

// A profile is never edited or removed, so it can't be put back with another address either.
pub fn profiles_stay_true(before: State, after: State, tx: Tx) -> Bool {
  after.profiles.all_changes(before.profiles, (id, was, _) => was is none and id == tx.user_id)
}

pub fn only_office_invites(before: State, after: State, tx: Tx) -> Bool {
  after.invitees.all_changes(
    before.invitees,
    (id, _, now) => is_office(tx) or (now is none and id == tx.user_id),
  )
}

pub fn only_office_changes_scholarships(before: State, after: State, tx: Tx) -> Bool {
  after.scholarships.all_changes(before.scholarships, (_, _, _) => is_office(tx))
}

pub fn requirements_stay_fixed(before: State, after: State) -> Bool {
  after.scholarships.all_changes(before.scholarships, (id, was, now) => {
    was is none or before.applicant_count(id) == 0 or was?.terms.kinds == now?.terms.kinds
  })
}

pub fn people_apply_for_themselves_in_time(before: State, after: State, tx: Tx) -> Bool {
  after.applications.all_changes(before.applications, (_, was, now) => {
    was is none
      and now is some(application)
      and application.applicant_id == tx.user_id
      and before.scholarships.get(application.scholarship_id) is some(scholarship)
      and scholarship.terms.is_open(tx.now)
  })
}

pub fn nobody_applies_twice(before: State, after: State) -> Bool {
  after.applications.all_new_values(
    before.applications,
    application => (application.applicant_id, application.scholarship_id),
    pair => after.applications.count_by(it => it.pair, pair) <= 1,
  )
}

// The members include those who are disabled, or only invited. For the other way round, see
// people.give_role, since a rule can't see the role that someone had before.
pub fn office_never_applies(before: State, after: State, tx: Tx) -> Bool {
  after.applications.all_new_values(
    before.applications,
    it => it.applicant_id,
    id => {
      tx.members.list().items.all(member => {
        member.role < Role.staff.rank() or not after.is_own_mailbox(id, member.name)
      })
    },
  )
}

// A request is never removed, and stays in its file.
pub fn requests_change_by_turns(before: State, after: State, tx: Tx) -> Bool {
  after.requests.all_changes(before.requests, (_, was, now) => {
    request = now else return false
    earlier = was else return request.status is :waiting and is_applicant(before, request, tx)
    if earlier.file_id != request.file_id { return false }

    by_referee = is_referee(before, earlier, tx) and request.email == earlier.email
    match mover(earlier.status, request.status) {
      :applicant => is_applicant(before, request, tx)
      :referee => by_referee
      :nobody => false
    }
  })
}

type Mover = applicant | referee | nobody

table mover(earlier: Status, later: Status) -> Mover {
  :waiting or :withdrawn | :waiting or :withdrawn    => :applicant
  :waiting or :declined  | :declined or :answered(_) => :referee
  :answered(_)           | :answered(_)              => :referee
  _                      | _                         => :nobody
}

// A change may add one mail, and has to for a new address. So withdrawing gives none back.
pub fn mails_stay_on_record(before: State, after: State, tx: Tx) -> Bool {
  after.requests.all_changes(before.requests, (_, was, now) => {
    (earlier, later) = (was?.recent_mails(tx.now) else [], now?.recent_mails(tx.now) else [])
    later == earlier + [tx.now] or (later == earlier and now?.email == was?.email)
  })
}

// Older data may be over the limit, so this only tests a change that adds a mail.
pub fn mails_are_within_the_allowance(before: State, after: State, tx: Tx) -> Bool {
  after.requests.all_changes(before.requests, (_, was, now) => {
    request = now else return true
    if was?.recent_mails(tx.now) == request.recent_mails(tx.now) { return true }
    applicant = after.applicant_of(after.application_of(request))
    allowance.recent_mails(after, applicant.email, tx.now).size <= 60
  })
}

pub fn only_latest_mails_fail(before: State, after: State) -> Bool {
  after.failed_mails.all_changes(before.failed_mails, (id, _, now) => {
    now is some(failed) and after.requests.get(id)?.latest_mail() == failed.mail
  })
}

pub fn only_referees_write_statements(before: State, after: State, tx: Tx) -> Bool {
  after.statements.all_changes(before.statements, (id, _, now) => {
    now?.owner == tx.user_id
      and before.requests.get(id) is some(request)
      and is_referee(before, request, tx)
  })
}

pub fn answers_have_statements(before: State, after: State) -> Bool {
  after.requests.all_changes(
    before.requests,
    (id, _, now) => now?.status is not some(:answered(_)) or after.statements.has(id),
  )
}

pub fn nobody_is_their_own_referee(before: State, after: State) -> Bool {
  after.requests.all_new_values(
    before.requests,
    request => (request.file_id, request.email),
    ((file_id, email)) => {
      after.applications.get(file_id) is some(application)
        and not after.is_own_mailbox(application.applicant_id, email)
    },
  )
}

pub fn nobody_is_named_twice(before: State, after: State) -> Bool {
  after.requests.all_new_values(
    before.requests,
    request => (request.file_id, mailbox.of(request.email)),
    named => after.requests.count_by(it => it.mailbox, named) <= 1,
  )
}

pub fn files_close_at_the_deadline(before: State, after: State, tx: Tx) -> Bool {
  after.requests.all_changes(before.requests, (id, _, _) => is_in_time(after, id, tx))
    and after.statements.all_changes(before.statements, (id, _, _) => is_in_time(after, id, tx))
}

pub fn readers_mark_for_themselves(before: State, after: State, tx: Tx) -> Bool {
  after.readings.all_changes(
    before.readings,
    (key, _, now) => now is none or (key.1 == tx.user_id and is_office(tx)),
  )
}

pub fn statements_clear_marks(before: State, after: State) -> Bool {
  after.statements.all_changes(before.statements, (id, _, _) => {
    after.requests.get(id) is some(request) and after.readings.count_under(request.file_id) == 0
  })
}

pub fn only_others_in_office_exclude(before: State, after: State, tx: Tx) -> Bool {
  after.exclusions.all_changes(before.exclusions, (id, _, _) => {
    before.requests.get(id) is some(request)
      and request.status is :answered(_)
      and may_rule(before, request.file_id, tx)
      and not before.is_own_mailbox(tx.user_id, request.email)
  })
}

pub fn exclusions_clear_marks(before: State, after: State) -> Bool {
  after.exclusions.all_changes(before.exclusions, (id, _, _) => {
    after.requests.get(id) is some(request) and after.readings.count_under(request.file_id) == 0
  })
}

pub fn only_others_in_office_give_time(before: State, after: State, tx: Tx) -> Bool {
  after.own_dates.all_changes(before.own_dates, (id, _, now) => {
    if not may_rule(before, id, tx) { return false }
    date = now else return true
    before.applications.get(id) is some(application)
      and before.scholarships.get(application.scholarship_id) is some(scholarship)
      and date > scholarship.terms.deadline
      and not is_over(date, tx.now)
  })
}

pub fn rulings_are_recorded(before: State, after: State) -> Bool {
  after.exclusions.all_changes(before.exclusions, (id, _, _) => {
    after.requests.get(id) is some(request) and has_new_entry(before, after, request.file_id)
  })
    and after.own_dates.all_changes(
      before.own_dates,
      (id, _, _) => has_new_entry(before, after, id),
    )
}

pub fn history_only_grows(before: State, after: State, tx: Tx) -> Bool {
  after.history.all_changes(
    before.history,
    (key, was, _) => was is none and may_rule(before, key.0, tx),
  )
}

fn has_new_entry(before: State, after: State, file_id: Str) -> Bool {
  after.history.count_under(file_id) > before.history.count_under(file_id)
}

fn may_rule(db: State, file_id: Str, tx: Tx) -> Bool {
  applicant_id = db.applications.get(file_id)?.applicant_id else return false
  has_same_mailbox =
    db.profiles.get(tx.user_id) is some(ruler) and db.is_own_mailbox(applicant_id, ruler.email)
  is_office(tx) and applicant_id != tx.user_id and not has_same_mailbox
}

fn is_in_time(db: State, request_id: Str, tx: Tx) -> Bool {
  db.requests.get(request_id) is some(request)
    and db.applications.get(request.file_id) is some(application)
    and db.scholarships.get(application.scholarship_id) is some(scholarship)
    and (scholarship.terms.is_open(tx.now)
      or (db.own_dates.get(request.file_id) is some(date) and not is_over(date, tx.now)))
}

fn is_applicant(db: State, request: Request, tx: Tx) -> Bool {
  db.applications.get(request.file_id)?.applicant_id == tx.user_id
}

fn is_referee(db: State, request: Request, tx: Tx) -> Bool {
  addresses.opened_by(db, tx.user_id) == request.email
}

fn is_office(tx: Tx) -> Bool { tx.role >= Role.staff.rank() }
