// What the server saves, and the rules that it follows. Rows are held in memory, and each change is
// synced to a log on disk before the reply is sent.
import time
import server/members
import server/private_rows { Private }
import server/saved_state
import server/store
import ../share/exclusion { Exclusion }
import ../share/terms { Terms }
import ./mailbox
import ./roles { Role }
import ./rules

// A form shows the message that follows each `where`.
pub type UserName = Text
  where not it.is_blank() and it.char_count() <= 100, "Enter a name of up to 100 characters."

pub type Message = Text where it.char_count() <= 1_000, "Keep your note to 1,000 characters."

pub type StatementText = Text
  where not it.is_blank() and it.char_count() <= 10_000,
    "Write a statement of up to 10,000 characters."

pub type Reason = Text
  where not it.is_blank() and it.char_count() <= 500, "Give a reason of up to 500 characters."

// The names of the kinds that a referee ticked.
pub type Ticks = List<Text> where not it.is_empty(), "Tick at least one way that you know them."

// `email` is the confirmed address that they sign in with, in lower case.
pub data Profile { name: UserName, email: Text }

pub fn Profile.new(name: UserName, email: Str) -> Profile {
  Profile { name, email: email.lower_ascii() }
}

pub data ProfileIndexes { mailbox: store.Index<Text> }

pub ProfileIndexes is store.Indexes<Text, Profile> {
  fn add_keys(edit self, _id: Text, profile: Profile) { @mailbox.add(mailbox.of(profile.email)) }
}

pub data Scholarship { terms: Terms }

// An application and the requests that belong to it are a file, which goes by the application's id.
pub data Application { scholarship_id: Text, applicant_id: Text, started_at: Moment }

pub data ApplicationIndexes {
  scholarship: store.Index<Text>,
  applicant: store.Index<Text>,
  pair: store.Index<(Text, Text)>,
}

pub ApplicationIndexes is store.Indexes<Text, Application> {
  fn add_keys(edit self, _id: Text, application: Application) {
    @scholarship.add(application.scholarship_id)
    @applicant.add(application.applicant_id)
    @pair.add_unique((application.applicant_id, application.scholarship_id))
  }
}

// The part of a reference that its applicant may see.
pub data Answer { ticks: Ticks, arrived_at: Moment, tick_changes: Int = 0 }

// The part that they may not. `signed` is the writer's own name for themselves, since the one in
// the request is whatever the applicant typed.
pub data Statement { text: StatementText, signed: Text, revised_at: Moment? = none }

pub type Status = waiting | withdrawn | declined | answered(Answer)

// A request for a reference. It's for whoever signs in with `email`, who may have no account yet.
pub data Request {
  file_id: Text,
  name: UserName,
  email: Text,
  asked_as: Text,
  message: Message,
  asked_at: Moment,
  mailed_at: Moment,
  earlier_mails: List<Moment> = [],  // those in the 24 hours before `mailed_at`
  corrected_at: Moment? = none,      // when `email` last changed
  status: Status,
}

pub fn Request.answer(self) -> Answer? {
  if @status is :answered(answer) { answer } else { none }
}

pub fn Request.may_be_mailed(self, now: Moment) -> Bool { now >= @mailed_at + 24h }

// When it was mailed in the last 24 hours.
pub fn Request.recent_mails(self, now: Moment) -> List<Moment> {
  (@earlier_mails + [@mailed_at]).filter(at => now < at + 24h)
}

// One of a request's mails. It never has two to one address in a day, so this tells them apart.
pub data Mailing { to: Text, queued_at: Moment }

pub fn Request.latest_mail(self) -> Mailing { Mailing { to: @email, queued_at: @mailed_at } }

// A mail that the relay refused, or hadn't taken after three days.
pub data FailedMail { mail: Mailing, given_up_at: Moment }

pub data RequestIndexes {
  file: store.Index<Text>,
  email: store.Index<Text>,
  mailbox: store.Index<(Text, Text)>,
}

pub RequestIndexes is store.Indexes<Text, Request> {
  fn add_keys(edit self, _id: Text, request: Request) {
    @file.add(request.file_id)
    @email.add(request.email)

    // Nobody is named twice in one file, so nobody can fill two of its requirements.
    @mailbox.add_unique((request.file_id, mailbox.of(request.email)))
  }
}

pub type Verdict = strike(kind: Text) | undo_strike(kind: Text) | set_aside | undo_set_aside

pub type Ruling =
  | on_statement(request_id: Text, verdict: Verdict)
  | give_time(until: time.Date)
  | take_time(until: time.Date)

// One ruling in a file's history. Its reason may quote a statement.
pub data Entry { ruling: Ruling, ruler_id: Text, at: Moment, reason: Reason }

pub type State {
  // By user id.
  pub profiles: store.Table<Text, Profile, store.InMemory, ProfileIndexes> = store.Table(),

  // The names of those who have been invited, by user id. They get a profile when they accept.
  pub invitees: store.Table<Text, UserName> = store.Table(),

  pub scholarships: store.Table<Text, Scholarship> = store.Table(),
  pub applications: store.Table<Text, Application, store.InMemory, ApplicationIndexes> =
    store.Table(),
  pub requests: store.Table<Text, Request, store.InMemory, RequestIndexes> = store.Table(),

  // By request id. Each is owned by its writer, and only access.statement can look inside.
  pub statements: store.Table<Text, Private<Statement>> = store.Table(),

  // When a file was marked as read, by its id and the reader's.
  pub readings: store.Table<(Text, Text), Moment> = store.Table(),

  // By request id. These are kept apart from the requests, which referees see and change.
  pub exclusions: store.Table<Text, Exclusion> = store.Table(),

  // By request id. These are kept apart too, since a mail can fail once its file has closed.
  pub failed_mails: store.Table<Text, FailedMail> = store.Table(),

  // The date that the office has given a file, by its id.
  pub own_dates: store.Table<Text, time.Date> = store.Table(),

  // By the file's id and a number that counts up from 0. Only access.history can look inside. Any
  // code can see a row's owner, so that's the file, and not who ruled.
  pub history: store.Table<(Text, Int), Private<Entry>> = store.Table(),
}

pub State is store.Tables

pub fn State.applicant_count(self, scholarship_id: Str) -> Int {
  @applications.count_by(it => it.scholarship, scholarship_id)
}

// For an id that was saved. One that a caller sent goes through access.stet.
pub fn State.application(self, file_id: Str) -> Application {
  @applications.get(file_id) else panic("an application is never removed")
}

pub fn State.application_of(self, request: Request) -> Application { @application(request.file_id) }

pub fn State.applicant_of(self, application: Application) -> Profile {
  @profiles.get(application.applicant_id) else panic("joining saves a profile")
}

// The scholarship's own terms. For the deadline of this one file, see access.file_terms.
pub fn State.terms_of(self, application: Application) -> Terms {
  claim @scholarships.row(application.scholarship_id)?.terms == result

  @scholarships.get(application.scholarship_id)?.terms
    else panic("a scholarship with applicants is never removed")
}

pub fn State.exclusion_of(self, request_id: Str) -> Exclusion {
  @exclusions.get(request_id) else Exclusion {}
}

// When this request's latest mail was given up, or none if it hasn't been.
pub fn State.mail_given_up_at(self, request_id: Str, request: Request) -> Moment? {
  failed = try @failed_mails.get(request_id)
  if failed.mail == request.latest_mail() { failed.given_up_at } else { none }
}

pub fn State.is_own_mailbox(self, user_id: Str, address: Str) -> Bool {
  @profiles.get(user_id) is some(profile) and mailbox.of(profile.email) == mailbox.of(address)
}

// The ids of the files of every account that has this address's mailbox.
pub fn State.files_from(self, address: Str) -> List<Text> {
  claim result.all_distinct(it => it)
  claim every id: Text { result.has(id) == @is_file_from(id, address) }

  user_ids = @profiles.all_with_key(it => it.mailbox, mailbox.of(address)).keys()
  prove every id: Text { @is_own_mailbox(id, address) == user_ids.has(id) }
  var file_ids = List<Text>()
  for done, user_id in user_ids {
    invariant file_ids.all_distinct(it => it)
    invariant every id: Text {
      file_ids.has(id)
        == (@applications.row(id) is some(file) and user_ids[..done].has(file.applicant_id))
    }

    file_ids += @applications.all_with_key(it => it.applicant, user_id).keys()
  }

  file_ids
}

pub fn State.has_applied(self, address: Str) -> Bool {
  claim result == any id: Text { @is_file_from(id, address) }

  file_ids = @files_from(address)
  prove if not file_ids.is_empty() { @is_file_from(file_ids[0], address) }
  not file_ids.is_empty()
}

spec fn State.is_file_from(self, id: Str, address: Str) -> Bool {
  @applications.row(id) is some(file) and @is_own_mailbox(file.applicant_id, address)
}

pub const database = saved_state.Database<State>.new()

// Users sign in with an email address that they've shown is theirs. Their session is in a cookie.
pub const store_options: saved_state.Options = saved_state.Options {
  members: members.Options {
    token_transport: :cookie,
    names: :confirmed_emails,
    // So that an admin who leaves can be removed by another. Any admin can then demote or disable
    // the rest.
    top_role: Role.admin.rank(),
  },
}

pub State is saved_state.Stored {
  keeps_members = true
  keeps_jobs = true
  staff_role = Role.staff.rank()  // The lowest rank for an export that takes `Staff`.

  // This runs after every change, whichever mutation, job or sign-up made it. If a rule is broken,
  // nothing is saved.
  fn rules(before: State, after: State, edit tx: saved_state.Tx) {
    // A new table won't compile until it's listed here. Give it a rule too.
    State {
      profiles: _,
      invitees: _,
      scholarships: _,
      applications: _,
      requests: _,
      statements: _,
      readings: _,
      exclusions: _,
      failed_mails: _,
      own_dates: _,
      history: _,
    } = after

    stay_true = tx.keeps_rule(
      "people save their own name and address, once and for good",
      rules.profiles_stay_true(before, after, tx),
    )
    proved require stay_true

    invited_by_office =
      tx.keeps_rule("only the office invites people", rules.only_office_invites(before, after, tx))
    proved require invited_by_office

    by_the_reader = tx.keeps_rule(
      "only the office marks a file as read, each for themselves",
      rules.readers_mark_for_themselves(before, after, tx),
    )
    proved require by_the_reader

    unread_again = tx.keeps_rule(
      "a new or revised statement makes its file unread",
      rules.statements_clear_marks(before, after),
    )
    proved require unread_again

    by_office = tx.keeps_rule(
      "only the office changes a scholarship",
      rules.only_office_changes_scholarships(before, after, tx),
    )
    proved require by_office

    are_fixed = tx.keeps_rule(
      "requirements are fixed once someone has applied",
      rules.requirements_stay_fixed(before, after),
    )
    proved require are_fixed

    by_applicant = tx.keeps_rule(
      "people apply for themselves, in time, and a file stays theirs",
      rules.people_apply_for_themselves_in_time(before, after, tx),
    )
    proved require by_applicant

    applied_once = tx.keeps_rule("nobody applies twice", rules.nobody_applies_twice(before, after))
    proved require applied_once

    from_outside = tx.keeps_rule(
      "nobody applies from a mailbox that's in the office",
      rules.office_never_applies(before, after, tx),
    )
    proved require from_outside

    by_the_right_person = tx.keeps_rule(
      "a request is only changed by the person whose move it is",
      rules.requests_change_by_turns(before, after, tx),
    )
    proved require by_the_right_person

    on_record = tx.keeps_rule(
      "a request keeps the times of its last day's mails",
      rules.mails_stay_on_record(before, after, tx),
    )
    proved require on_record

    within_allowance = tx.keeps_rule(
      "a mailbox causes at most 60 mails to referees in 24 hours",
      rules.mails_are_within_the_allowance(before, after, tx),
    )
    proved require within_allowance

    only_the_latest = tx.keeps_rule(
      "only the failure of a request's latest mail is saved, and none is removed",
      rules.only_latest_mails_fail(before, after),
    )
    proved require only_the_latest

    by_the_referee = tx.keeps_rule(
      "only its referee writes a statement, and nobody removes one",
      rules.only_referees_write_statements(before, after, tx),
    )
    proved require by_the_referee

    not_oneself =
      tx.keeps_rule("nobody is their own referee", rules.nobody_is_their_own_referee(before, after))
    proved require not_oneself

    named_once =
      tx.keeps_rule("nobody is named twice in one file", rules.nobody_is_named_twice(before, after))
    proved require named_once

    by_the_deadline = tx.keeps_rule(
      "no file changes after its deadline",
      rules.files_close_at_the_deadline(before, after, tx),
    )
    proved require by_the_deadline

    excluded_by_others = tx.keeps_rule(
      "only the office rules on a statement, and never its referee or its applicant",
      rules.only_others_in_office_exclude(before, after, tx),
    )
    proved require excluded_by_others

    unread_after_ruling = tx.keeps_rule(
      "a ruling on a statement makes its file unread",
      rules.exclusions_clear_marks(before, after),
    )
    proved require unread_after_ruling

    dated_by_others = tx.keeps_rule(
      "only the office gives more time, never to its own file, and only until a later date",
      rules.only_others_in_office_give_time(before, after, tx),
    )
    proved require dated_by_others

    in_history = tx.keeps_rule(
      "every ruling adds to its file's history",
      rules.rulings_are_recorded(before, after),
    )
    proved require in_history

    only_grows = tx.keeps_rule(
      "only the office adds to a history, and no entry is changed or removed",
      rules.history_only_grows(before, after, tx),
    )
    proved require only_grows
  }

  // This is also tested on all the rows that a new release starts with.
  fn invariants(before: State, after: State, edit checks: saved_state.Checks) {
    go_together = checks.keeps_rule(
      "ticks only count with a statement",
      rules.answers_have_statements(before, after),
    )
    proved require go_together
  }
}
