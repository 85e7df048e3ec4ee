// These tests break each rule on purpose. The mutations never do, so nothing else would notice if a
// rule were weakened or removed.
import ../share/terms { Kind }
import ./scenes { usual_terms }

const harbor = Scholarship { terms: usual_terms }
pub const in_time = usual_terms.deadline.start_of_day()
const too_late = in_time + 36h

fn application_by(applicant_id: Str) -> Application {
  Application { scholarship_id: "harbor", applicant_id, started_at: in_time }
}

pub fn request_to(name: Str, status: Status = :waiting) -> Request {
  Request {
    file_id: "anns",
    name,
    email: "{name}@example.com",
    asked_as: "Teacher",
    message: "",
    asked_at: in_time,
    mailed_at: in_time,
    status,
  }
}

const answered = Status.answered(Answer { ticks: ["Teacher"], arrived_at: in_time })

fn statement_by(writer: Str, text: StatementText) -> Private<Statement> {
  Private(writer, Statement { text, signed: writer })
}

fn answer(edit db: State, name: Str, writer: Str) {
  db.requests.put("{name}s", request_to(name, answered))
  db.statements.put("{name}s", statement_by(writer, "Excellent."))
}

// Ann and Cy have applied. Ann has Eve's statement, and is waiting for Tom's.
pub fn sample_state() -> State {
  var sample = State {}
  for id in ["ann", "bo", "dana", "eve", "tom"] {
    sample.profiles.insert(id, Profile(id, "{id}@example.com"))
  }

  sample.invitees.insert("flo", "Flo")
  sample.requests.insert("toms", request_to("tom"))
  answer(edit sample, "eve", writer: "eve")
  sample.scholarships.insert("harbor", harbor)
  sample.applications.insert("anns", application_by("ann"))
  sample.applications.insert("cys", application_by("cy"))
  sample
}

// Returns whether the rules let `user_id` make this edit to `before`.
fn rules_allow(
  before: State,
  user_id: Str,
  now: Moment,
  role: Role = :member,
  make_edit: fn(edit State),
) -> Bool {
  var after = copy before, tx = saved_state.fake_tx(user_id, now, role.rank())
  make_edit(edit after)
  saved_state.run_rules(before, after, edit tx)
  tx.broken_rule is none
}

// The same for the sample, where Dana is the one who is in the office.
fn is_allowed(user_id: Str, now: Moment = in_time, make_edit: fn(edit State)) -> Bool {
  role = if user_id == "dana" { Role.staff } else { Role.member }
  rules_allow(sample_state(), user_id, now, role, make_edit)
}

test "people save their own name and address, once and for good" {
  for user_id in ["cy", "ann", "dana"] {
    expect is_allowed(user_id, db => db.profiles.put("cy", Profile("cy", "cy@example.com")))
      == (user_id == "cy")
    expect not is_allowed(user_id, db => db.profiles.remove("ann"))
    for changed in [Profile("Annie", "ann@example.com"), Profile("ann", "tom@example.com")] {
      expect not is_allowed(user_id, db => db.profiles.put("ann", changed))
    }
  }
}

test "only the office invites people" {
  for user_id in ["flo", "ann", "dana"] {
    expect is_allowed(user_id, db => db.invitees.put("flo", "Florence")) == (user_id == "dana")
    expect is_allowed(user_id, db => db.invitees.remove("flo")) == (user_id != "ann")
  }
}

test "only the office changes a scholarship" {
  expect is_allowed("dana", db => db.scholarships.put("dock", harbor))
  expect not is_allowed("ann", db => db.scholarships.put("dock", harbor))
}

test "requirements are fixed once someone has applied" {
  renamed = Scholarship { terms: Terms { ..usual_terms, title: "Dock" } }
  expect is_allowed("dana", db => db.scholarships.put("harbor", renamed))
  changed = Scholarship { terms: Terms { ..usual_terms, kinds: [Kind { id: 1, name: "Coach" }] } }
  expect not is_allowed("dana", db => db.scholarships.put("harbor", changed))
  expect not is_allowed("dana", db => db.scholarships.remove("harbor"))
}

test "people apply for themselves, in time, and a file stays theirs" {
  expect is_allowed("bo", db => db.applications.put("bos", application_by("bo")))
  expect not is_allowed("bo", too_late, db => db.applications.put("bos", application_by("bo")))
  expect not is_allowed("dana", db => db.applications.put("bos", application_by("bo")))
  expect not is_allowed("bo", db => db.applications.put("anns", application_by("bo")))
  expect not is_allowed("ann", db => db.applications.remove("anns"))
}

test "only the applicant asks and withdraws" {
  for user_id in ["ann", "tom", "dana"] {
    expect is_allowed(user_id, db => db.requests.put("bos", request_to("bo"))) == (user_id == "ann")
    expect is_allowed(user_id, db => db.requests.put("toms", request_to("tom", :withdrawn)))
      == (user_id == "ann")
    expect not is_allowed(user_id, db => db.requests.remove("toms"))
  }
}

test "only the referee answers or declines" {
  for user_id in ["ann", "tom", "eve", "dana"] {
    expect is_allowed(user_id, db => answer(edit db, "tom", writer: user_id)) == (user_id == "tom")
    expect is_allowed(user_id, db => db.requests.put("toms", request_to("tom", :declined)))
      == (user_id == "tom")
  }
}

test "only its writer changes a statement or its ticks" {
  reticked = request_to("eve", :answered(Answer { ticks: ["Employer"], arrived_at: in_time }))
  for user_id in ["ann", "tom", "eve", "dana"] {
    expect is_allowed(user_id, db => db.statements.put("eves", statement_by(user_id, "Poor.")))
      == (user_id == "eve")
    expect is_allowed(user_id, db => db.requests.put("eves", reticked)) == (user_id == "eve")
  }
}

test "a statement that has arrived stays in its file" {
  user_id = each("ann", "eve", "dana")
  expect not is_allowed(user_id, db => db.statements.remove("eves"))
  expect not is_allowed(
    user_id,
    db => db.requests.put("eves", request_to("eve", each(:waiting, :withdrawn, :declined))),
  )
  moved = Request { ..request_to("eve", answered), file_id: "cys" }
  expect not is_allowed(user_id, db => db.requests.put("eves", moved))
}

test "ticks only count with a statement" {
  expect not is_allowed("tom", db => db.requests.put("toms", request_to("tom", answered)))
}

test "nobody is their own referee" {
  expect not is_allowed("ann", db => db.requests.put("own", request_to(each("ann", "ann+1"))))
}

test "nobody is named twice in one file" {
  again = request_to(each("tom", "tom+work"))
  expect sample_state().requests.has_conflict("again", again)
  expect not is_allowed("ann", db => db.requests.put("again", again))
}

test "nobody applies twice" {
  expect not is_allowed("ann", db => db.applications.put("again", application_by("ann")))
}

test "no file changes after its deadline" {
  expect not is_allowed(
    "eve",
    too_late,
    db => db.statements.put("eves", statement_by("eve", "Poor.")),
  )
  expect not is_allowed("ann", too_late, db => db.requests.put("bos", request_to("bo")))
}

test "only the office marks a file as read, each for themselves" {
  expect is_allowed("dana", db => db.readings.put(("anns", "dana"), in_time))
  expect not is_allowed(each("dana", "bo"), db => db.readings.put(("anns", "bo"), in_time))
}

test "a new or revised statement makes its file unread" {
  var before = sample_state()
  before.readings.put(("anns", "dana"), in_time)
  (writer, is_cleared) = (each("tom", "eve"), each(true, false))
  expect is_cleared == rules_allow(before, writer, in_time, db => {
    db.requests.put("{writer}s", request_to(writer, answered))
    db.statements.put("{writer}s", statement_by(writer, "Poor."))
    if is_cleared { db.readings.remove(("anns", "dana")) }
  })
}

test "a request's mails stay on record for a day, and a new address adds one" {
  (toms, soon) = (request_to("tom"), in_time + 1h)
  corrected = Request { ..toms, email: "tom+work@example.com" }
  mailed = Request { ..corrected, mailed_at: soon, earlier_mails: [in_time] }
  expect is_allowed("ann", soon, db => db.requests.put("toms", mailed))
  for wrong in [
    corrected,
    Request { ..mailed, earlier_mails: [] },
    Request { ..toms, mailed_at: in_time - 24h, status: :withdrawn },
  ] {
    expect not is_allowed("ann", soon, db => db.requests.put("toms", wrong))
  }
}

test "a mailbox causes at most 60 mails in 24 hours, and can always make a move that sends none" {
  (count, age, is_mailed) = (each(59, 60, 90), each(24h - 1ms, 24h), each(true, false))
  var before = sample_state()  // This has two of Ann's mails.
  before.profiles.insert("cy", Profile("Ann again", "ann+2@example.com"))
  for number in 2..count {
    before.requests.insert("{number}", Request {
      ..request_to("r{number}", :withdrawn),
      file_id: "cys",
    })
  }

  now = in_time + age
  (id, request) = if is_mailed {
    ("bos", Request { ..request_to("bo"), mailed_at: now })
  } else {
    ("toms", request_to("tom", :withdrawn))
  }

  expect rules_allow(before, "ann", now, db => db.requests.put(id, request))
    == (count < 60 or age == 24h or not is_mailed)
}

test "only the failure of a request's latest mail is saved, and none is removed" {
  latest = request_to("tom").latest_mail()
  for mail in [
    latest,
    Mailing { ..latest, to: "tom+wrok@example.com" },
    Mailing { ..latest, queued_at: in_time - 24h },
  ] {
    failed = FailedMail { mail, given_up_at: too_late }
    expect is_allowed("", too_late, db => db.failed_mails.put("toms", failed)) == (mail == latest)
  }

  var before = sample_state()
  before.failed_mails.put("toms", FailedMail { mail: latest, given_up_at: in_time })
  expect not rules_allow(before, "ann", in_time, db => db.failed_mails.remove("toms"))
}

// ## Rulings

// Returns whether the rules let someone at `name`'s address make this edit, after the deadline and
// once Dana has ruled on Ann's file and read it.
fn is_allowed_from(name: Str, role: Role = :staff, make_edit: fn(edit State)) -> Bool {
  var before = sample_state()
  record(edit before, "anns")
  before.profiles.insert("ruler", Profile(name, "{name}@example.com"))
  before.readings.put(("anns", "dana"), in_time)
  rules_allow(before, "ruler", too_late, role, make_edit)
}

fn entry_in(file_id: Str, reason: Reason) -> Private<Entry> {
  Private(file_id, Entry {
    ruling: :on_statement("eves", :set_aside),
    ruler_id: "dana",
    at: in_time,
    reason,
  })
}

fn record(edit db: State, file_id: Str) {
  db.history.insert((file_id, db.history.count_under(file_id)), entry_in(file_id, "An aunt."))
}

fn set_aside(edit db: State, request_id: Str, recorded_in: Str = "anns") {
  record(edit db, recorded_in)
  db.exclusions.put(request_id, Exclusion { is_set_aside: true })
  db.readings.remove(("anns", "dana"))
}

test "only the office rules on a statement, and never its referee or its applicant" {
  for name in ["dana", "tom", "eve", "eve+desk", "ann", "ann+desk"] {
    expect is_allowed_from(name, db => set_aside(edit db, "eves")) == (name is "dana" | "tom")
  }

  expect not is_allowed_from("bo", :member, db => set_aside(edit db, "eves"))
  expect not is_allowed_from("dana", db => set_aside(edit db, "toms"))
}

test "a ruling on a statement makes its file unread" {
  expect not is_allowed_from("dana", db => {
    set_aside(edit db, "eves")
    db.readings.put(("anns", "dana"), in_time)
  })
}

const april_10 = time.Date { year: 2027, month: 4, day: 10 }

fn give_time(edit db: State, until: time.Date = april_10, recorded_in: Str = "anns") {
  record(edit db, recorded_in)
  db.own_dates.put("anns", until)
}

test "only the office gives more time, never to its own file, and only until a later date" {
  for name in ["dana", "ann", "ann+desk"] {
    expect is_allowed_from(name, db => give_time(edit db)) == (name == "dana")
  }

  expect not is_allowed_from("eve", :member, db => give_time(edit db))
  expect is_allowed("dana", db => give_time(edit db))
  expect not is_allowed("dana", db => give_time(edit db, usual_terms.deadline))
  expect not is_allowed("dana", april_10.start_of_day() + 36h, db => give_time(edit db))
}

test "a file with its own date can change until that's over, and no other can" {
  (dated, elapsed) = (each("anns", "cys"), each(36h - 1ms, 36h))
  var before = sample_state()
  before.own_dates.put(dated, april_10)
  (now, revised) = (april_10.start_of_day() + elapsed, statement_by("eve", "Poor."))
  expect rules_allow(before, "eve", now, db => db.statements.put("eves", revised))
    == (dated == "anns" and elapsed < 36h)
}

test "every ruling adds to its own file's history" {
  expect not is_allowed_from("dana", db => give_time(edit db, recorded_in: "cys"))
  expect not is_allowed_from("dana", db => set_aside(edit db, "eves", recorded_in: "cys"))
}

test "only the office adds to a history, and no entry is changed or removed" {
  expect is_allowed_from("dana", db => record(edit db, "anns"))
  expect not is_allowed_from("bo", :member, db => record(edit db, "anns"))
  expect not is_allowed_from("ann+desk", :admin, db => record(edit db, "anns"))
  expect not is_allowed_from("dana", :admin, db => db.history.remove(("anns", 0)))
  reworded = entry_in("anns", "An uncle.")
  expect not is_allowed_from("dana", :admin, db => db.history.put(("anns", 0), reworded))
}
