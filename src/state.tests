// These tests break each rule on purpose. The mutations never do, so nothing else would notice if a
// rule were weakened or removed.
import ../share/terms { Kind }
import ./scholarships { usual_terms }

const harbor = Scholarship { terms: usual_terms }
const in_time = usual_terms.deadline.start_of_day()
const too_late = in_time + 36h

fn application_by(applicant_id: Str) -> Application {
  Application { scholarship_id: "harbor", applicant_id, started_at: in_time }
}

// Ann has applied for the Harbor Scholarship.
fn sample_state() -> State {
  var sample = State {}
  sample.scholarships.insert("harbor", harbor)
  sample.applications.insert("anns", application_by("ann"))
  sample
}

// Returns whether the rules let `user_id` make this edit. Dana is the one who is in the office.
fn is_allowed(user_id: Str, now: Moment = in_time, make_edit: fn(edit State)) -> Bool {
  before = sample_state()
  role = if user_id == "dana" { Role.staff } else { Role.member }
  var after = copy before, tx = saved_state.fake_tx(user_id, now, role.rank())
  make_edit(edit after)
  saved_state.run_rules(before, after, edit tx)
  tx.broken_rule is none
}

test "only staff can set someone else's name" {
  expect is_allowed(each("ann", "dana"), db => db.names.put("ann", "Ann"))
  expect not is_allowed("bo", db => db.names.put("ann", "Ann"))
}

test "only the office changes a scholarship" {
  expect is_allowed("dana", db => db.scholarships.put("dock", harbor))
  expect not is_allowed("ann", db => db.scholarships.put("dock", harbor))
}

test "requirements are fixed once someone has applied" {
  renamed = Scholarship { terms: Terms { ..usual_terms, title: "Dock" } }
  expect is_allowed("dana", db => db.scholarships.put("harbor", renamed))
  changed = Scholarship { terms: Terms { ..usual_terms, kinds: [Kind { id: 1, name: "Coach" }] } }
  expect not is_allowed("dana", db => db.scholarships.put("harbor", changed))
  expect not is_allowed("dana", db => db.scholarships.remove("harbor"))
}

test "people apply for themselves, in time, and a file stays theirs" {
  expect is_allowed("bo", db => db.applications.put("bos", application_by("bo")))
  expect not is_allowed("bo", too_late, db => db.applications.put("bos", application_by("bo")))
  expect not is_allowed("dana", db => db.applications.put("bos", application_by("bo")))
  expect not is_allowed("bo", db => db.applications.put("anns", application_by("bo")))
  expect not is_allowed("ann", db => db.applications.remove("anns"))
}
