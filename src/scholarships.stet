// The scholarships on offer. Every member may read them, and the office sets them up.
import calls { Edit, Seen }
import server/backend { Now, Staff, Tx, User }
import ../share/terms { Terms }
import ./access
import ./state { Application, Scholarship, State }

// A scholarship as the page is sent it.
pub data ShownScholarship { key id: Text, terms: Terms, is_open: Bool, has_applicants: Bool }

fn shown(db: State, id: Str, take terms: Terms, now: Moment) -> ShownScholarship {
  ShownScholarship {
    id,
    terms,
    is_open: terms.is_open(now),
    has_applicants: db.applicant_count(id) > 0,
  }
}

// This has the file's deadline in place of the scholarship's, so no screen or mail about a file can
// give the wrong one.
pub fn shown_for_file(
  db: State,
  file_id: Str,
  application: Application,
  now: Moment,
) -> ShownScholarship {
  claim if succeeds {
    db.scholarships.row(application.scholarship_id)?.terms.deadline is some(usual)
      and result.terms.deadline == max(usual, db.own_dates.row(file_id) else usual)
      and result.is_open == result.terms.is_open(now)
  }

  shown(db, application.scholarship_id, access.file_terms(db, file_id, application), now)
}

// Those that are open come first, with the nearest deadline at the top.
export query list(_user: User, db: State, now: Now) -> List<ShownScholarship> {
  scholarships = db.scholarships.all().keys().map(id => shown(db, id, access.terms(db, id), now))
  scholarships.sorted_by(it => {
    day = it.terms.deadline.day_number()
    if it.is_open { (0, Int(day)) } else { (1, -day) }
  })
}

export query one(_user: User, db: State, now: Now, id: Text) -> ShownScholarship {
  shown(db, id, access.terms(db, id), now)
}

export mutation add(_: Staff, edit db: State, edit tx: Tx, terms: Terms) -> Text {
  check_deadline(terms, tx.now)
  id = tx.new_id()
  db.scholarships.insert(id, Scholarship { terms })
  id
}

export mutation update(_: Staff, edit db: State, now: Now, id: Text, change: Edit<Terms>) -> Terms {
  saved = access.terms(db, id)
  terms = change.over(saved)
  if terms.deadline != saved.deadline { check_deadline(terms, now) }
  if terms.kinds != saved.kinds and db.applicant_count(id) > 0 {
    fail calls.invalid("Someone has applied, so the references required can't be changed.")
  }

  db.scholarships.put(id, Scholarship { terms })
  terms
}

export mutation delete(_: Staff, edit db: State, id: Text, seen: Seen<Terms>) {
  seen.check_unchanged(access.terms(db, id))
  if db.applicant_count(id) > 0 {
    fail calls.invalid("Someone has applied, so this scholarship can't be deleted.")
  }

  db.scholarships.remove(id)
}

fn check_deadline(terms: Terms, now: Moment) {
  if not terms.is_open(now) {
    fail calls.invalid("That date has already passed.", field: "deadline")
  }
}
