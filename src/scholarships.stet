// The scholarships on offer. Every member may read them, and the office sets them up.
import calls
import server/backend { Now, Staff, Tx, User }
import ../share/terms { Terms }
import ./state { State }

pub data Scholarship { key id: Text, terms: Terms, is_open: Bool }

// Those that are open come first, with the nearest deadline at the top.
export query list(_user: User, db: State, now: Now) -> List<Scholarship> {
  scholarships = db.scholarships.all().map(row => Scholarship {
    id: row.key(),
    terms: row.value().terms,
    is_open: row.value().terms.is_open(now),
  })

  scholarships.sorted_by(it => (not it.is_open, it.terms.deadline))
}

export mutation add(_: Staff, edit db: State, edit tx: Tx, terms: Terms) -> Text {
  check_deadline(terms, tx.now)
  id = tx.new_id()
  db.scholarships.insert(id, state.Scholarship { terms })
  id
}

fn check_deadline(terms: Terms, now: Moment) {
  if not terms.is_open(now) {
    fail calls.invalid("That date has already passed.", field: "deadline")
  }
}
