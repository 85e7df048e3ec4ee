// The office's rulings on a file.
import calls
import time
import server/backend { Staff, Tx, User }
import server/private_rows { Private }
import ../share/exclusion { Exclusion }
import ../share/terms { Terms, is_over }
import ./access
import ./account
import ./notices
import ./readings
import ./state { Entry, Reason, Ruling, State, Verdict }

// `ruler` is a name.
pub data PastRuling { ruling: Ruling, ruler: Text, at: Moment, reason: Text }

// The rulings on the file `id`, newest first.
export query history(staff: Staff, db: State, id: Text) -> List<PastRuling> {
  newest_first(db, access.history(db, User.of_staff(staff), id))
}

fn newest_first(db: State, entries: List<Entry>) -> List<PastRuling> {
  entries.reversed().map(entry => {
    Entry { ruling, ruler_id, at, reason } = entry
    PastRuling { ruling, ruler: account.name_of(db, ruler_id), at, reason }
  })
}

export mutation make(
  staff: Staff,
  edit db: State,
  edit tx: Tx,
  id: Text,
  ruling: Ruling,
  reason: Reason,
) {
  // The file's history gains one entry, with what, who, when and why.
  spec next = (id, (old db).history.count_under(id))
  claim db.history.differs_only_at((old db).history, next)
  claim if succeeds {
    access.saved_entry(db, next) == Entry { ruling, ruler_id: tx.user_id, at: tx.now, reason }
  }

  // The applicant is told once, and not of a refusal.
  claim notices.tell_of_ruling.calls.size == if succeeds { 1 } else { 0 }

  // No other file gains or loses time.
  claim db.own_dates.differs_only_at((old db).own_dates, id)
  claim identical(db.scholarships, (old db).scholarships)

  application = access.application_to_rule_on(db, tx, staff, id)
  match ruling {
    :on_statement(request_id, verdict) => {
      request = access.request_to_rule_on(db, tx, staff, id, request_id)
      answer = request.answer() else fail calls.invalid("{request.name} hasn't sent a statement.")
      var exclusion = after(verdict, db.exclusion_of(request_id), answer.ticks)
      exclusion.ruling_count += 1
      db.exclusions.put(request_id, exclusion)
      readings.clear(edit db, id)
    }
    :give_time(until) => {
      check_date(until, db.terms_of(application), tx.now)
      if db.own_dates.get(id) == until {
        fail calls.invalid("This file already has that date.", field: "until")
      }

      db.own_dates.put(id, until)
    }
    :take_time(until) => {
      if db.own_dates.get(id) != until { fail calls.invalid("This file doesn't have that date.") }
      db.own_dates.remove(id)
    }
  }

  entry = Entry { ruling, ruler_id: tx.user_id, at: tx.now, reason }
  db.history.insert((id, db.history.count_under(id)), Private(id, entry))
  notices.tell_of_ruling(db, edit tx, id, ruling)
}

fn check_date(until: time.Date, usual: Terms, now: Moment) {
  if until <= usual.deadline {
    fail calls.invalid("Choose a date after the scholarship's deadline.", field: "until")
  }

  if is_over(until, now) {
    fail calls.invalid("That date has already passed.", field: "until")
  }
}

fn after(verdict: Verdict, was: Exclusion, ticks: [Text]) -> Exclusion {
  // Each verdict does what it says, and leaves the others as they were.
  claim if succeeds {
    result.is_set_aside
        == (verdict is :set_aside or (was.is_set_aside and verdict is not :undo_set_aside))
      and every kind: Text {
        result.struck.has(kind)
          == (verdict == :strike(kind) or (was.struck.has(kind) and verdict != :undo_strike(kind)))
      }
  }

  match verdict {
    :strike(kind) => {
      if was.struck.has(kind) { fail calls.invalid("That tick is already struck.") }
      if not ticks.has(kind) { fail calls.invalid("That statement has no such tick.") }
      Exclusion { ..was, struck: was.struck + [kind] }
    }
    :undo_strike(kind) => {
      if not was.struck.has(kind) { fail calls.invalid("That tick isn't struck.") }
      Exclusion { ..was, struck: was.struck.filter(other => other != kind) }
    }
    :set_aside => {
      if was.is_set_aside { fail calls.invalid("That statement is already set aside.") }
      Exclusion { ..was, is_set_aside: true }
    }
    :undo_set_aside => {
      if not was.is_set_aside { fail calls.invalid("That statement isn't set aside.") }
      Exclusion { ..was, is_set_aside: false }
    }
  }
}
