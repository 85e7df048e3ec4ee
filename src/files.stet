// A file as its applicant sees it. The office sees all of this too.
import ../share/exclusion { Exclusion }
import ../share/terms { Terms }
import ./coverage { Coverage }
import ./matching { Holders, Puzzle }
import ./scholarships { ShownScholarship }
import ./state { Application, Request, State, Status }

// `id` is the request's.
pub data Referee {
  key id: Text,
  name: Text,
  email: Text,
  asked_as: Text,
  asked_at: Moment,
  status: Status,
  exclusion: Exclusion,
  may_be_mailed: Bool,
  has_failed_mail: Bool,
}

pub data ApplicantFile {
  key id: Text,
  applicant: Text,
  scholarship: ShownScholarship,
  referees: List<Referee>,

  // A place's holder is a position in `referees`.
  coverage: Coverage,

  // What would still be missing if everyone who has been asked wrote as they were asked to.
  unasked: List<Text>,
}

pub fn shown(db: State, id: Str, application: Application, now: Moment) -> ApplicantFile {
  proved require db.applications.row(id) == application
  claim if succeeds { result.id == id and result.is_true_to(db) }

  // Whoever is shown in a place has sent this file a statement with that tick, which isn't struck
  // or set aside, and has no other place.
  claim if succeeds {
    every i, place in result.coverage.places {
      if place.holder is some(holder) {
        result.referees.get(holder) is some(referee)
          and has_ticked(db, referee.id, id, place.kind)
          and not is_excluded(db, referee.id, place.kind)
          and every j, other in result.coverage.places {
            if i != j and other.holder is some(second) {
              result.referees.get(second)?.id != referee.id
            }
          }
      }
    }
  }

  // In an open file, a request shows a failure exactly when one is saved for its latest mail.
  claim if succeeds and result.scholarship.is_open {
    every referee in result.referees { referee.has_failed_mail == has_failed(db, referee.id) }
  }

  (requests, actual) = (requests_in(db, id), puzzle(db, id, application))
  hoped_for = Puzzle {
    ..actual,
    ticks: requests.map(((request_id, request)) => likely_ticks(db, request_id, request)),
  }

  scholarship = scholarships.shown_for_file(db, id, application, now)
  ApplicantFile {
    id,
    applicant: db.applicant_of(application).name,
    referees: requests.map(
      ((request_id, request)) => Referee(db, request_id, request, scholarship.terms, now)
    ),
    scholarship,
    coverage: coverage.of(actual),
    unasked: coverage.missing_kinds(hoped_for),
  }
}

pub spec fn ApplicantFile.is_true_to(self, db: State) -> Bool {
  is_coverage_of(db, @id, @coverage)
    and @referees.map(it => (it.id, it.status))
      == requests_in(db, @id).map(((id, request)) => (id, request.status))
}

pub spec fn is_coverage_of(db: State, id: Str, found: Coverage) -> Bool {
  db.applications.row(id) is some(application) and found == coverage.of(puzzle(db, id, application))
}

spec fn has_ticked(db: State, request_id: Str, file_id: Str, kind: Str) -> Bool {
  db.requests.row(request_id) is some(request)
    and request.file_id == file_id
    and request.status is :answered(answer)
    and answer.ticks.has(kind)
}

pub spec fn has_failed(db: State, request_id: Str) -> Bool {
  db.requests.row(request_id) is some(request)
    and db.failed_mails.row(request_id) is some(failed)
    and (failed.mail.to, failed.mail.queued_at) == (request.email, request.mailed_at)
}

spec fn is_excluded(db: State, request_id: Str, kind: Str) -> Bool {
  db.exclusions.row(request_id) is some(ruled) and (ruled.is_set_aside or ruled.struck.has(kind))
}

pub fn is_complete(db: State, id: Str) -> Bool {
  claim result
    == (db.applications.row(id) is some(application)
      and any holders: Holders { puzzle(db, id, application).is_filled_by(holders) })

  db.applications.get(id) is some(application) and puzzle(db, id, application).is_complete()
}

// No matching is ever saved. Each is worked out afresh, with the referees in the order that they
// were named, so the order in which they wrote plays no part.
pub fn puzzle(db: State, id: Str, application: Application) -> Puzzle {
  // It has a place for each reference that the scholarship requires.
  claim db.scholarships.row(application.scholarship_id) is some(offered) and every name: Text {
    result.places.count(place => place == name)
      == offered.terms.kinds.sum(kind => if kind.name == name { Int(kind.count) } else { 0 })
  }

  // It has one row for each referee, which is empty unless their statement has arrived. Then it has
  // every tick that isn't struck or set aside, and no other.
  claim result.ticks.size == requests_in(db, id).size
  claim every i, (request_id, request) in requests_in(db, id) {
    if request.status is :answered(answer) {
      every kind: Text {
        result.ticks[i].has(kind)
          == (answer.ticks.has(kind) and not is_excluded(db, request_id, kind))
      }
    } else {
      result.ticks[i].is_empty()
    }
  }

  coverage.puzzle_for(
    db.terms_of(application).kinds,
    requests_in(db, id).map(((request_id, request)) => ticks(db, request_id, request)),
  )
}

// The requests that haven't been withdrawn, with their ids.
pub fn requests_in(db: State, id: Str) -> List<(Text, Request)> {
  claim result.all_distinct(it => it.0)
  claim every (request_id, request) in result {
    db.requests.row(request_id) == request
      and request.file_id == id
      and request.status is not :withdrawn
  }

  claim every request_id: Text {
    if db.requests.row(request_id) is some(request)
        and request.file_id == id
        and request.status is not :withdrawn {
      result.any(it => it.0 == request_id)
    }
  }

  requests = db.requests.all_with_key(it => it.file, id).to_list()
  requests.filter(((_, request)) => request.status is not :withdrawn)
}

fn Referee.new(db: State, id: Str, request: Request, terms: Terms, now: Moment) -> Referee {
  Request { name, email, asked_as, asked_at, status, .. } = request
  Referee {
    id,
    name,
    email,
    asked_as,
    asked_at,
    status,
    exclusion: db.exclusion_of(id),
    may_be_mailed: request.may_be_mailed(now),

    // A closed file doesn't change, so a failure that came since only shows if it opens again.
    has_failed_mail: db.mail_given_up_at(id, request) is some(at) and terms.is_open(min(at, now)),
  }
}

// The ticks that count.
fn ticks(db: State, id: Str, request: Request) -> List<Text> {
  if request.answer() is some(answer) { db.exclusion_of(id).remaining(answer.ticks) } else { [] }
}

fn likely_ticks(db: State, id: Str, request: Request) -> List<Text> {
  if request.status is :waiting { [request.asked_as] } else { ticks(db, id, request) }
}
