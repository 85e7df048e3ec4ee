// A file as its applicant sees it. The office sees all of this too.
import ./coverage { Coverage }
import ./matching { Puzzle }
import ./scholarships { Scholarship }
import ./state { Application, Request, State, Status }

// `id` is the request's.
pub data Referee {
  key id: Text,
  name: Text,
  email: Text,
  asked_as: Text,
  asked_at: Moment,
  status: Status,
  may_be_mailed: Bool,
}

pub data ApplicantFile {
  key id: Text,
  applicant: Text,
  scholarship: Scholarship,
  referees: List<Referee>,

  // A place's holder is a position in `referees`.
  coverage: Coverage,

  // What would still be missing if everyone who has been asked wrote as they were asked to.
  unasked: List<Text>,
}

pub fn shown(db: State, id: Str, application: Application, now: Moment) -> ApplicantFile {
  (requests, actual) = (requests_in(db, id), puzzle(db, id, application))
  hoped_for = Puzzle { ..actual, ticks: requests.map(((_, request)) => likely_ticks(request)) }
  ApplicantFile {
    id,
    applicant: db.applicant_of(application).name,
    scholarship: scholarships.shown(db, application.scholarship_id, now),
    referees: requests.map(((request_id, request)) => Referee(request_id, request, now)),
    coverage: coverage.of(actual),
    unasked: coverage.missing_kinds(hoped_for),
  }
}

pub fn is_complete(db: State, id: Str) -> Bool {
  db.applications.get(id) is some(application) and puzzle(db, id, application).is_complete()
}

// No matching is ever saved. Each is worked out afresh, with the referees in the order that they
// were named, so the order in which they wrote plays no part.
pub fn puzzle(db: State, id: Str, application: Application) -> Puzzle {
  scholarship = db.scholarships.get(application.scholarship_id)
    else panic("a scholarship with applicants is never removed")
  coverage.puzzle_for(
    scholarship.terms.kinds,
    requests_in(db, id).map(((_, request)) => ticks(request)),
  )
}

// The requests that haven't been withdrawn, with their ids.
pub fn requests_in(db: State, id: Str) -> List<(Text, Request)> {
  requests = db.requests.all_with_key(it => it.file, id).to_list()
  requests.filter(((_, request)) => request.status is not :withdrawn)
}

fn Referee.new(id: Str, request: Request, now: Moment) -> Referee {
  Request { name, email, asked_as, asked_at, status, .. } = request
  Referee { id, name, email, asked_as, asked_at, status, may_be_mailed: request.may_be_mailed(now) }
}

fn ticks(request: Request) -> List<Text> {
  if request.answer() is some(answer) { answer.ticks } else { [] }
}

fn likely_ticks(request: Request) -> List<Text> {
  if request.status is :waiting { [request.asked_as] } else { ticks(request) }
}
