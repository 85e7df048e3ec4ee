// A file as its applicant sees it. The office sees all of this too.
import ./account
import ./coverage { Coverage }
import ./scholarships { Scholarship }
import ./state { Application, Request, State, Status }

// `id` is the request's.
pub data Referee {
  key id: Text,
  name: Text,
  email: Text,
  asked_as: Text,
  asked_at: Moment,
  status: Status,
  may_be_mailed: Bool,
}

pub data ApplicantFile {
  key id: Text,
  applicant: Text,
  scholarship: Scholarship,
  referees: List<Referee>,

  // A place's holder is a position in `referees`.
  coverage: Coverage,

  // What would still be missing if everyone who has been asked wrote as they were asked to.
  unasked: List<Text>,
}

pub fn shown(db: State, id: Str, application: Application, now: Moment) -> ApplicantFile {
  scholarship = scholarships.shown(db, application.scholarship_id, now)
  kinds = scholarship.terms.kinds
  referees = db.requests
    .all_with_key(it => it.file, id)
    .map(row => Referee(row.key(), row.value(), now))
    .filter(referee => referee.status is not :withdrawn)

  ApplicantFile {
    id,
    applicant: account.name_of(db, application.applicant_id),
    coverage: coverage.of(coverage.puzzle_for(kinds, referees.map(ticks))),
    unasked: coverage.missing_kinds(coverage.puzzle_for(kinds, referees.map(hoped_for))),
    scholarship,
    referees,
  }
}

fn Referee.new(id: Str, request: Request, now: Moment) -> Referee {
  Request { name, email, asked_as, asked_at, status, .. } = request
  Referee { id, name, email, asked_as, asked_at, status, may_be_mailed: request.may_be_mailed(now) }
}

fn ticks(referee: Referee) -> List<Text> {
  if referee.status is :answered(answer) { answer.ticks } else { [] }
}

fn hoped_for(referee: Referee) -> List<Text> {
  if referee.status is :waiting { [referee.asked_as] } else { ticks(referee) }
}
