// A file as its applicant sees it. The office sees all of this too.
import ./account
import ./coverage { Coverage }
import ./scholarships { Scholarship }
import ./state { Application, State }

pub data ApplicantFile {
  key id: Text,
  applicant: Text,
  scholarship: Scholarship,
  coverage: Coverage,
}

pub fn shown(db: State, id: Str, application: Application, now: Moment) -> ApplicantFile {
  scholarship = scholarships.shown(db, application.scholarship_id, now)
  ApplicantFile {
    id,
    applicant: account.name_of(db, application.applicant_id),
    coverage: coverage.of(coverage.puzzle_for(scholarship.terms.kinds, [])),
    scholarship,
  }
}
