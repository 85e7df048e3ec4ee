// What the office sees: how every file stands, and the statements in those that are complete.
import server/backend { Now, Staff, User }
import ./access { Seal }
import ./coverage { Coverage }
import ./files { ApplicantFile }
import ./state { State }

pub data Tally { scholarship_id: Text, applicants: Int, complete: Int }

pub data ListedFile { key id: Text, applicant: Text, email: Text, coverage: Coverage, awaited: Int }

// `counts_as` is none for a statement that the file is complete without.
pub data Letter {
  key id: Text,
  name: Text,
  email: Text,
  ticks: List<Text>,
  counts_as: Text?,
  text: Text,
  arrived_at: Moment,
  revised_at: Moment?,
}

// `seal` is why this user can't read the file's statements, in which case there are no letters.
pub data Dossier { file: ApplicantFile, email: Text, seal: Seal?, letters: List<Letter> }

export query tallies(staff: Staff, db: State) -> List<Tally> {
  db.scholarships.all().keys().map(scholarship_id => {
    ids = access.file_ids_for(db, staff, scholarship_id)
    Tally {
      scholarship_id,
      applicants: ids.size,
      complete: ids.count(id => files.is_complete(db, id)),
    }
  })
}

export query list(staff: Staff, db: State, scholarship_id: Text) -> List<ListedFile> {
  access.file_ids_for(db, staff, scholarship_id).map(id => {
    application = access.any_application(db, staff, id)
    applicant = db.applicant_of(application)
    ListedFile {
      id,
      applicant: applicant.name,
      email: applicant.email,
      coverage: coverage.of(files.puzzle(db, id, application)),
      awaited: files.requests_in(db, id).count(((_, request)) => request.status is :waiting),
    }
  })
}

export query dossier(staff: Staff, db: State, now: Now, id: Text) -> Dossier {
  (user, application) = (User.of_staff(staff), access.any_application(db, staff, id))
  file = files.shown(db, id, application, now)
  Dossier {
    email: db.applicant_of(application).email,
    seal: access.seal(db, user, id),
    letters: letters(db, user, file),
    file,
  }
}

// These come in the order of the requirements, and then the spares.
fn letters(db: State, user: User, file: ApplicantFile) -> List<Letter> {
  places = file.coverage.places
  var positions = places.filter_map(place => place.holder)
  for position in 0..file.referees.size {
    if not positions.has(position) { positions.push(position) }
  }

  positions.filter_map(position => {
    referee = file.referees[position]
    :answered(answer) = referee.status else return none
    statement = try access.statement(db, user, referee.id)
    some(Letter {
      id: referee.id,
      name: referee.name,
      email: referee.email,
      ticks: answer.ticks,
      counts_as: places.first_where(place => place.holder == position)?.kind,
      text: statement.text,
      arrived_at: answer.arrived_at,
      revised_at: statement.revised_at,
    })
  })
}
