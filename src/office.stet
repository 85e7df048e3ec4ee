// What the office sees: how every file stands, and the statements in those that are complete.
import calls { Seen }
import time
import server/backend { Now, Staff, Tx, User }
import ../share/exclusion { Exclusion }
import ./access
import ./coverage { Coverage }
import ./files { ApplicantFile }
import ./readings
import ./state { State, Statement }

// `unread` counts the files that this user could read, and hasn't.
pub data Tally { scholarship_id: Text, applicants: Int, complete: Int, unread: Int }

// Where a file stands for one reader.
pub type Stage = ready | done | incomplete | own_file

pub data ListedFile {
  key id: Text,
  applicant: Text,
  email: Text,
  stage: Stage,
  coverage: Coverage,
  awaited: Int,
  extended_to: time.Date?,
}

// `name` is the writer's own, and `named_as` is what the applicant called them.
// `counts_as` is none for a statement that the file is complete without.
pub data Letter {
  key id: Text,
  name: Text,
  named_as: Text,
  email: Text,
  ticks: List<Text>,
  exclusion: Exclusion,
  counts_as: Text?,
  text: Text,
  arrived_at: Moment,
  revised_at: Moment?,
}

// `letters` is empty unless this user may read the file.
pub data Dossier {
  file: ApplicantFile,
  email: Text,
  stage: Stage,
  letters: List<Letter>,
  readers: List<Text>,
  version: Version,
  may_rule_on: List<Text>,  // the ids of requests
  usual_deadline: time.Date,
  own_date: time.Date?,
}

// When each of the letters was last saved, and how often it has been ruled on.
pub type Version = List<(Moment, Int)>

export query tallies(staff: Staff, db: State) -> List<Tally> {
  db.scholarships.all().keys().map(scholarship_id => {
    ids = access.file_ids_for(db, staff, scholarship_id)
    Tally {
      scholarship_id,
      applicants: ids.size,
      complete: ids.count(id => files.is_complete(db, id)),
      unread: ids.count(id => stage(db, staff, id) is :ready),
    }
  })
}

export query list(staff: Staff, db: State, scholarship_id: Text) -> List<ListedFile> {
  claim if succeeds {
    every file in result { files.is_coverage_of(db, file.id, file.coverage) }
  }

  access.file_ids_for(db, staff, scholarship_id).map(id => {
    application = access.any_application(db, staff, id)
    applicant = db.applicant_of(application)
    ListedFile {
      id,
      applicant: applicant.name,
      email: applicant.email,
      stage: stage(db, staff, id),
      coverage: coverage.of(files.puzzle(db, id, application)),
      awaited: files.requests_in(db, id).count(((_, request)) => request.status is :waiting),
      extended_to: access.extended_to(db, id, access.terms(db, scholarship_id)),
    }
  })
}

export query dossier(staff: Staff, db: State, now: Now, id: Text) -> Dossier {
  claim if succeeds { result.file.id == id and result.file.is_true_to(db) }

  // Each letter has the words and the name that are saved for its own request.
  claim if succeeds {
    every letter in result.letters {
      access.saved_statement(db, letter.id) is some(saved)
        and letter.text == saved.text
        and letter.name == saved.signed
    }
  }

  shown(db, staff, id, now)
}

export mutation mark_read(
  staff: Staff,
  edit db: State,
  edit tx: Tx,
  id: Text,
  seen: Seen<Version>,
) {
  current = shown(db, staff, id, tx.now)
  if current.letters.is_empty() { fail calls.invalid("This file isn't open for you to read.") }
  seen.check_unchanged(
    current.version,
    message: "A statement has just arrived, changed or been ruled on. Read it first.",
  )
  db.readings.put((id, tx.user_id), tx.now)
}

export mutation mark_unread(staff: Staff, edit db: State, id: Text) {
  db.readings.remove((id, staff.id))
}

fn stage(db: State, staff: Staff, id: Str) -> Stage {
  match access.seal(db, User.of_staff(staff), id) {
    none => if db.readings.has((id, staff.id)) { :done } else { :ready }
    some(:own_file) => :own_file
    some(_) => :incomplete
  }
}

fn shown(db: State, staff: Staff, id: Str, now: Moment) -> Dossier {
  application = access.any_application(db, staff, id)
  (file, reached) = (files.shown(db, id, application, now), stage(db, staff, id))
  readable = if reached is :ready | :done { letters(db, User.of_staff(staff), file) } else { [] }
  Dossier {
    file,
    email: db.applicant_of(application).email,
    stage: reached,
    readers: readings.reader_names(db, id),
    version: readable.map(it => (it.revised_at else it.arrived_at, it.exclusion.ruling_count)),
    letters: readable,
    may_rule_on: file.referees
      .filter(it => it.status is :answered(_) and access.may_rule_on(db, staff, id, it.email))
      .map(it => it.id),
    usual_deadline: db.terms_of(application).deadline,
    own_date: db.own_dates.get(id),
  }
}

fn letters(db: State, user: User, file: ApplicantFile) -> List<Letter> {
  arranged(file, file.referees.map(referee => access.statement(db, user, referee.id)))
}

// These come in the order of the requirements, then the spares, and then those that are set aside.
fn arranged(file: ApplicantFile, statements: [Statement?]) -> List<Letter> {
  places = file.coverage.places
  var positions = places.filter_map(place => place.holder)
  for position in 0..file.referees.size {
    if not positions.has(position) { positions.push(position) }
  }

  positions.sort_by(position => file.referees[position].exclusion.is_set_aside)
  positions.filter_map(position => {
    referee = file.referees[position]
    :answered(answer) = referee.status else return none
    statement = try statements[position]
    some(Letter {
      id: referee.id,
      name: statement.signed,
      named_as: referee.name,
      email: referee.email,
      ticks: answer.ticks,
      exclusion: referee.exclusion,
      counts_as: places.first_where(place => place.holder == position)?.kind,
      text: statement.text,
      arrived_at: answer.arrived_at,
      revised_at: statement.revised_at,
    })
  })
}
