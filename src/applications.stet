// Applying for a scholarship, and following one's own files.
import server/backend { Now, Tx, User }
import ./access
import ./files { ApplicantFile }
import ./state { Application, State }

export query mine(user: User, db: State, now: Now) -> List<ApplicantFile> {
  claim if succeeds {
    every file in result { file.is_true_to(db) }
  }

  access.own_applications(db, user)
    .map(((id, application)) => files.shown(db, id, application, now))
}

export query one(user: User, db: State, now: Now, id: Text) -> ApplicantFile {
  claim if succeeds { result.id == id and result.is_true_to(db) }

  files.shown(db, id, access.own_application(db, user, id), now)
}

// Returns the file's id. Someone who applies again, as from a second tab, gets the one they have.
export mutation start(user: User, edit db: State, edit tx: Tx, scholarship_id: Text) -> Text {
  if db.applications.find(it => it.pair, (user.id, scholarship_id)) is some((id, _)) { return id }
  access.check_may_apply(db, tx, user)
  access.check_open(access.terms(db, scholarship_id), tx.now)
  id = tx.new_id()
  db.applications.insert(id, Application {
    scholarship_id,
    applicant_id: user.id,
    started_at: tx.now,
  })

  id
}
