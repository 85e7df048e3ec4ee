// What the server saves, and the rules that it follows. Rows are held in memory, and each change is
// synced to a log on disk before the reply is sent.
import server/members
import server/saved_state
import server/store
import ../share/terms { Terms }
import ./roles { Role }
import ./rules

// A form shows the message that follows each `where`.
pub type UserName = Text
  where not it.is_blank() and it.char_count() <= 100, "Enter a name of up to 100 characters."

pub data Scholarship { terms: Terms }

pub data Application { scholarship_id: Text, applicant_id: Text, started_at: Moment }

pub data ApplicationIndexes {
  scholarship: store.Index<Text>,
  applicant: store.Index<Text>,
  pair: store.Index<(Text, Text)>,
}

pub ApplicationIndexes is store.Indexes<Text, Application> {
  fn add_keys(edit self, _id: Text, application: Application) {
    @scholarship.add(application.scholarship_id)
    @applicant.add(application.applicant_id)
    @pair.add_unique((application.applicant_id, application.scholarship_id))
  }
}

pub type State {
  // By user id. Show these to others, and not email addresses.
  pub names: store.Table<Text, UserName> = store.Table(),
  pub scholarships: store.Table<Text, Scholarship> = store.Table(),
  pub applications: store.Table<Text, Application, store.InMemory, ApplicationIndexes> =
    store.Table(),
}

pub State is store.Tables

pub fn State.applicant_count(self, scholarship_id: Str) -> Int {
  @applications.count_by(it => it.scholarship, scholarship_id)
}

pub const database = saved_state.Database<State>.new()

// Users sign in with an email address that they've shown is theirs. Their session is in a cookie.
pub const store_options: saved_state.Options = saved_state.Options {
  members: members.Options {
    token_transport: :cookie,
    names: :confirmed_emails,
    // So that an admin who leaves can be removed by another. Any admin can then demote or disable
    // the rest, so say that in your README.
    top_role: Role.admin.rank(),
  },
}

pub State is saved_state.Stored {
  keeps_members = true
  keeps_jobs = true
  staff_role = Role.staff.rank()  // The lowest rank for an export that takes `Staff`.

  // This runs after every change, whichever mutation, job or sign-up made it. If a rule is broken,
  // nothing is saved.
  fn rules(before: State, after: State, edit tx: saved_state.Tx) {
    // A new table won't compile until it's listed here. Give it a rule too.
    State { names, scholarships: _, applications: _ } = after

    only_own_name = names.all_changes(before.names, (member_id, _, _) => member_id == tx.user_id)
    tx.guard_rule(
      "only staff can set someone else's name",
      only_own_name or tx.role >= Role.staff.rank(),
    )

    by_office = tx.keeps_rule(
      "only the office changes a scholarship",
      rules.only_office_changes_scholarships(before, after, tx),
    )
    proved require by_office

    are_fixed = tx.keeps_rule(
      "requirements are fixed once someone has applied",
      rules.requirements_stay_fixed(before, after),
    )
    proved require are_fixed

    by_applicant = tx.keeps_rule(
      "people apply for themselves, in time, and a file stays theirs",
      rules.people_apply_for_themselves_in_time(before, after, tx),
    )
    proved require by_applicant
  }
}
