// How saved rows may change. state.stet holds every change to these, and state.tests breaks each
// one on purpose.
import server/saved_state { Tx }
import ./roles { Role }
import ./state { State }

pub fn only_office_changes_scholarships(before: State, after: State, tx: Tx) -> Bool {
  after.scholarships.all_changes(before.scholarships, (_, _, _) => is_office(tx))
}

pub fn requirements_stay_fixed(before: State, after: State) -> Bool {
  after.scholarships.all_changes(before.scholarships, (id, was, now) => {
    was is none or before.applicant_count(id) == 0 or was?.terms.kinds == now?.terms.kinds
  })
}

pub fn people_apply_for_themselves_in_time(before: State, after: State, tx: Tx) -> Bool {
  after.applications.all_changes(before.applications, (_, was, now) => {
    was is none
      and now is some(application)
      and application.applicant_id == tx.user_id
      and before.scholarships.get(application.scholarship_id) is some(scholarship)
      and scholarship.terms.is_open(tx.now)
  })
}

fn is_office(tx: Tx) -> Bool { tx.role >= Role.staff.rank() }
