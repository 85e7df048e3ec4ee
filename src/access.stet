// Who may see and do what. Queries and mutations get their rows from these functions, and don't
// test the user themselves.
import calls
import server/backend { User }
import ../share/terms { Terms }
import ./roles { Role }
import ./state { State }

pub fn is_office(user: User) -> Bool { user.role >= Role.staff.rank() }

// Every member may read every scholarship's terms.
pub fn terms(db: State, scholarship_id: Str) -> Terms {
  db.scholarships.get(scholarship_id)?.terms
    else fail calls.not_found("That scholarship is no longer on offer.")
}
