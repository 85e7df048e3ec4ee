// Lets the office find a phrase in one scholarship's statements.
import unicode
import extra/text_order
import server/backend { Staff, User }
import ./access
import ./files
import ./phrases { Excerpt, Phrase }
import ./state { State }

const max_shown = 50

// A statement that has the phrase. `id` is its request's, and `referee` is its writer's own name.
pub data Hit {
  key id: Text,
  file_id: Text,
  applicant: Text,
  applicant_email: Text,
  referee: Text,
  referee_email: Text,
  is_set_aside: Bool,
  excerpt: Excerpt,
}

// The counts include the hits that aren't shown.
pub data Findings { shown: List<Hit>, statement_count: Int, file_count: Int }

// This looks only in the statements that this user may read. Even a count of the others would tell
// them what a sealed file says.
export query find(staff: Staff, db: State, scholarship_id: Text, phrase: Phrase) -> Findings {
  file_ids = access.file_ids_for(db, staff, scholarship_id)
  summarized(file_ids.map(file_id => hits_in(db, staff, file_id, phrase)))
}

fn hits_in(db: State, staff: Staff, file_id: Str, phrase: Str) -> List<Hit> {
  applicant = db.applicant_of(access.any_application(db, staff, file_id))
  files.requests_in(db, file_id).filter_map(((id, request)) => {
    statement = try access.statement(db, User.of_staff(staff), id)
    some(Hit {
      id,
      file_id,
      applicant: applicant.name,
      applicant_email: applicant.email,
      referee: statement.signed,
      referee_email: request.email,
      is_set_aside: db.exclusion_of(id).is_set_aside,
      excerpt: try phrases.excerpt(statement.text, phrase),
    })
  })
}

fn summarized(by_file: [List<Hit>]) -> Findings {
  hits = by_file.flatten().sorted_by(hit => {
    (order_of(hit.applicant, hit.applicant_email), order_of(hit.referee, hit.referee_email))
  })

  Findings {
    shown: hits.first_items(max_shown).list(),
    statement_count: hits.size,
    file_count: by_file.count(in_file => not in_file.is_empty()),
  }
}

// A sort key ignores accents too, and two names only tie if they differ in nothing but case.
fn order_of(name: Str, address: Str) -> (Text, Text, Text) {
  caseless = unicode.name_key(name)
  (text_order.sort_key(caseless), caseless, address)
}
