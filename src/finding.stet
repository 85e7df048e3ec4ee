// Lets the office find a phrase in one scholarship's statements.
import unicode
import extra/text_order
import server/backend { Staff, User }
import ./access
import ./files
import ./phrases { Excerpt, Phrase }
import ./state { Request, State }

const max_shown = 50

// A statement that has the phrase. `id` is its request's, and `referee` is its writer's own name.
pub data Hit {
  key id: Text,
  file_id: Text,
  applicant: Text,
  applicant_email: Text,
  referee: Text,
  referee_email: Text,
  is_set_aside: Bool,
  excerpt: Excerpt,
}

// The counts include the hits that aren't shown.
pub data Findings { shown: List<Hit>, statement_count: Int, file_count: Int }

// This looks only in the statements that this user may read. Even a count of the others would tell
// them what a sealed file says.
export query find(staff: Staff, db: State, scholarship_id: Text, phrase: Phrase) -> Findings {
  claim succeeds and every hit in result.shown {
    hit.is_true_to(db, phrase) and is_for(db, hit.file_id, scholarship_id)
  }

  // Every match is counted, and as many are shown, up to 50.
  claim succeeds
    and result.statement_count
      == requests_for(db, staff, scholarship_id).count(((id, _)) => is_match(db, staff, id, phrase))
    and result.shown.size == min(result.statement_count, 50)

  requests = requests_for(db, staff, scholarship_id)
  outcomes = requests.map(((id, request)) => hit_for(db, staff, id, request, phrase))
  hits = outcomes.filter_map(it => it)
  prove hits.size == outcomes.count(it => it is not none)
  prove outcomes.count(it => it is not none)
    == requests.count(((id, _)) => is_match(db, staff, id, phrase))
  summarized(hits)
}

fn requests_for(db: State, staff: Staff, scholarship_id: Str) -> List<(Text, Request)> {
  claim every (id, request) in result {
    db.requests.row(id) == request and is_for(db, request.file_id, scholarship_id)
  }

  claim every id: Text {
    if db.requests.row(id) is some(request)
        and request.status is not :withdrawn
        and is_for(db, request.file_id, scholarship_id) {
      result.any(it => it.0 == id)
    }
  }

  file_ids = access.file_ids_for(db, staff, scholarship_id)
  by_file = file_ids.map(id => files.requests_in(db, id))
  requests = by_file.flatten()
  prove every id: Text { is_for(db, id, scholarship_id) == file_ids.has(id) }
  prove every i in 0..file_ids.size {
    every pair in by_file[i] { requests.has(pair) }
  }

  requests
}

spec fn is_for(db: State, file_id: Str, scholarship_id: Str) -> Bool {
  db.applications.row(file_id)?.scholarship_id == scholarship_id
}

spec fn Hit.is_true_to(self, db: State, phrase: Str) -> Bool {
  opaque
  db.requests.row(@id) is some(request)
    and (request.file_id, request.email) == (@file_id, @referee_email)
    and db.applications.row(@file_id) is some(application)
    and db.profiles.row(application.applicant_id) is some(applicant)
    and (applicant.name, applicant.email) == (@applicant, @applicant_email)
    and access.saved_statement(db, @id) is some(saved)
    and saved.signed == @referee
    and @excerpt.is_from(saved.text)
    and @excerpt.highlights(phrase)
    and @is_set_aside == (db.exclusions.row(@id)?.is_set_aside == true)
}

spec fn is_match(db: State, staff: Staff, id: Str, phrase: Str) -> Bool {
  access.statement(db, User.of_staff(staff), id) is some(readable)
    and phrases.is_in(readable.text, phrase)
}

fn hit_for(db: State, staff: Staff, id: Str, request: Request, phrase: Str) -> Hit? {
  claim (result is not none) == is_match(db, staff, id, phrase)
  claim if db.requests.row(id) == request and result is some(hit) {
    hit.file_id == request.file_id and hit.is_true_to(db, phrase)
  }

  statement = try access.statement(db, User.of_staff(staff), id)
  excerpt = try phrases.excerpt(statement.text, phrase)
  applicant = db.applicant_of(db.application_of(request))
  Hit {
    id,
    file_id: request.file_id,
    applicant: applicant.name,
    applicant_email: applicant.email,
    referee: statement.signed,
    referee_email: request.email,
    is_set_aside: db.exclusion_of(id).is_set_aside,
    excerpt,
  }
}

fn summarized(hits: [Hit]) -> Findings {
  claim every hit in result.shown { hits.has(hit) }

  in_order = hits.sorted_by(hit => {
    (order_of(hit.applicant, hit.applicant_email), order_of(hit.referee, hit.referee_email))
  })

  Findings {
    shown: in_order.first_items(max_shown).list(),
    statement_count: hits.size,
    file_count: Set.of(hits.map(hit => hit.file_id)).size,
  }
}

// A sort key ignores accents too, and two names only tie if they differ in nothing but case.
fn order_of(name: Str, address: Str) -> (Text, Text, Text) {
  caseless = unicode.name_key(name)
  (text_order.sort_key(caseless), caseless, address)
}
