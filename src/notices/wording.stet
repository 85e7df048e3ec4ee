// What each notice says.
part of notices

// ## To a referee

// A referee takes this for the office's words, so the applicant's only ones in it are her name.
fn for_referee(db: State, request_id: Str, request: Request, is_reminder: Bool) -> Notice {
  application = db.application_of(request)
  applicant = on_one_line(db.applicant_of(application).name)
  terms = access.file_terms(db, request.file_id, application)
  note = if request.message.is_blank() {
    ""
  } else {
    "They have left you a note, which is on the request's screen.\n\n"
  }

  text = """
    Hello,

    {applicant} is applying for {terms.title}, and has named you as a referee.
    Your statement is due by {terms.deadline}, and they will never be able to read it.

    {note}To write or to decline, open this link and sign in as {request.email}.
    If you're new, create an account with that address.
    """

  prefix = if is_reminder { "Reminder: " } else { "" }
  subject = "{prefix}{applicant} has asked you for a reference"
  Notice { topic: :request, id: request_id, to: request.email, subject, text }
}

fn on_one_line(name: Str) -> Text {
  parts = unicode.split_where(name, char => char.is_space() or char.is_unsafe_to_print())
  parts.filter(part => not part.is_empty()).join(" ")
}

// A referee's mail is the same whatever the applicant's note says, if there is one, and whatever
// name she gave them. Nothing calls this.
pub fn mail_ignores_her_words(
  db: State,
  id: Text,
  request: Request,
  name: UserName,
  message: Message,
  is_reminder: Bool,
) -> ProofOnly<Bool> {
  claim if succeeds and message.is_blank() == request.message.is_blank() { result }

  retyped = Request { ..request, name, message }
  var other = copy db

  // allow(lost-edit): The copy is only made to word the same mail.
  other.requests.put(id, retyped)
  (first, second) =
    (for_referee(db, id, request, is_reminder), for_referee(other, id, retyped, is_reminder))
  proof_only(first == second)
}

// ## To an applicant

fn what_happened(request: Request, news: News) -> Text {
  match news {
    :arrived => "The statement from {request.name} has arrived"
    :ticks_changed(_) => "{request.name} has changed how they know you"
    :declined => "{request.name} can't give you a reference"
  }
}

const last_tick_mail_warning =
  "We won't email you about their next changes, so check your file before the deadline."

fn what_failed(request: Request) -> Text { "We couldn't email your request to {request.email}" }

const failure_advice = "Please check that address, or ask someone else."

// An undoing doesn't say that anything counts again, since another ruling may still be in force.
fn what_changed(db: State, ruling: Ruling) -> Text {
  match ruling {
    :on_statement(request_id, verdict) => {
      name = db.requests.get(request_id)?.name else panic("a request is never removed")
      match verdict {
        :strike(kind) => "The office has struck the {kind} tick from {name}"
        :undo_strike(kind) => "The {kind} tick from {name} is no longer struck"
        :set_aside => "The office has set aside the statement from {name}"
        :undo_set_aside => "The statement from {name} is no longer set aside"
      }
    }
    :give_time(until) => "The office has given you until {until}"
    :take_time(_) => "The office has taken away the extra time that it gave you"
  }
}

// ## As it's sent

// A mail that was held up can follow a newer one, so how the file stands is only looked up now.
fn Notice.worded(self, db: State, now: Moment) -> Text {
  claim never uses private_rows.read_as

  if @topic is :request | :earlier_news { return @text }
  file = files.shown(db, @id, db.application(@id), now)
  text: Text =
    "{@text}\n\nYour file for {file.scholarship.terms.title} is {standing(file.coverage)}."
  if @topic is :ruling { "{text}\n\n{closing(file.scholarship)}" } else { text }
}

fn Notice.link(self, site_url: Href) -> Href {
  if @topic is :request { "{site_url}/requests/{@id}" } else { "{site_url}/files/{@id}" }
}

fn closing(scholarship: ShownScholarship) -> Text {
  date = scholarship.terms.deadline
  if scholarship.is_open {
    "It closes once {date} has ended in every time zone."
  } else {
    "It has closed, since it was due by {date}."
  }
}

fn standing(found: Coverage) -> Text {
  if found.missing.is_empty() { return "complete" }
  missing: Text = "still missing: {found.missing.join(", ")}"
  if found.also_helpful.is_empty() { return missing }
  "{missing}. Another {found.also_helpful.join(" or ")} would help too"
}
