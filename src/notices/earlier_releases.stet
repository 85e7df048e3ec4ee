// The notices that earlier releases left in the queue.
part of notices

// A notice as it was saved before it had a topic. The first releases had neither flag.
data NoticeV1 {
  to: Text,
  subject: Text,
  text: Text,
  screen: Text,
  id: Text,
  adds_standing: Bool = false,
  adds_closing: Bool = false,
}

NoticeV1 is Json

fn NoticeV1.topic(self) -> Topic {
  if @screen == "requests" { return :request }
  if not @adds_standing { return :earlier_news }
  if @adds_closing { :ruling } else { :news }
}

// An earlier release began a referee's mail with "Dear", and put the applicant's words in it. One
// of those may still be waiting for the relay.
fn Notice.without_her_words(self, db: State) -> Notice {
  claim never uses private_rows.read_as

  if @topic is not :request or not @text.starts_with("Dear ") { return self }
  request = db.requests.get(@id) else panic("a request is never removed")
  is_reminder = @subject.starts_with("Reminder: ")
  for_referee(db, @id, Request { ..request, email: @to }, is_reminder)
}

// An earlier release left the mails that it gave up in the queue, which keeps them for 30 days.
pub fn save_earlier_failures() {
  given_up = store.read_state(database.jobs(), all => {
    all.stuck(Notices {}, most: all.count(Notices {}) + all.count_given_up(Notices {}))
      .filter(job => job.is_given_up and job.value.topic is :request)
      .map(job => (copy job.value.id, mailing_of(job)))
  })

  for (request_id, mailing) in given_up {
    database.change(no_caller(), (db, tx) => save_failure(edit db, edit tx, request_id, mailing))
  }
}
