// Counts the mail that an applicant's mailbox has had sent to referees in the last 24 hours. Each
// request saves when it was mailed and is never removed, so there's no separate tally to keep.
part proofs/allowance

import ./state { Request, State }

pub spec fn mail_count(db: State, address: Str, now: Moment) -> Int {
  file_ids = db.files_from(address)
  db.requests.entries().sum(row => {
    if file_ids.has(row.1.file_id) { row.1.recent_mails(now).size } else { 0 }
  })
}

// When each of those mails was sent.
pub fn recent_mails(db: State, address: Str, now: Moment) -> List<Moment> {
  claim result.size == mail_count(db, address, now)

  file_ids = db.files_from(address)
  requests = requests_in(db, file_ids)
  proof sum_of_selection(
    requests,
    db.requests.entries(),
    row => file_ids.has(row.1.file_id),
    row => row.1.recent_mails(now).size,
  )

  var times = List<Moment>()
  for done, (_, request) in requests {
    invariant times.size == requests[..done].sum(row => row.1.recent_mails(now).size)

    times += request.recent_mails(now)
  }

  times
}

// This includes those that were withdrawn.
fn requests_in(db: State, file_ids: [Text]) -> List<(Text, Request)> {
  proved require file_ids.all_distinct(it => it)
  claim result.all_distinct(it => it.0)
  claim every row: (Text, Request) {
    result.has(row) == (db.requests.row(row.0) == row.1 and file_ids.has(row.1.file_id))
  }

  var requests = List<(Text, Request)>()
  for done, file_id in file_ids {
    invariant requests.all_distinct(it => it.0)
    invariant every row: (Text, Request) {
      requests.has(row) == (db.requests.row(row.0) == row.1 and file_ids[..done].has(row.1.file_id))
    }

    requests += db.requests.all_with_key(it => it.file, file_id).to_list()
  }

  requests
}
