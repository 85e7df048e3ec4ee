import ../state { in_time, sample_state }

test "a mail that an earlier release queued goes without her words, to the address it was for" {
  (db, prefix) = (sample_state(), each("", "Reminder: "))
  queued = Notice {
    topic: :request,
    id: "toms",
    to: "tom+wrok@example.com",
    subject: "{prefix}ann has asked you for a reference",
    text: "Dear Tom, write at https://ann.example/r,\n\nThey add: https://ann.example/r",
  }

  sent = queued.without_her_words(db)
  expect Notice { ..sent, text: queued.text } == queued
  expect sent.text.starts_with("Hello,") and sent.text.contains("sign in as tom+wrok@example.com.")
  expect not sent.text.contains("ann.example")
}

test "a notice that was saved with no topic ends as its release would have ended it" {
  standing = "\n\nYour file for Harbor Scholarship is still missing: Employer, Community member."
  closing = "\n\nIt closes once 2027-03-31 has ended in every time zone."
  saved: List<(Text, Text, Text)> = [
    (`"screen": "requests", "id": "toms"`, "", "requests/toms"),
    (`"screen": "files", "id": "anns"`, "", "files/anns"),
    (`"screen": "files", "id": "anns", "adds_standing": true`, standing, "files/anns"),
    (
      `"screen": "files", "id": "anns", "adds_standing": true, "adds_closing": true`,
      "{standing}{closing}",
      "files/anns",
    ),
  ]

  for (fields, ending, path) in saved {
    notice = json.decode_saved<Notice>(
      `{"to": "a@b.example", "subject": "Hi", "text": "Hi.", ` + fields + "}"
    )
    expect (notice.to, notice.subject) == ("a@b.example", "Hi")
    expect notice.worded(sample_state(), in_time) == "Hi.{ending}"
    expect "{notice.link("https://app.example")}" == "https://app.example/{path}"
  }
}
