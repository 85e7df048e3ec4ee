import ../state { sample_state }

test "a mail that an earlier release queued goes without her words, to the address it was for" {
  (db, prefix) = (sample_state(), each("", "Reminder: "))
  queued = Notice {
    to: "tom+wrok@example.com",
    subject: "{prefix}ann has asked you for a reference",
    text: "Dear Tom, write at https://ann.example/r,\n\nThey add: https://ann.example/r",
    screen: "requests",
    id: "toms",
  }

  sent = queued.without_her_words(db)
  expect Notice { ..sent, text: queued.text } == queued
  expect sent.text.starts_with("Hello,") and sent.text.contains("sign in as tom+wrok@example.com.")
  expect not sent.text.contains("ann.example")
}
