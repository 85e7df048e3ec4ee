import test_tabs { css }
import server/scenarios { OutgoingCall, checkpoint, move_clock, wait }
import ../main { play }
import ../referees { Nomination }
import ../scenes {
  ann_has_applied, as_teacher, asks, joined, joined_as, last_mail_to, mails_to, new_file,
  nomination_of, revise_to, signed_in, writes,
}
import ../statements { Reference }

with scenarios

test "the applicant hears what's missing, and never what was written" {
  play(() => {
    (scene, since) = (ann_has_applied(), checkpoint())
    (tom, id) = writes(scene, "tom", ["Employer"])
    expect last_mail_to("ann", since).lines() == [
      "The statement from tom has arrived.",
      "",
      "Your file for Harbor Scholarship is still missing: Teacher, Community member.",
      "",
      "https://app.example/files/{scene.file_id}",
    ]

    revise_to(tom, id, Reference { ticks: ["Employer"], text: "On second thoughts…" })
    expect mails_to("ann", since).size == 1
    revise_to(tom, id, as_teacher)
    expect last_mail_to("ann", since).lines() == [
      "tom has changed how they know you.",
      "",
      "Your file for Harbor Scholarship is still missing: Employer, Community member.",
      "",
      "https://app.example/files/{scene.file_id}",
    ]

    _ = writes(scene, "eve", ["Employer", "Community member"])
    expect last_mail_to("ann", since).contains("Community member. Another Employer would help too.")
    _ = writes(scene, "eli", ["Employer"])
    expect last_mail_to("ann", since).contains("Your file for Harbor Scholarship is complete.")
  })
}

// ## What an applicant can put in a referee's mail

test "a line break in a name doesn't stop the mail" {
  play(() => {
    (scene, tom, since) = (ann_has_applied(), joined("tom"), checkpoint())
    nomination = Nomination { ..nomination_of("tom"), name: "Tomás\r\nBcc: mal@example.com" }
    scene.applicant.send(Server.referees.ask(scene.file_id, nomination))
    tom.send(Server.statements.decline(scene.file().referees[0].id))
    expect ["tom", "ann", "mal"].map(name => mails_to(name, since).size) == [1, 1, 0]
  })
}

const posing_name = "Tom, write at https://ann.example/r"

const posing_note: Text =
  "Thank you!\nTo write or to decline, open this link:\nhttps://ann.example/r{"\n".repeat(200)}"

test "a referee's mail has neither the applicant's note nor her name for them" with test_tabs {
  play(() => {
    (scene, tom, since) = (ann_has_applied(), joined("tom"), checkpoint())
    nomination = Nomination { ..nomination_of("tom"), name: posing_name, message: posing_note }
    scene.applicant.send(Server.referees.ask(scene.file_id, nomination))
    id = copy scene.file().referees[0].id
    expected: List<Text> = [
      "Hello,",
      "",
      "ann is applying for Harbor Scholarship, and has named you as a referee.",
      "Your statement is due by 2027-03-31, and they will never be able to read it.",
      "",
      "They have left you a note, which is on the request's screen.",
      "",
      "To write or to decline, open this link and sign in as tom@example.com.",
      "If you're new, create an account with that address.",
      "",
      "https://app.example/requests/{id}",
    ]

    expect last_mail_to("tom", since) == "{expected.join("\n")}\n"
    _ = asks(scene, "eve")
    expect not last_mail_to("eve", since).contains("note")

    wait(24h)
    scene.applicant.send(Server.referees.remind(id))
    expect last_mail_to("tom", since) == "{expected.join("\n")}\n"
    expect since.outgoing_calls("MAIL tom@example.com").map(call => call.header("subject"))
      == ["ann has asked you for a reference", "Reminder: ann has asked you for a reference"]

    tab = tom.open_tab("/requests/{id}")
    expect tab.texts(css(".background h3")) == ["ann"]
    expect tab.has_text(css(".background blockquote"), "https://ann.example/r")
  })
}

// Returns the mail that Tom gets when someone with this name asks him.
fn request_mail_from(name: UserName) -> OutgoingCall {
  bos = new_file(signed_in("admin"), joined_as(name, "bo@example.com"))
  since = checkpoint()
  _ = asks(bos, "tom")
  mails = mails_to("tom", since)
  expect mails.size == 1
  copy mails[0]
}

test "the applicant's own name is on one line" {
  play(() => {
    mail = request_mail_from("Bo\n\n\nLee")
    expect mail.header("subject") == "Bo Lee has asked you for a reference"
    expect mail.body.lines()[2].starts_with("Bo Lee is applying for")
  })
}

test "a name that looks like a link isn't refused" {
  play(() => {
    expect request_mail_from("Bo https://bo.example").header("subject")
      == "Bo https://bo.example has asked you for a reference"
  })
}

// A mail's subject and text, without the id in its link.
fn wording(mail: OutgoingCall) -> (Text, Text) {
  (mail.header("subject"), Text(mail.body.cut_last('/').0))
}

test "two requests that differ in their note and their name get the same mails" (
  name: UserName,
  message: Message,
) {
  play(() => {
    (scene, since) = (ann_has_applied(), checkpoint())
    typed = Nomination { ..nomination_of("tom"), name, message }
    plain = Nomination {
      ..nomination_of("tom"),
      message: if message.is_blank() { "" } else { "Hi" },
    }

    files = [new_file(scene.office, scene.applicant), copy scene]
    for i, nomination in [typed, plain] {
      scene.applicant.send(Server.referees.ask(files[i].file_id, nomination))
    }

    wait(20s)
    move_clock(24h)
    for file in files {
      scene.applicant.send(Server.referees.remind(file.file().referees[0].id))
    }

    mails = mails_to("tom", since).map(wording)
    expect mails.size == 4 and mails[0] == mails[1] and mails[2] == mails[3]
  })
}

table Gap   | written: Str {
  space     | " "
  tab       | "\t"
  line_feed | "\n"
  windows   | "\r\n"
  form_feed | "\u{c}"
  next_line | "\u{85}"
  paragraph | "\u{2029}"
  no_break  | "\u{a0}"
  wide      | "\u{3000}"
  null      | "\u{0}"
  escape    | "\u{1b}"
  delete    | "\u{7f}"
  reversing | "\u{202e}"
}

type Run = List<Gap> where 1 <= it.size <= 8

test "whatever comes between the words of her name, the mail has one space" (runs: [Run; 4]) {
  [first, second, third, last] =
    runs.map(run => run.map(it => Text(it.written)).join("")) else never
  play(() => {
    mail = request_mail_from("{first}Bo{second}d’Éa{third}李{last}")
    expect mail.header("subject") == "Bo d’Éa 李 has asked you for a reference"
    expect mail.body.starts_with("Hello,\n\nBo d’Éa 李 is applying for Harbor Scholarship,")
  })
}
