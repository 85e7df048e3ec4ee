import calls { Edit }
import random
import tasks
import test_tabs { css, open_tab }
import server/scenarios {
  Behavior, OutgoingCall, PeerResponse, checkpoint, kill, listen_at, move_clock, set_peer,
  set_peer_behavior, start, wait, write, write_bytes,
}
import ../share/terms { Kind, Terms }
import ./main { play }
import ./referees { Nomination }
import ./scenes {
  Scene, address_of, also_applies, ann_has_applied, as_teacher, asks, join_by_form, joined,
  joined_as, last_mail_to, mails_to, new_file, nomination_of, recipients, revise_to, signed_in,
  usual_terms, writes,
}
import ./state { sample_state }
import ./statements { Reference }

with scenarios

test "a referee with no account follows the mailed link, joins, and is at the form" with test_tabs {
  play(() => {
    (scene, since) = (ann_has_applied(), checkpoint())
    id = asks(scene, "tom")
    expect last_mail_to("tom", since).contains("https://app.example/requests/{id}")
    tab = open_tab("/requests/{id}")
    expect tab.is_visible("You've been asked for a reference")
    join_by_form(tab, "tom")
    expect tab.is_visible("Send statement")
  })
}

test "a line break in a name doesn't stop the mail" {
  play(() => {
    (scene, tom, since) = (ann_has_applied(), joined("tom"), checkpoint())
    nomination = Nomination { ..nomination_of("tom"), name: "Tomás\r\nBcc: mal@example.com" }
    scene.applicant.send(Server.referees.ask(scene.file_id, nomination))
    tom.send(Server.statements.decline(scene.file().referees[0].id))
    expect ["tom", "ann", "mal"].map(name => mails_to(name, since).size) == [1, 1, 0]
  })
}

test "the applicant hears what's missing, and never what was written" {
  play(() => {
    (scene, since) = (ann_has_applied(), checkpoint())
    (tom, id) = writes(scene, "tom", ["Employer"])
    expect last_mail_to("ann", since).lines() == [
      "The statement from tom has arrived.",
      "",
      "Your file for Harbor Scholarship is still missing: Teacher, Community member.",
      "",
      "https://app.example/files/{scene.file_id}",
    ]

    revise_to(tom, id, Reference { ticks: ["Employer"], text: "On second thoughts…" })
    expect mails_to("ann", since).size == 1
    revise_to(tom, id, as_teacher)
    expect last_mail_to("ann", since).lines() == [
      "tom has changed how they know you.",
      "",
      "Your file for Harbor Scholarship is still missing: Employer, Community member.",
      "",
      "https://app.example/files/{scene.file_id}",
    ]

    _ = writes(scene, "eve", ["Employer", "Community member"])
    expect last_mail_to("ann", since).contains("Community member. Another Employer would help too.")
    _ = writes(scene, "eli", ["Employer"])
    expect last_mail_to("ann", since).contains("Your file for Harbor Scholarship is complete.")
  })
}

test "a referee is mailed at most once a day, and only at the applicant's word" with test_tabs {
  play(() => {
    (scene, since) = (ann_has_applied(), checkpoint())
    id = asks(scene, "tom")
    expect scene.applicant.send(Server.referees.remind(id)) fails e
      and e.message == "We emailed tom less than a day ago."
    scene.applicant.send(Server.referees.withdraw(id))
    _ = asks(scene, "tom")
    expect mails_to("tom", since).size == 1

    wait(24h)
    expect scene.office.send(Server.referees.remind(id)) fails e and e.kind is :not_found
    tab = scene.applicant.open_tab("/files/{scene.file_id}")
    tab.click("Remind tom")
    expect mails_to("tom", since).size == 2 and not tab.is_visible("Remind tom")
  })
}

test "a referee who keeps changing their ticks can't flood the applicant with mail" {
  play(() => {
    scene = ann_has_applied()
    (tom, id) = writes(scene, "tom", ["Teacher"])
    wait(20s)
    since = checkpoint()
    for _ in 0..10 {
      for kind in ["Employer", "Community member"] {
        revise_to(tom, id, Reference { ..as_teacher, ticks: [kind] })
        wait(1s)
      }
    }

    expect mails_to("ann", since).size == 10
    expect last_mail_to("ann", since).contains("We won't email you about their next changes")
    expect scene.file().coverage.missing == ["Teacher", "Employer"]
  })
}

type Move = ask | ask_with_new_tag | remind | withdraw | decline | send | reword | change_ticks

test "no two moves go on sending mail, however often they're repeated in a day" {
  set_time_limit(5m)
  moves = [each(Move.all), each(Move.all)]
  play(() => {
    scene = ann_has_applied()
    (tom, id) = (joined("tom"), asks(scene, "tom"))
    for round in 1..=12 {
      since = checkpoint()
      for move in moves {
        saved = tom.send(Server.statements.sent(id)) catch _ { none }
        was = saved else as_teacher
        _ = match move {
          :ask =>
            scene.applicant.post_call(Server.referees.ask(scene.file_id, nomination_of("tom")))
          :ask_with_new_tag => scene.applicant.post_call(
            Server.referees.ask(scene.file_id, nomination_of("tom+{round}"))
          )
          :remind => scene.applicant.post_call(Server.referees.remind(id))
          :withdraw => scene.applicant.post_call(Server.referees.withdraw(id))
          :decline => tom.post_call(Server.statements.decline(id))
          :send => tom.post_call(Server.statements.send(id, as_teacher))
          :reword => {
            now = Reference { ..was, text: "{was.text} Truly." }
            tom.post_call(Server.statements.revise(id, Edit.of(was, now)))
          }
          :change_ticks => {
            kind = if was.ticks.has("Teacher") { "Employer" } else { "Teacher" }
            now = Reference { ..was, ticks: [kind] }
            tom.post_call(Server.statements.revise(id, Edit.of(was, now)))
          }
        }
      }

      wait(2s)
      if round == 12 { expect since.outgoing_calls("MAIL").is_empty() }
    }
  })
}

test "a mail that was held up doesn't call a file complete when it no longer is" {
  play(() => {
    scene = ann_has_applied()
    _ = writes(scene, "tom", ["Teacher"])
    _ = writes(scene, "cal", ["Community member"])
    (eve, id) = (joined("eve"), asks(scene, "eve"))
    wait(20s)
    set_peer("smtp", :down)
    eve.send(Server.statements.send(id, Reference { ..as_teacher, ticks: ["Employer"] }))
    wait(10m)

    since = checkpoint()
    set_peer("smtp", :ok)
    revise_to(eve, id, as_teacher)
    wait(20m)
    expect mails_to("ann", since).size == 2
    expect last_mail_to("ann", since).contains("is still missing: Employer.")
  })
}

test "whichever mail is held up, and however, the last one says how the file stands" {
  set_time_limit(5m)
  held_up = each(0..3)
  (trouble, duration) = (each(PeerResponse.down, :drop, :stall, :slow(20s)), each(1s, 30s, 10m))
  play(() => {
    scene = ann_has_applied()
    (tom, id, since) = (joined("tom"), asks(scene, "tom"), checkpoint())
    for turn in 0..=3 {
      set_peer("smtp", if turn == held_up { trouble } else { :ok }, optional: true)
      match turn {
        0 => tom.send(Server.statements.decline(id))
        1 => tom.send(Server.statements.send(id, as_teacher))
        2 => revise_to(tom, id, Reference { ..as_teacher, ticks: ["Employer"] })
        else => revise_to(tom, id, Reference { ..as_teacher, ticks: ["Community member"] })
      }

      wait(if turn == held_up { duration } else { 10ms })
    }

    wait(20m)
    expect last_mail_to("ann", since).contains("is still missing: Teacher, Employer.")
  })
}

// ## What an applicant can put in a referee's mail

const posing_name = "Tom, write at https://ann.example/r"

const posing_note: Text =
  "Thank you!\nTo write or to decline, open this link:\nhttps://ann.example/r{"\n".repeat(200)}"

test "a referee's mail has neither the applicant's note nor her name for them" with test_tabs {
  play(() => {
    (scene, tom, since) = (ann_has_applied(), joined("tom"), checkpoint())
    nomination = Nomination { ..nomination_of("tom"), name: posing_name, message: posing_note }
    scene.applicant.send(Server.referees.ask(scene.file_id, nomination))
    id = copy scene.file().referees[0].id
    expected: List<Text> = [
      "Hello,",
      "",
      "ann is applying for Harbor Scholarship, and has named you as a referee.",
      "Your statement is due by 2027-03-31, and they will never be able to read it.",
      "",
      "They have left you a note, which is on the request's screen.",
      "",
      "To write or to decline, open this link and sign in as tom@example.com.",
      "If you're new, create an account with that address.",
      "",
      "https://app.example/requests/{id}",
    ]

    expect last_mail_to("tom", since) == "{expected.join("\n")}\n"
    _ = asks(scene, "eve")
    expect not last_mail_to("eve", since).contains("note")

    wait(24h)
    scene.applicant.send(Server.referees.remind(id))
    expect last_mail_to("tom", since) == "{expected.join("\n")}\n"
    expect since.outgoing_calls("MAIL tom@example.com").map(call => call.header("subject"))
      == ["ann has asked you for a reference", "Reminder: ann has asked you for a reference"]

    tab = tom.open_tab("/requests/{id}")
    expect tab.texts(css(".background h3")) == ["ann"]
    expect tab.has_text(css(".background blockquote"), "https://ann.example/r")
  })
}

// Returns the mail that Tom gets when someone with this name asks him.
fn request_mail_from(name: UserName) -> OutgoingCall {
  bos = new_file(signed_in("admin"), joined_as(name, "bo@example.com"))
  since = checkpoint()
  _ = asks(bos, "tom")
  mails = mails_to("tom", since)
  expect mails.size == 1
  copy mails[0]
}

test "the applicant's own name is on one line" {
  play(() => {
    mail = request_mail_from("Bo\n\n\nLee")
    expect mail.header("subject") == "Bo Lee has asked you for a reference"
    expect mail.body.lines()[2].starts_with("Bo Lee is applying for")
  })
}

test "a name that looks like a link isn't refused" {
  play(() => {
    expect request_mail_from("Bo https://bo.example").header("subject")
      == "Bo https://bo.example has asked you for a reference"
  })
}

// A mail's subject and text, without the id in its link.
fn wording(mail: OutgoingCall) -> (Text, Text) {
  (mail.header("subject"), Text(mail.body.cut_last('/').0))
}

test "two requests that differ in their note and their name get the same mails" (
  name: UserName,
  message: Message,
) {
  play(() => {
    (scene, since) = (ann_has_applied(), checkpoint())
    typed = Nomination { ..nomination_of("tom"), name, message }
    plain = Nomination {
      ..nomination_of("tom"),
      message: if message.is_blank() { "" } else { "Hi" },
    }

    files = [new_file(scene.office, scene.applicant), copy scene]
    for i, nomination in [typed, plain] {
      scene.applicant.send(Server.referees.ask(files[i].file_id, nomination))
    }

    wait(20s)
    move_clock(24h)
    for file in files {
      scene.applicant.send(Server.referees.remind(file.file().referees[0].id))
    }

    mails = mails_to("tom", since).map(wording)
    expect mails.size == 4 and mails[0] == mails[1] and mails[2] == mails[3]
  })
}

table Gap   | written: Str {
  space     | " "
  tab       | "\t"
  line_feed | "\n"
  windows   | "\r\n"
  form_feed | "\u{c}"
  next_line | "\u{85}"
  paragraph | "\u{2029}"
  no_break  | "\u{a0}"
  wide      | "\u{3000}"
  null      | "\u{0}"
  escape    | "\u{1b}"
  delete    | "\u{7f}"
  reversing | "\u{202e}"
}

type Run = List<Gap> where 1 <= it.size <= 8

test "whatever comes between the words of her name, the mail has one space" (runs: [Run; 4]) {
  [first, second, third, last] =
    runs.map(run => run.map(it => Text(it.written)).join("")) else never
  play(() => {
    mail = request_mail_from("{first}Bo{second}d’Éa{third}李{last}")
    expect mail.header("subject") == "Bo d’Éa 李 has asked you for a reference"
    expect mail.body.starts_with("Hello,\n\nBo d’Éa 李 is applying for Harbor Scholarship,")
  })
}

test "a mail that an earlier release queued goes without her words, to the address it was for" {
  (db, prefix) = (sample_state(), each("", "Reminder: "))
  queued = Notice {
    to: "tom+wrok@example.com",
    subject: "{prefix}ann has asked you for a reference",
    text: "Dear {posing_name},\n\nThey add: {posing_note}",
    screen: "requests",
    id: "toms",
  }

  sent = queued.without_her_words(db)
  expect Notice { ..sent, text: queued.text } == queued
  expect sent.text.starts_with("Hello,") and sent.text.contains("sign in as tom+wrok@example.com.")
  expect not sent.text.contains("ann.example")
}

// ## Mail that's given up

const not_emailed = "Couldn't be emailed"

// From now on the relay answers mail for this person with this code.
fn relay_answers(name: Str, code: Int) {
  response = if code == 250 { PeerResponse.ok } else { :status(code) }
  set_peer_behavior("smtp", Behavior { response, path: "{name}@example.com" }, optional: true)
}

// What's said of each request, which has to be the same for the applicant and for the office.
fn labels(scene: Scene) -> List<Text> {
  tabs = [
    scene.applicant.open_tab("/files/{scene.file_id}"),
    scene.office.open_tab("/read/{scene.file_id}"),
  ]
  shown = tabs.map(tab => tab.texts(css(".referee .badge")))
  for tab in tabs { tab.close() }
  expect shown[0] == shown[1]
  copy shown[0]
}

test "a request whose mail is refused says so, until a newer mail goes" with test_tabs {
  play(() => {
    (scene, since) = (ann_has_applied(), checkpoint())
    relay_answers("tmo", 550)
    (id, _) = (asks(scene, "tmo"), asks(scene, "eve"))
    wait(20s)
    expect labels(scene) == [not_emailed, "Waiting"]
    expect last_mail_to("ann", since).lines() == [
      "We couldn't email your request to tmo@example.com. Please check that address, or ask someone else.",
      "",
      "Your file for Harbor Scholarship is still missing: Teacher, Employer, Community member.",
      "",
      "https://app.example/files/{scene.file_id}",
    ]

    kill()
    start([])
    expect labels(scene) == [not_emailed, "Waiting"] and mails_to("ann", since).size == 1

    wait(4m)
    later = checkpoint()
    expect scene.applicant.send(Server.referees.remind(id)) fails e
      and e.message == "We emailed tmo less than a day ago."
    scene.applicant.send(Server.referees.withdraw(id))
    _ = asks(scene, "tmo")
    expect recipients(later).is_empty() and labels(scene) == [not_emailed, "Waiting"]

    wait(23h + 56m)
    relay_answers("tmo", 250)
    scene.applicant.send(Server.referees.remind(id))
    expect recipients(later) == ["tmo@example.com"] and labels(scene) == ["Waiting", "Waiting"]
  })
}

test "so does one that a three-day outage drops, whose referee can still write" with test_tabs {
  set_time_limit(5m)
  trouble = each(PeerResponse.down, :drop, :stall, :status(451))
  play(() => {
    (scene, tom) = (ann_has_applied(), joined("tom"))
    set_peer("smtp", trouble)
    id = asks(scene, "tom")
    wait(71h)
    expect labels(scene) == ["Waiting"]
    wait(3h)
    since = checkpoint()
    set_peer("smtp", :ok)
    wait(20m)
    expect labels(scene) == [not_emailed] and recipients(since) == ["ann@example.com"]
    expect last_mail_to("ann", since).contains("tom@example.com")
    tom.send(Server.statements.send(id, as_teacher))
    expect labels(scene) == ["Received"]
  })
}

test "an outage drops the requests of several files at once, and each applicant hears of hers"
    with test_tabs {
  set_time_limit(5m)
  trouble = each(PeerResponse.down, :stall)
  play(() => {
    anns = ann_has_applied()
    (names, scenes) = (
      ["ann", "bo", "cy"],
      [copy anns, also_applies(anns, joined("bo")), also_applies(anns, joined("cy"))],
    )
    set_peer("smtp", trouble)
    for referee in ["tom", "eve", "cal"] {
      _ = tasks.map(scenes, scene => asks(scene, referee))
      wait(217s)
    }

    wait(120h)  // The three days count from a mail's first try, which a stalled relay puts off.
    since = checkpoint()
    set_peer("smtp", :ok)
    wait(30m)
    for scene in scenes { expect labels(scene) == [not_emailed; 3] }
    expect names.map(name => mails_to(name, since).size) == [3, 3, 3]
      and recipients(since).size == 9
  })
}

test "the label fits a narrow phone, beside both buttons" with test_tabs {
  set_time_limit(2m)
  play(() => {
    scene = ann_has_applied()
    relay_answers("tmo", 550)
    _ = asks(scene, "tmo")
    wait(24h)
    tab = scene.applicant.open_tab("/files/{scene.file_id}")
    tab.resize(320, 800)
    expect tab.is_visible(not_emailed) and tab.is_visible("Remind tmo")
    expect not tab.overflows_horizontally(css("html"))
  })
}

test "an older mail's failure changes nothing" with test_tabs {
  play(() => {
    (scene, since) = (also_applies(ann_has_applied(), joined("cy")), checkpoint())
    relay_answers("kim+wrok", 450)
    id = asks(scene, "kim+wrok")
    wait(20s)
    scene.applicant.send(Server.referees.withdraw(id))
    _ = asks(scene, "kim")
    expect mails_to("kim", since).size == 1
    relay_answers("kim+wrok", 550)
    wait(20m)
    expect since.was_logged("the mail was refused")
    expect labels(scene) == ["Waiting"] and mails_to("cy", since).size == 0
  })
}

test "a failure in a closed file sends no mail, and shows once the file opens again"
    with test_tabs {
  play(() => {
    scene = ann_has_applied()
    relay_answers("tmo", 550)
    relay_answers("kim", 450)
    _ = (asks(scene, "tmo"), asks(scene, "kim"))
    scene.pass_deadline()
    since = checkpoint()
    relay_answers("kim", 550)
    wait(20m)
    expect labels(scene) == [not_emailed, "Waiting"]
    scene.set_terms(usual_terms)
    expect labels(scene) == [not_emailed, not_emailed] and mails_to("ann", since).size == 0
  })
}

test "a referee who has answered by the time that their mail fails is left as they are"
    with test_tabs {
  play(() => {
    (scene, tom, eve) = (ann_has_applied(), joined("tom"), joined("eve"))
    for name in ["tom", "eve"] { relay_answers(name, 450) }
    tom.send(Server.statements.send(asks(scene, "tom"), as_teacher))
    eve.send(Server.statements.decline(asks(scene, "eve")))
    wait(20s)
    since = checkpoint()
    for name in ["tom", "eve"] { relay_answers(name, 550) }
    wait(20m)
    expect since.was_logged("the mail was refused")
    expect labels(scene) == ["Received", "Declined"] and mails_to("ann", since).size == 0
  })
}

test "a correction that races the refusal of the first address says Waiting" with test_tabs {
  play(() => {
    scene = ann_has_applied()
    relay_answers("kim+wrok", 550)
    simulate(only: [], () => {
      scene.applicant.send(Server.referees.withdraw(asks(scene, "kim+wrok")))
      _ = asks(scene, "kim")
      wait(20s)
    })

    expect labels(scene) == ["Waiting"]
  })
}

test "a kill at any moment loses neither the failure nor the mail about it" with test_tabs {
  delay = each(0ms, 2ms, 5ms, 10ms, 20ms, 50ms)
  play(() => {
    (scene, since) = (ann_has_applied(), checkpoint())
    relay_answers("tmo", 550)
    scene.applicant.send(Server.referees.ask(scene.file_id, nomination_of("tmo")))
    wait(delay)
    kill()
    start([])
    expect last_mail_to("ann", since).contains("tmo@example.com") and labels(scene) == [not_emailed]
  })
}

// ## Against a plain model

// A mail that the relay hasn't taken or refused yet. `number` counts the request's mails.
data Held { number: Int, to: Text, day: Int }

// What NOTES.md says of one request, which Ann moves between two of Kim's addresses.
data Model {
  day: Int = 0,
  answers: Map<Text, Int> = Map(),
  latest: Held? = none,
  held: List<Held> = [],
  given_up: List<Int> = [],
  is_waiting: Bool = false,
}

fn Model.mail(edit self, to: Text) {
  mail = Held { number: (@latest?.number else 0) + 1, to, day: @day }
  @held.push(mail)
  @latest = mail
}

// Tries each mail that's held, and returns the addresses that Ann is then told of.
fn Model.try_all(edit self) -> List<Text> {
  var told = List<Text>()
  for mail in replace(edit @held, []) {
    code = @answers.get(mail.to) else 250
    if code == 550 or (code == 450 and @day - mail.day >= 3) {
      @given_up.push(mail.number)
      if @is_waiting and @latest == mail { told.push(mail.to) }
    } else if code == 450 {
      @held.push(mail)
    }
  }

  told
}

fn Model.labels(self) -> List<Text> {
  if not @is_waiting { return [] }
  if @latest is some(mail) and @given_up.has(mail.number) { [not_emailed] } else { ["Waiting"] }
}

type Seed = Int where 0 <= it < 24

test "a request says that it couldn't be emailed exactly when its latest mail was given up" (
  seed: Seed,
) with test_tabs {
  set_time_limit(5m)
  play(() => {
    scene = ann_has_applied()
    var rng = random.new(seed), model = Model {}
    for _ in 0..30 {
      (name, since) = (if rng.below(2) == 0 { "kim" } else { "kim+work" }, checkpoint())
      (address, waiting) = (address_of(name), copy scene.file().referees)
      match rng.below(8) {
        0 | 1 => {
          code = [250, 450, 450, 550][rng.below(4)]
          relay_answers(name, code)
          model.answers[address] = code
        }
        2 | 3 => {
          move_clock(24h)
          model.day += 1
        }
        4 => {
          kill()
          start([])
        }
        5 if model.is_waiting => {
          if scene.applicant.post_call(Server.referees.remind(waiting[0].id)).status() == 200 {
            model.mail(waiting[0].email)
          }
        }
        _ if model.is_waiting => {
          scene.applicant.send(Server.referees.withdraw(waiting[0].id))
          model.is_waiting = false
        }
        else => {
          asking = Server.referees.ask(scene.file_id, nomination_of(name))
          model.is_waiting = scene.applicant.post_call(asking).status() == 200
          is_repeat = model.latest is some(last) and last.to == address and last.day == model.day
          if model.is_waiting and not is_repeat { model.mail(address) }
        }
      }

      wait(15m)  // so that each mail is tried again
      (told, mails) = (model.try_all(), since.outgoing_calls("MAIL ann@example.com"))
      expect scene.file().referees.map(it => it.has_failed_mail)
        == model.labels().map(it => it == not_emailed)
      expect mails.size == told.size and told.all(to => mails[0].contains(to))
    }

    expect labels(scene) == model.labels()
  })
}

// ## With a relay that's played by hand
// The scene's own relay lists a mail as soon as it's offered, however slow it then is to answer, so
// no mail can overtake another there.

const relay_port = 2525

// Greets the server on this connection, if it has made one, and returns the mails that it sends.
fn take_mails(connection: Str) -> List<Text> {
  var taken = List<Text>(), answer: Text = "220 relay"
  loop {
    heard = write_bytes(connection, "{answer}\r\n", 5s).bytes().utf8_lossy()
    if heard.is_empty() { return taken }
    if answer.starts_with("354") { taken.push(heard) }
    answer = match heard.trim() {
      "DATA" => "354 go on"
      "QUIT" => "221 bye"
      else => "250 ok"
    }
  }
}

test "a mail that the relay is slow to take isn't overtaken by a newer one" {
  play(() => {
    kinds: List<Kind> = [Kind { id: 1, name: "Teacher" }, Kind { id: 2, name: "Employer" }]
    (scene, tom) = (ann_has_applied(Terms { ..usual_terms, kinds }), joined("tom"))
    (_, id) = (writes(scene, "eve", ["Employer"]), asks(scene, "tom"))
    wait(20s)
    start(["SMTP=127.0.0.1:{relay_port}"])

    listen_at("slow", relay_port)
    tom.send(Server.statements.send(id, as_teacher))
    _ = write("slow", "", 1s)  // This accepts the connection, and leaves it waiting for a greeting.
    listen_at("quick", relay_port)
    revise_to(tom, id, Reference { ..as_teacher, ticks: ["Employer"] })

    taken = take_mails("quick") + take_mails("slow") + take_mails("quick")
    expect taken.all(mail => mail.contains("To: ann@example.com"))
    expect taken.size == 2 and taken[1].contains("is still missing: Teacher.")
    expect taken[0].contains("is complete.")
  })
}
