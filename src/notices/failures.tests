import random
import tasks
import test_tabs { css }
import server/scenarios {
  Behavior, PeerResponse, checkpoint, kill, move_clock, set_peer, set_peer_behavior, start, wait,
}
import ../main { play }
import ../referees
import ../scenes {
  Scene, address_of, also_applies, ann_has_applied, as_teacher, asks, joined, last_mail_to,
  mails_to, nomination_of, recipients, usual_terms,
}
import ../statements

with scenarios

const not_emailed = "Couldn't be emailed"

// From now on the relay answers mail for this person with this code.
fn relay_answers(name: Str, code: Int) {
  response = if code == 250 { PeerResponse.ok } else { :status(code) }
  set_peer_behavior("smtp", Behavior { response, path: "{name}@example.com" }, optional: true)
}

// What's said of each request, which has to be the same for the applicant and for the office.
fn labels(scene: Scene) -> List<Text> {
  tabs = [
    scene.applicant.open_tab("/files/{scene.file_id}"),
    scene.office.open_tab("/read/{scene.file_id}"),
  ]
  shown = tabs.map(tab => tab.texts(css(".referee .badge")))
  for tab in tabs { tab.close() }
  expect shown[0] == shown[1]
  copy shown[0]
}

test "a request whose mail is refused says so, until a newer mail goes" with test_tabs {
  play(() => {
    (scene, since) = (ann_has_applied(), checkpoint())
    relay_answers("tmo", 550)
    (id, _) = (asks(scene, "tmo"), asks(scene, "eve"))
    wait(20s)
    expect labels(scene) == [not_emailed, "Waiting"]
    expect last_mail_to("ann", since).lines() == [
      "We couldn't email your request to tmo@example.com. Please check that address, or ask someone else.",
      "",
      "Your file for Harbor Scholarship is still missing: Teacher, Employer, Community member.",
      "",
      "https://app.example/files/{scene.file_id}",
    ]

    kill()
    start([])
    expect labels(scene) == [not_emailed, "Waiting"] and mails_to("ann", since).size == 1

    wait(4m)
    later = checkpoint()
    expect scene.applicant.send(Server.referees.remind(id)) fails e
      and e.message == "We emailed tmo less than a day ago."
    scene.applicant.send(Server.referees.withdraw(id))
    _ = asks(scene, "tmo")
    expect recipients(later).is_empty() and labels(scene) == [not_emailed, "Waiting"]

    wait(23h + 56m)
    relay_answers("tmo", 250)
    scene.applicant.send(Server.referees.remind(id))
    expect recipients(later) == ["tmo@example.com"] and labels(scene) == ["Waiting", "Waiting"]
  })
}

test "so does one that a three-day outage drops, whose referee can still write" with test_tabs {
  set_time_limit(5m)
  trouble = each(PeerResponse.down, :drop, :stall, :status(451))
  play(() => {
    (scene, tom) = (ann_has_applied(), joined("tom"))
    set_peer("smtp", trouble)
    id = asks(scene, "tom")
    wait(71h)
    expect labels(scene) == ["Waiting"]
    wait(3h)
    since = checkpoint()
    set_peer("smtp", :ok)
    wait(20m)
    expect labels(scene) == [not_emailed] and recipients(since) == ["ann@example.com"]
    expect last_mail_to("ann", since).contains("tom@example.com")
    tom.send(Server.statements.send(id, as_teacher))
    expect labels(scene) == ["Received"]
  })
}

test "an outage drops the requests of several files at once, and each applicant hears of hers"
    with test_tabs {
  set_time_limit(5m)
  trouble = each(PeerResponse.down, :stall)
  play(() => {
    anns = ann_has_applied()
    (names, scenes) = (
      ["ann", "bo", "cy"],
      [copy anns, also_applies(anns, joined("bo")), also_applies(anns, joined("cy"))],
    )
    set_peer("smtp", trouble)
    for referee in ["tom", "eve", "cal"] {
      _ = tasks.map(scenes, scene => asks(scene, referee))
      wait(217s)
    }

    wait(120h)  // The three days count from a mail's first try, which a stalled relay puts off.
    since = checkpoint()
    set_peer("smtp", :ok)
    wait(30m)
    for scene in scenes { expect labels(scene) == [not_emailed; 3] }
    expect names.map(name => mails_to(name, since).size) == [3, 3, 3]
      and recipients(since).size == 9
  })
}

test "the label fits a narrow phone, beside both buttons" with test_tabs {
  set_time_limit(2m)
  play(() => {
    scene = ann_has_applied()
    relay_answers("tmo", 550)
    _ = asks(scene, "tmo")
    wait(24h)
    tab = scene.applicant.open_tab("/files/{scene.file_id}")
    tab.resize(320, 800)
    expect tab.is_visible(not_emailed) and tab.is_visible("Remind tmo")
    expect not tab.overflows_horizontally(css("html"))
  })
}

test "an older mail's failure changes nothing" with test_tabs {
  play(() => {
    (scene, since) = (also_applies(ann_has_applied(), joined("cy")), checkpoint())
    relay_answers("kim+wrok", 450)
    id = asks(scene, "kim+wrok")
    wait(20s)
    scene.applicant.send(Server.referees.withdraw(id))
    _ = asks(scene, "kim")
    expect mails_to("kim", since).size == 1
    relay_answers("kim+wrok", 550)
    wait(20m)
    expect since.was_logged("the mail was refused")
    expect labels(scene) == ["Waiting"] and mails_to("cy", since).size == 0
  })
}

test "a failure in a closed file sends no mail, and shows once the file opens again"
    with test_tabs {
  play(() => {
    scene = ann_has_applied()
    relay_answers("tmo", 550)
    relay_answers("kim", 450)
    _ = (asks(scene, "tmo"), asks(scene, "kim"))
    scene.pass_deadline()
    since = checkpoint()
    relay_answers("kim", 550)
    wait(20m)
    expect labels(scene) == [not_emailed, "Waiting"]
    scene.set_terms(usual_terms)
    expect labels(scene) == [not_emailed, not_emailed] and mails_to("ann", since).size == 0
  })
}

test "a referee who has answered by the time that their mail fails is left as they are"
    with test_tabs {
  play(() => {
    (scene, tom, eve) = (ann_has_applied(), joined("tom"), joined("eve"))
    for name in ["tom", "eve"] { relay_answers(name, 450) }
    tom.send(Server.statements.send(asks(scene, "tom"), as_teacher))
    eve.send(Server.statements.decline(asks(scene, "eve")))
    wait(20s)
    since = checkpoint()
    for name in ["tom", "eve"] { relay_answers(name, 550) }
    wait(20m)
    expect since.was_logged("the mail was refused")
    expect labels(scene) == ["Received", "Declined"] and mails_to("ann", since).size == 0
  })
}

test "a correction that races the refusal of the first address says Waiting" with test_tabs {
  play(() => {
    scene = ann_has_applied()
    relay_answers("kim+wrok", 550)
    simulate(only: [], () => {
      scene.applicant.send(Server.referees.withdraw(asks(scene, "kim+wrok")))
      _ = asks(scene, "kim")
      wait(20s)
    })

    expect labels(scene) == ["Waiting"]
  })
}

test "a kill at any moment loses neither the failure nor the mail about it" with test_tabs {
  delay = each(0ms, 2ms, 5ms, 10ms, 20ms, 50ms)
  play(() => {
    (scene, since) = (ann_has_applied(), checkpoint())
    relay_answers("tmo", 550)
    scene.applicant.send(Server.referees.ask(scene.file_id, nomination_of("tmo")))
    wait(delay)
    kill()
    start([])
    expect last_mail_to("ann", since).contains("tmo@example.com") and labels(scene) == [not_emailed]
  })
}

// ## Against a plain model

// A mail that the relay hasn't taken or refused yet. `number` counts the request's mails.
data Held { number: Int, to: Text, day: Int }

// What NOTES.md says of one request, which Ann moves between two of Kim's addresses.
data Model {
  day: Int = 0,
  answers: Map<Text, Int> = Map(),
  latest: Held? = none,
  held: List<Held> = [],
  given_up: List<Int> = [],
  is_waiting: Bool = false,
}

fn Model.mail(edit self, to: Text) {
  mail = Held { number: (@latest?.number else 0) + 1, to, day: @day }
  @held.push(mail)
  @latest = mail
}

// Tries each mail that's held, and returns the addresses that Ann is then told of.
fn Model.try_all(edit self) -> List<Text> {
  var told = List<Text>()
  for mail in replace(edit @held, []) {
    code = @answers.get(mail.to) else 250
    if code == 550 or (code == 450 and @day - mail.day >= 3) {
      @given_up.push(mail.number)
      if @is_waiting and @latest == mail { told.push(mail.to) }
    } else if code == 450 {
      @held.push(mail)
    }
  }

  told
}

fn Model.labels(self) -> List<Text> {
  if not @is_waiting { return [] }
  if @latest is some(mail) and @given_up.has(mail.number) { [not_emailed] } else { ["Waiting"] }
}

type Seed = Int where 0 <= it < 24

test "a request says that it couldn't be emailed exactly when its latest mail was given up" (
  seed: Seed,
) with test_tabs {
  set_time_limit(5m)
  play(() => {
    scene = ann_has_applied()
    var rng = random.new(seed), model = Model {}
    for _ in 0..30 {
      (name, since) = (if rng.below(2) == 0 { "kim" } else { "kim+work" }, checkpoint())
      (address, waiting) = (address_of(name), copy scene.file().referees)
      match rng.below(8) {
        0 | 1 => {
          code = [250, 450, 450, 550][rng.below(4)]
          relay_answers(name, code)
          model.answers[address] = code
        }
        2 | 3 => {
          move_clock(24h)
          model.day += 1
        }
        4 => {
          kill()
          start([])
        }
        5 if model.is_waiting => {
          if scene.applicant.post_call(Server.referees.remind(waiting[0].id)).status() == 200 {
            model.mail(waiting[0].email)
          }
        }
        _ if model.is_waiting => {
          scene.applicant.send(Server.referees.withdraw(waiting[0].id))
          model.is_waiting = false
        }
        else => {
          asking = Server.referees.ask(scene.file_id, nomination_of(name))
          model.is_waiting = scene.applicant.post_call(asking).status() == 200
          is_repeat = model.latest is some(last) and last.to == address and last.day == model.day
          if model.is_waiting and not is_repeat { model.mail(address) }
        }
      }

      wait(15m)  // so that each mail is tried again
      (told, mails) = (model.try_all(), since.outgoing_calls("MAIL ann@example.com"))
      expect scene.file().referees.map(it => it.has_failed_mail)
        == model.labels().map(it => it == not_emailed)
      expect mails.size == told.size and told.all(to => mails[0].contains(to))
    }

    expect labels(scene) == model.labels()
  })
}
