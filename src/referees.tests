import json
import random
import tasks
import test_tabs { css }
import server/scenarios { checkpoint, kill, move_clock, start, stored_rows, wait }
import ./main { play }
import ./scenes {
  address_of, also_applies, ann_has_applied, asks, joined, last_mail_to, new_file, nomination_of,
  recipients, saved_as,
}
import ./state { in_time, request_to, sample_state }

with scenarios

test "nobody is their own referee, however they spell their address" {
  play(() => {
    scene = ann_has_applied()
    for spelling in ["ann", "ANN", "ann+teacher"] {
      expect asks(scene, spelling) fails e and e.message == "You can't be your own referee."
    }
  })
}

test "nor by either form of their domain" {
  forms = ["bo@müller.example", "bo@xn--mller-kva.example"]
  saved = each(forms)
  play(() => {
    scene = also_applies(ann_has_applied(), saved_as(saved))
    for typed in forms {
      expect asks(scene, typed) fails e and e.message == "You can't be your own referee."
    }
  })
}

test "nobody is named twice, however their address is spelled" {
  play(() => {
    scene = ann_has_applied()
    _ = asks(scene, "tom")
    for spelling in ["tom", "Tom", "tom+work"] {
      expect asks(scene, spelling, "Employer") fails e
        and e.message == "You've already asked tom at tom@example.com."
    }
  })
}

test "of three requests to one person at once, one is saved" {
  play(() => {
    scene = ann_has_applied()
    asking = Server.referees.ask(scene.file_id, nomination_of("tom"))
    _ = tasks.map_index(3, _ => scene.applicant.post_call(asking))
    expect scene.file().referees.size == 1
  })
}

test "only the applicant names and withdraws their referees" {
  play(() => {
    scene = ann_has_applied()
    (tom, id) = (joined("tom"), asks(scene, "tom"))
    for other in [tom, joined("bo"), copy scene.office] {
      expect other.send(Server.referees.ask(scene.file_id, nomination_of("eve"))) fails e
        and e.kind is :not_found
      expect other.send(Server.referees.withdraw(id)) fails e and e.kind is :not_found
    }
  })
}

test "a request is for a kind that's required, and comes before the deadline" with test_tabs {
  play(() => {
    scene = ann_has_applied()
    expect asks(scene, "tom", "Astronaut") fails e
      and e.message == "Choose one of the kinds that are required."
    id = asks(scene, "tom")
    scene.pass_deadline()
    expect asks(scene, "eve") fails e and e.message.contains("deadline")
    expect scene.applicant.send(Server.referees.withdraw(id)) fails e
      and e.message.contains("deadline")

    tab = scene.applicant.open_tab("/files/{scene.file_id}")
    expect tab.is_visible("Closed, and missing: Teacher, Employer, and Community member")
    expect not tab.is_visible("Send request") and not tab.is_visible("Withdraw request to tom")
  })
}

test "a request is only withdrawn once" {
  play(() => {
    scene = ann_has_applied()
    id = asks(scene, "Joe")
    scene.applicant.send(Server.referees.withdraw(id))
    expect scene.applicant.send(Server.referees.withdraw(id)) fails e
      and e.message == "You've already withdrawn your request to Joe."
  })
}

test "a note has up to 1,000 characters" {
  play(() => {
    scene = ann_has_applied()
    for count in [1_001, 1_000] {
      body = json.fill(
        `{"file_id": ?, "nomination": {"name": "Tom", "email": ?, "asked_as": "Teacher", "message": ?}}`,
        scene.file_id,
        address_of("tom"),
        "é".repeat(count),
      )

      (reply, is_valid) = (scene.applicant.post("/_calls/referees/ask", body), count == 1_000)
      expect reply.status() == if is_valid { 200 } else { 400 }
      expect reply.contains("Keep your note to 1,000 characters.") != is_valid
      expect scene.file().referees.is_empty() != is_valid
    }
  })
}

test "a file names up to 30 people, counting those who were withdrawn" {
  play(() => {
    scene = ann_has_applied()
    for number in 1..=30 {
      scene.applicant.send(Server.referees.withdraw(asks(scene, "r{number}")))
    }

    expect asks(scene, "r31") fails e and e.message.contains("up to 30 people")
    _ = asks(scene, "r7")
    expect scene.file().referees.map(referee => referee.name) == ["r7"]
  })
}

// ## Through the page

test "an applicant asks and withdraws, and is told whom they have yet to ask" with test_tabs {
  play(() => {
    scene = ann_has_applied()
    tab = scene.applicant.open_tab("/files/{scene.file_id}")
    tab.type("Their name", "Tom Reyes")
    tab.type("Their email", "ann@example.com")
    tab.click("Send request")
    expect tab.is_visible("You can't be your own referee.")
      and tab.value("Their name") == "Tom Reyes"

    tab.type("Their email", "tom@example.com")
    tab.click("Send request")
    expect tab.texts(css(".referee .badge")) == ["Waiting"] and tab.is_visible("0 of 3")
    expect tab.is_visible("You still need to ask someone for: Employer and Community member.")
    expect tab.value("Ask them as") == "Employer"

    tab.click("Withdraw request to Tom Reyes")
    tab.click("Withdraw")
    expect tab.count(css(".referee")) == 0
  })
}

test "a request is saved once, whatever the network does" with test_tabs {
  play(() => {
    scene = ann_has_applied()
    tab = scene.applicant.open_tab("/files/{scene.file_id}")
    tab.type("Their name", "Tom")
    tab.type("Their email", "tom@example.com")
    tab.set_network(each(:lost_request(1), :lost_reply(1)))
    tab.click("Send request")
    wait(45s)
    expect scene.file().referees.size == 1 and tab.value("Their name") == ""
  })
}

// ## The mail to referees

test "a corrected address is mailed at once, but only once a day" with test_tabs {
  play(() => {
    (scene, kim) = (ann_has_applied(), joined("kim"))
    since = checkpoint()
    id = asks(scene, "kim+wrok")
    wait(5m)
    scene.applicant.send(Server.referees.withdraw(id))
    _ = asks(scene, "kim")
    expect recipients(since) == ["kim+wrok@example.com", "kim@example.com"]
    mail = last_mail_to("kim", since)
    expect mail.contains("sign in as kim@example.com.")
    expect mail.contains("https://app.example/requests/{id}")
    tab = kim.open_tab("/requests/{id}")
    expect tab.is_visible("Send statement")
    tab.close()  // An open page would make the day's wait slow to simulate.

    wait(5m)
    later = checkpoint()
    scene.applicant.send(Server.referees.withdraw(id))
    expect asks(scene, "kim+work") fails e
      and e.message
        == "You can correct an address once a day. Try again in 23 hours and 55 minutes."
    expect scene.file().referees.is_empty()
    _ = asks(scene, "kim")
    expect recipients(later).is_empty()

    wait(23h + 56m)
    scene.applicant.send(Server.referees.withdraw(id))
    _ = asks(scene, "kim+work")
    expect recipients(later) == ["kim+work@example.com"]
  })
}

const over_the_limit =
  "We send up to 60 emails to your referees in 24 hours, and you've reached that."

test "a mailbox causes 60 mails in any 24 hours, over all of its accounts and files" {
  set_time_limit(2m)
  play(() => {
    (scene, eve, eve_again) = (ann_has_applied(), joined("eve"), joined("eve+2"))
    (first, second) = (new_file(scene.office, eve), new_file(scene.office, eve_again))
    thirds = [new_file(scene.office, eve), new_file(scene.office, eve_again)]
    (bos, since) = (also_applies(scene, joined("bo")), checkpoint())
    morning = List.filled_by(30, i => asks(first, "morning{i}"))
    wait(6h)
    afternoon = List.filled_by(30, i => asks(second, "afternoon{i}"))
    expect recipients(since).size == 60

    eve_again.send(Server.referees.withdraw(afternoon[0]))
    saved = stored_rows("requests")
    for is_restarted in [false, true] {
      if is_restarted {
        kill()
        start([])
      }

      for third in thirds {
        expect asks(third, "extra") fails e
          and e.message == "{over_the_limit} Try again in 18 hours."
      }
    }

    expect asks(second, "afternoon0+work") fails e and e.message.starts_with(over_the_limit)
    expect stored_rows("requests") == saved
    _ = asks(second, "afternoon0")
    _ = asks(bos, "tom")
    expect recipients(since)[60..] == ["tom@example.com"]

    wait(17h + 59m)
    next_day = checkpoint()
    expect asks(thirds[0], "extra") fails e
      and e.message == "{over_the_limit} Try again in 1 minute."
    wait(2m)
    for i in 0..29 { _ = asks(thirds[0], "extra{i}") }
    eve.send(Server.referees.remind(morning[0]))
    expect eve.send(Server.referees.remind(morning[1])) fails e
      and e.message == "{over_the_limit} Try again in 5 hours and 59 minutes."
    expect recipients(next_day).size == 30
    wait(6h)
    eve.send(Server.referees.remind(morning[1]))
    expect recipients(next_day)[30..] == ["morning1@example.com"]
  })
}

test "three accounts with one mailbox that all ask at once get 60 mails between them" {
  play(() => {
    scene = ann_has_applied()
    files = ["eve@müller.example", "eve+1@müller.example", "eve@xn--mller-kva.example"].map(
      address => also_applies(scene, saved_as(address))
    )
    since = checkpoint()
    statuses = tasks.map_index(3, i => List.filled_by(30, number => {
      files[i].applicant.post_call(
        Server.referees.ask(files[i].file_id, nomination_of("r{number}"))
      ).status()
    }))

    expect [200, 400].map(wanted => statuses.sum(row => row.count(it => it == wanted))) == [60, 30]
    expect recipients(since).size == 60
  })
}

test "someone whom older data has over the limit is told when they'll be under it" {
  var db = sample_state()  // This has two of Ann's mails.
  for minute in 1..=88 {
    db.requests.insert("{minute}", Request {
      ..request_to("r{minute}"),
      mailed_at: in_time + 1m * minute,
    })
  }

  anns = db.applications.get("anns") else never
  expect check_allowance(db, anns, in_time + 23h) fails e
    and e.message == "{over_the_limit} Try again in 1 hour and 29 minutes."
  expect check_allowance(db, anns, in_time + 24h + 29m - 1ms) fails _
  check_allowance(db, anns, in_time + 24h + 29m)
}

test "the form says how long to wait, and keeps what was typed" with test_tabs {
  play(() => {
    scene = ann_has_applied()
    for number in 0..30 {
      for tag in ["wrok", "work"] {
        scene.applicant.send(Server.referees.withdraw(asks(scene, "r{number}+{tag}")))
      }
    }

    (file_id, reason) = each(
      (scene.file_id, "You can correct an address once a day."),
      (new_file(scene.office, scene.applicant).file_id, over_the_limit),
    )
    tab = scene.applicant.open_tab("/files/{file_id}")
    tab.type("Their name", "Kim")
    tab.type("Their email", "r0@example.com")
    tab.click("Send request")
    expect tab.is_visible("{reason} Try again in 24 hours.") and tab.value("Their name") == "Kim"
  })
}

// ## Against a plain model

// Asking or reminding one of a file's referees, at one of their addresses.
data Move { applicant: Text, file: Int, referee: Int, address: Text, is_reminder: Bool, hour: Int }

type Outcome = refused | accepted | mailed

// What NOTES.md says of a move, given all the earlier ones that sent a mail.
fn outcome_of(move: Move, sent: [Move]) -> Outcome {
  outcome = outcome_for_request(
    move,
    sent.filter(it => it.file == move.file and it.referee == move.referee),
  )
  spent = sent.count(it => it.applicant == move.applicant and move.hour - it.hour < 24)
  if outcome is :mailed and spent >= 60 { :refused } else { outcome }
}

fn outcome_for_request(move: Move, sent: [Move]) -> Outcome {
  last = sent.last() else return :mailed
  if move.address != last.address {
    for i in 1..sent.size {
      is_correction = sent[i].address != sent[i - 1].address
      if is_correction and move.hour - sent[i].hour < 24 { return :refused }
    }

    return :mailed
  }

  if move.hour - last.hour >= 24 { return :mailed }
  if move.is_reminder { :refused } else { :accepted }
}

type Seed = Int where 0 <= it < 32  // Each takes about two seconds.

// Eve has three of the four files, so she reaches her limit on most days, and Ann never does.
test "over several days, just the mails that NOTES.md calls for are sent" (seed: Seed) {
  set_time_limit(5m)
  play(() => {
    anns = ann_has_applied()
    eves = also_applies(anns, joined("eve"))
    files = [
      copy anns,
      copy eves,
      new_file(anns.office, eves.applicant),
      also_applies(anns, joined("eve+2")),
    ]
    var rng = random.new(seed), sent = List<Move>(), hour = 0
    for _ in 0..600 {
      if rng.below(50) == 0 {
        hours = 1 + rng.below(12)
        move_clock(1h * hours)
        hour += hours
      }

      (file, referee) = (rng.below(4), rng.below(15))
      scene = files[file]
      var move = Move {
        applicant: if file == 0 { "ann" } else { "eve" },
        file,
        referee,
        address: "r{referee}+{rng.below(2)}@example.com",
        is_reminder: false,
        hour,
      }

      var call = Server.referees.ask(scene.file_id, nomination_of(move.address))
      asked = scene.file().referees
      if asked.first_where(it => it.email.starts_with("r{referee}+")) is some(waiting) {
        if rng.below(3) == 0 {
          move = Move { ..move, address: waiting.email, is_reminder: true }
          call = Server.referees.remind(waiting.id)
        } else {
          scene.applicant.send(Server.referees.withdraw(waiting.id))
        }
      }

      (since, outcome) = (checkpoint(), outcome_of(move, sent))
      expect scene.applicant.post_call(call).status() == if outcome is :refused { 400 } else { 200 }
      expect recipients(since) == if outcome is :mailed { [move.address] } else { [] }
      if outcome is :mailed { sent.push(move) }
    }
  })
}
