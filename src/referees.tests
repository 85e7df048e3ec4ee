import random
import tasks
import test_tabs { css }
import server/scenarios { Checkpoint, checkpoint, last_as_reply, move_clock, wait }
import ./account { address_of, joined }
import ./applications { Scene, ann_has_applied }
import ./main { play }
import ./office { also_applies }

with scenarios

pub fn nomination_of(name: Str, asked_as: Str = "Teacher") -> Nomination {
  Nomination { name, email: Email.read(address_of(name)) else never, asked_as }
}

// Has Ann ask this person, and returns the request's id.
pub fn ann_asks(scene: Scene, name: Str, asked_as: Str = "Teacher") -> Text {
  scene.ann.send(Server.referees.ask(scene.file_id, nomination_of(name, asked_as)))
  copy (scene.file().referees.first_where(referee => referee.name == name) else never).id
}

test "nobody is their own referee, however they spell their address" {
  play(() => {
    scene = ann_has_applied()
    for spelling in ["ann", "ANN", "ann+teacher"] {
      expect ann_asks(scene, spelling) fails e and e.message == "You can't be your own referee."
    }
  })
}

test "nor by the ASCII form of their domain" {
  play(() => {
    scene = also_applies(ann_has_applied(), "bo@müller.example")
    expect ann_asks(scene, "bo@xn--mller-kva.example") fails e
      and e.message == "You can't be your own referee."
  })
}

test "nobody is named twice, however their address is spelled" {
  play(() => {
    scene = ann_has_applied()
    _ = ann_asks(scene, "tom")
    for spelling in ["tom", "Tom", "tom+work"] {
      expect ann_asks(scene, spelling, "Employer") fails e
        and e.message == "You've already asked tom at tom@example.com."
    }
  })
}

test "of three requests to one person at once, one is saved" {
  play(() => {
    scene = ann_has_applied()
    asking = Server.referees.ask(scene.file_id, nomination_of("tom"))
    _ = tasks.map_index(3, _ => scene.ann.post_call(asking))
    expect scene.file().referees.size == 1
  })
}

test "only the applicant names and withdraws their referees" {
  play(() => {
    scene = ann_has_applied()
    (tom, id) = (joined("tom"), ann_asks(scene, "tom"))
    for other in [tom, joined("bo"), copy scene.office] {
      expect other.send(Server.referees.ask(scene.file_id, nomination_of("eve"))) fails e
        and e.kind is :not_found
      expect other.send(Server.referees.withdraw(id)) fails e and e.kind is :not_found
    }
  })
}

test "a request is for a kind that's required, and comes before the deadline" with test_tabs {
  play(() => {
    scene = ann_has_applied()
    expect ann_asks(scene, "tom", "Astronaut") fails e
      and e.message == "Choose one of the kinds that are required."
    id = ann_asks(scene, "tom")
    scene.pass_deadline()
    expect ann_asks(scene, "eve") fails e and e.message.contains("deadline")
    expect scene.ann.send(Server.referees.withdraw(id)) fails e and e.message.contains("deadline")

    tab = scene.ann.open_tab("/files/{scene.file_id}")
    expect tab.is_visible("Missing at the deadline: Teacher, Employer, and Community member")
    expect not tab.is_visible("Send request") and not tab.is_visible("Withdraw request to tom")
  })
}

test "a file names up to 30 people, counting those who were withdrawn" {
  play(() => {
    scene = ann_has_applied()
    for number in 1..=30 {
      scene.ann.send(Server.referees.withdraw(ann_asks(scene, "r{number}")))
    }

    expect ann_asks(scene, "r31") fails e and e.message.contains("up to 30 people")
    _ = ann_asks(scene, "r7")
    expect scene.file().referees.map(referee => referee.name) == ["r7"]
  })
}

// ## Through the page

test "an applicant asks and withdraws, and is told whom they have yet to ask" with test_tabs {
  play(() => {
    scene = ann_has_applied()
    tab = scene.ann.open_tab("/files/{scene.file_id}")
    tab.type("Their name", "Tom Reyes")
    tab.type("Their email", "ann@example.com")
    tab.click("Send request")
    expect tab.is_visible("You can't be your own referee.")
      and tab.value("Their name") == "Tom Reyes"

    tab.type("Their email", "tom@example.com")
    tab.click("Send request")
    expect tab.texts(css(".referee .badge")) == ["Waiting"] and tab.is_visible("0 of 3")
    expect tab.is_visible("You still need to ask someone for: Employer and Community member.")
    expect tab.value("Ask them as") == "Employer"

    tab.click("Withdraw request to Tom Reyes")
    tab.click("Withdraw")
    expect tab.count(css(".referee")) == 0
  })
}

test "a request is saved once, whatever the network does" with test_tabs {
  play(() => {
    scene = ann_has_applied()
    tab = scene.ann.open_tab("/files/{scene.file_id}")
    tab.type("Their name", "Tom")
    tab.type("Their email", "tom@example.com")
    tab.set_network(each(:lost_request(1), :lost_reply(1)))
    tab.click("Send request")
    wait(45s)
    expect scene.file().referees.size == 1 and tab.value("Their name") == ""
  })
}

// ## The mail to referees

// Whom the relay has been given mail for, in order.
fn mailed(since: Checkpoint) -> List<Text> {
  wait(1s)
  since.outgoing_calls("MAIL").map(call => Text(call.text.words().list()[1]))
}

test "a corrected address is mailed at once, but only once a day" with test_tabs {
  play(() => {
    (scene, kim) = (ann_has_applied(), joined("kim"))
    since = checkpoint()
    id = ann_asks(scene, "kim+wrok")
    wait(5m)
    scene.ann.send(Server.referees.withdraw(id))
    _ = ann_asks(scene, "kim")
    expect mailed(since) == ["kim+wrok@example.com", "kim@example.com"]
    mail = last_as_reply(since.outgoing_calls("MAIL kim@example.com"))
    expect mail.contains("sign in as kim@example.com.")
    expect mail.contains("https://app.example/requests/{id}")
    tab = kim.open_tab("/requests/{id}")
    expect tab.is_visible("Send statement")
    tab.close()  // An open page would make the day's wait slow to simulate.

    wait(5m)
    later = checkpoint()
    scene.ann.send(Server.referees.withdraw(id))
    expect ann_asks(scene, "kim+work") fails e
      and e.message
        == "You can correct an address once a day. Try again in 23 hours and 55 minutes."
    expect scene.file().referees.is_empty()
    _ = ann_asks(scene, "kim")
    expect mailed(later).is_empty()

    wait(23h + 56m)
    scene.ann.send(Server.referees.withdraw(id))
    _ = ann_asks(scene, "kim+work")
    expect mailed(later) == ["kim+work@example.com"]
  })
}

// ## Against a plain model

// Asking or reminding a referee, at one of their addresses.
data Move { referee: Int, address: Text, is_reminder: Bool, hour: Int }

type Outcome = refused | accepted | mailed

// What NOTES.md says of a move, given all the earlier ones that sent a mail.
fn outcome_of(move: Move, sent: [Move]) -> Outcome {
  theirs = sent.filter(it => it.referee == move.referee)
  last = theirs.last() else return :mailed
  if move.address != last.address {
    for i in 1..theirs.size {
      is_correction = theirs[i].address != theirs[i - 1].address
      if is_correction and move.hour - theirs[i].hour < 24 { return :refused }
    }

    return :mailed
  }

  if move.hour - last.hour >= 24 {
    :mailed
  } else if move.is_reminder {
    :refused
  } else {
    :accepted
  }
}

test "over several days, just the mails that NOTES.md calls for are sent" (seed: u16) {
  set_time_limit(5m)
  play(() => {
    scene = ann_has_applied()
    var rng = random.new(seed), sent = List<Move>(), hour = 0
    for _ in 0..400 {
      if rng.below(10) == 0 {
        hours = 1 + rng.below(12)
        move_clock(1h * hours)
        hour += hours
      }

      referee = rng.below(3)
      var move = Move {
        referee,
        address: "r{referee}+{rng.below(2)}@example.com",
        is_reminder: false,
        hour,
      }

      var call = Server.referees.ask(scene.file_id, nomination_of(move.address))
      if scene.file().referees.first_where(it => it.email.starts_with("r{referee}+"))
          is some(waiting) {
        if rng.below(3) == 0 {
          move = Move { ..move, address: waiting.email, is_reminder: true }
          call = Server.referees.remind(waiting.id)
        } else {
          scene.ann.send(Server.referees.withdraw(waiting.id))
        }
      }

      (since, outcome) = (checkpoint(), outcome_of(move, sent))
      expect scene.ann.post_call(call).status() == if outcome is :refused { 400 } else { 200 }
      expect mailed(since) == if outcome is :mailed { [move.address] } else { [] }
      if outcome is :mailed { sent.push(move) }
    }
  })
}
