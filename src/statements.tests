import json
import tasks
import test_tabs { css }
import server/scenarios { anonymous, becomes_true, kill, start }
import ./coverage { most_filled }
import ./main { play }
import ./office
import ./referees
import ./rulings
import ./scenes {
  Scene, also_applies, ann_has_applied, april, as_teacher, asks, joined, mails_caused,
  nomination_of, revise_to, sign_in_by_form, usual_case, usual_terms, writes,
}
import ./state { Ruling }

with scenarios

test "a file is complete with the third statement, in whatever order they come" {
  play(() => {
    scene = ann_has_applied()
    referees: List<(Text, Ticks)> = [
      ("tom", ["Teacher"]),
      ("eve", ["Teacher", "Employer"]),
      ("cal", ["Employer", "Community member"]),
    ]

    for i in each([0, 1, 2], [0, 2, 1], [1, 0, 2], [1, 2, 0], [2, 0, 1], [2, 1, 0]) {
      expect not scene.file().coverage.missing.is_empty()
      _ = writes(scene, referees[i].0, referees[i].1)
    }

    file = scene.file()
    expect file.coverage.places.map(place => file.referees[place.holder else never].name)
      == ["tom", "eve", "cal"]
  })
}

test "only the referee who was named can open, answer or decline a request" {
  play(() => {
    scene = ann_has_applied()
    ((_, toms), (eve, _), cals) =
      (writes(scene, "tom", ["Teacher"]), writes(scene, "eve", ["Employer"]), asks(scene, "cal"))
    for other in [copy scene.applicant, copy scene.office, eve, joined("cal+other")] {
      expect other.send(Server.statements.invitation(cals)) fails e and e.kind is :not_found
      expect other.send(Server.statements.send(cals, as_teacher)) fails e and e.kind is :not_found
      expect other.send(Server.statements.decline(cals)) fails e and e.kind is :not_found
      expect other.send(Server.statements.sent(toms)) fails e and e.kind is :not_found
      expect other.send(Server.statements.revise(toms, Edit.of(as_teacher, as_teacher))) fails e
        and e.kind is :not_found
    }

    expect anonymous().send(Server.statements.sent(toms)) fails e and e.kind is :signed_out
  })
}

test "a referee finds their request whatever case either address was typed in" {
  play(() => {
    (scene, tom) = (ann_has_applied(), joined("TOM"))
    tom.send(Server.statements.send(asks(scene, "Tom"), as_teacher))
  })
}

test "a statement that has arrived can't be withdrawn, declined or sent over" {
  play(() => {
    scene = ann_has_applied()
    (tom, id) = writes(scene, "tom", ["Teacher"])
    expect scene.applicant.send(Server.referees.withdraw(id)) fails e
      and e.message == "The statement from tom has already arrived."
    expect tom.send(Server.statements.decline(id)) fails e
      and e.message.contains("too late to decline")
    expect tom.send(Server.statements.send(id, as_teacher)) fails e
      and e.message.contains("already sent")
  })
}

test "a referee ticks only the kinds that are listed, once each" {
  play(() => {
    scene = ann_has_applied()
    wrong: Ticks = each(["Teacher", "Astronaut"], ["Teacher", "Teacher"])
    expect writes(scene, "eve", wrong) fails e and e.message.contains("Tick only")
    (tom, id) = writes(scene, "tom", ["Teacher"])
    expect revise_to(tom, id, Reference { ticks: wrong, text: "Hi" }) fails e
      and e.message.contains("Tick only")
  })
}

test "revised ticks change what's missing" {
  play(() => {
    scene = ann_has_applied()
    (tom, id) = writes(scene, "tom", ["Employer"])
    expect scene.file().coverage.missing == ["Teacher", "Community member"]
    revise_to(tom, id, as_teacher)
    expect scene.file().coverage.missing == ["Employer", "Community member"]
  })
}

test "someone who declines is no longer counted on, but can change their mind" {
  play(() => {
    scene = ann_has_applied()
    (tom, id) = (joined("tom"), asks(scene, "tom"))
    tom.send(Server.statements.decline(id))
    expect scene.file().unasked == ["Teacher", "Employer", "Community member"]
    tom.send(Server.statements.send(id, as_teacher))
    expect scene.file().unasked == ["Employer", "Community member"]
  })
}

test "declining mails the applicant once, and the request then can't be withdrawn" with test_tabs {
  play(() => {
    (scene, tom) = (ann_has_applied(), joined("tom"))
    id = asks(scene, "Tom")
    expect mails_caused(() => tom.send(Server.statements.decline(id)))
        .map(it => it.header("subject"))
      == ["Tom can't give you a reference"]
    expect mails_caused(() => tom.send(Server.statements.decline(id))).is_empty()
    expect tom.open_tab("/requests/{id}")
      .is_visible("You declined. If you change your mind, you can write until the deadline.")
    expect scene.applicant.send(Server.referees.withdraw(id)) fails e
      and e.message == "Tom has declined."
  })
}

test "a statement has up to 10,000 characters" {
  play(() => {
    (tom, id) = (joined("tom"), asks(ann_has_applied(), "tom"))
    for count in [10_001, 10_000] {
      text = "é".repeat(count)
      body = json.fill(`{"id": ?, "reference": {"ticks": ["Teacher"], "text": ?}}`, id, text)
      reply = tom.post("/_calls/statements/send", body)
      if count == 10_000 {
        expect reply.status() == 200 and tom.send(Server.statements.sent(id))?.text == text
      } else {
        expect reply.contains("Write a statement of up to 10,000 characters.")
        expect reply.status() == 400 and tom.send(Server.statements.sent(id)) is none
      }
    }
  })
}

test "a revision that changes nothing sends no mail, and leaves the file read" with test_tabs {
  play(() => {
    case = usual_case()
    case.dana_reads()
    same = case.eve.send(Server.statements.sent(case.eves)) else never
    expect mails_caused(() => revise_to(case.eve, case.eves, same)).is_empty()
    tab = case.dana.open_tab("/read/{case.scene.file_id}")
    expect tab.is_visible("Read by dana.") and not tab.screen().contains("revised")

    revise_to(case.eve, case.eves, Reference { ..same, text: "On second thoughts…" })
    expect becomes_true(5s, () => tab.screen().contains("revised"))
  })
}

test "after the deadline a referee can reread their statement, and nothing else" {
  play(() => {
    scene = ann_has_applied()
    ((tom, toms), eve, eves) =
      (writes(scene, "tom", ["Teacher"]), joined("eve"), asks(scene, "eve"))
    scene.pass_deadline()
    expect eve.send(Server.statements.send(eves, as_teacher)) fails e
      and e.message.contains("deadline")
    expect eve.send(Server.statements.decline(eves)) fails e and e.message.contains("deadline")
    expect revise_to(tom, toms, as_teacher) fails e and e.message.contains("deadline")
    expect tom.send(Server.statements.sent(toms))?.text == "In confidence, from tom."
  })
}

test "when a statement races a withdrawal, just one of them wins" {
  play(() => {
    scene = ann_has_applied()
    (tom, id) = (joined("tom"), asks(scene, "tom"))
    simulate(only: [], () => {
      replies = tasks.map_index(2, i => if i == 0 {
        tom.post_call(Server.statements.send(id, as_teacher))
      } else {
        scene.applicant.post_call(Server.referees.withdraw(id))
      })

      is_sent = replies[0].status() == 200
      expect is_sent != (replies[1].status() == 200)
      expect is_sent != scene.file().coverage.missing.has("Teacher")
    })
  })
}

test "a statement and its ticks are saved, even if the server crashes or its disk fails" {
  play(() => {
    scene = ann_has_applied()
    (tom, id) = (joined("tom"), asks(scene, "tom"))
    same_call = tom.with_header("idempotency-key", "toms-statement")
    _ = simulate(() => same_call.post_call(Server.statements.send(id, as_teacher)))
    same_call.send(Server.statements.send(id, as_teacher))
    kill()
    start([])
    expect tom.send(Server.statements.sent(id)) == as_teacher
    expect scene.file().coverage.missing == ["Employer", "Community member"]
  })
}

// ## Against a plain model

type Writer = tom | eve | cal | dot
type Capacities = Int where 1 <= it <= 7  // One bit for each of the usual kinds.
type Move = ask | withdraw | decline | send(Capacities) | revise(Capacities)
type Moves = List<(Writer, Move)> where it.size <= 12
type Standing = unasked | asked | declined | sent(Reference)

fn reference_for(capacities: Capacities, turn: Int) -> Reference {
  ticked = usual_terms.kinds.filter(kind => ((capacities >> (kind.id - 1)) & 1) == 1)
  Reference { ticks: ticked.map(kind => Text(kind.name)), text: "Written on turn {turn}." }
}

// Where NOTES.md says that a move leaves a referee, or none if it's refused.
fn standing_after(standing: Standing, move: Move, turn: Int) -> Standing? {
  match (standing, move) {
    (:unasked, :ask) => Standing.asked
    (:asked, :withdraw) => Standing.unasked
    (:asked | :declined, :decline) => Standing.declined
    (:asked | :declined, :send(ticked)) | (:sent(_), :revise(ticked)) =>
      Standing.sent(reference_for(ticked, turn))
    else => none
  }
}

type OfficeMove =
  | strike(Capacity)
  | undo_strike(Capacity)
  | set_aside
  | undo_set_aside
  | give_time
  | take_time

type Capacity = Int where 0 <= it <= 2  // The position of one of the usual kinds.
type Step = move(Move) | rule(OfficeMove) | pass_deadline
type Steps = List<(Writer, Step)> where it.size <= 20

// A ruling that's in force.
type InForce = struck(Writer, Text) | set_aside(Writer) | more_time

// Returns the ruling, what it's about, and whether it puts that in force or undoes it.
fn ruling_for(move: OfficeMove, writer: Writer, id: Text) -> (Ruling, InForce, Bool) {
  kinds = usual_terms.kinds.map(kind => Text(kind.name))
  match move {
    :strike(i) => (:on_statement(id, :strike(kinds[i])), :struck(writer, kinds[i]), true)
    :undo_strike(i) => (:on_statement(id, :undo_strike(kinds[i])), :struck(writer, kinds[i]), false)
    :set_aside => (:on_statement(id, :set_aside), :set_aside(writer), true)
    :undo_set_aside => (:on_statement(id, :undo_set_aside), :set_aside(writer), false)
    :give_time => (:give_time(april(10)), :more_time, true)
    :take_time => (:take_time(april(10)), :more_time, false)
  }
}

fn has_something_to_rule_on(standing: Standing, subject: InForce) -> Bool {
  match subject {
    :struck(_, kind) => standing is :sent(reference) and reference.ticks.has(kind)
    :set_aside(_) => standing is :sent(_)
    :more_time => true
  }
}

// The proofs would pass a server that refused everything. Here each allowed move has to succeed.
test "the server agrees with a plain model of one file" (
  first: (Capacities, Capacities, Capacities),
  moves: Moves,
) {
  set_time_limit(5m)
  play(() => compare_with_model(first, moves.map(((writer, move)) => (writer, Step.move(move)))))
}

test "it still agrees when the office rules, and the deadline passes" (
  first: (Capacities, Capacities, Capacities),
  steps: Steps,
) {
  set_time_limit(5m)
  play(() => compare_with_model(first, steps))
}

// Three statements come first, so that many of the files are complete at some point.
fn compare_with_model(first: (Capacities, Capacities, Capacities), steps: List<(Writer, Step)>) {
  scene = ann_has_applied()
  referees = Writer.all.map(writer => (joined(writer.name), asks(scene, writer.name)))
  var model = Writer.all.map(_ => Standing.asked), in_force = List<InForce>(), is_late = false
  opening: List<(Writer, Step)> = [
    (:dot, :move(:send(first.0))),
    (:tom, :move(:send(first.1))),
    (:cal, :move(:send(first.2))),
  ]

  for turn, (writer, step) in opening + steps {
    (referee, id) = referees[Int(writer)]
    match step {
      :move(move) => {
        reply = match move {
          :ask => scene.applicant.post_call(
            Server.referees.ask(scene.file_id, nomination_of(writer.name))
          )
          :withdraw => scene.applicant.post_call(Server.referees.withdraw(id))
          :decline => referee.post_call(Server.statements.decline(id))
          :send(ticked) =>
            referee.post_call(Server.statements.send(id, reference_for(ticked, turn)))
          :revise(ticked) => {
            saved = referee.send(Server.statements.sent(id)) else as_teacher
            referee.post_call(
              Server.statements.revise(id, Edit.of(saved, reference_for(ticked, turn)))
            )
          }
        }

        is_closed = is_late and not in_force.has(:more_time)
        next = if is_closed { none } else { standing_after(model[Int(writer)], move, turn) }
        expect reply.status() == if next is none { 400 } else { 200 }
        if next is some(standing) { model[Int(writer)] = standing }
      }
      :rule(move) => {
        (ruling, subject, is_made) = ruling_for(move, writer, id)
        reply = scene.office.post_call(Server.rulings.make(scene.file_id, ruling, "Turn {turn}"))
        is_allowed = if is_made {
          not in_force.has(subject) and has_something_to_rule_on(model[Int(writer)], subject)
        } else {
          in_force.has(subject)
        }

        expect reply.status() == if is_allowed { 200 } else { 400 }
        if is_allowed and is_made { in_force.push(subject) }
        if not is_made { in_force.retain(other => other != subject) }
      }
      :pass_deadline => {
        if not is_late { scene.pass_deadline() }
        is_late = true
      }
    }

    expect_to_match(scene, model, in_force)
  }
}

fn expect_to_match(scene: Scene, model: [Standing], in_force: [InForce]) {
  arrived = Writer.all.filter_map(writer => {
    :sent(reference) = model[Int(writer)] else return none
    some(
      reference.ticks.filter(
        kind => not in_force.has(:set_aside(writer)) and not in_force.has(:struck(writer, kind))
      )
    )
  })

  filled = most_filled(["Teacher", "Employer", "Community member"], arrived)
  file = scene.file()
  expect file.referees.size == model.count(standing => standing is not :unasked)
  expect file.coverage.missing.size == 3 - filled

  letters = scene.office.send(Server.office.dossier(scene.file_id)).letters
  expect letters.size == if filled == 3 { arrived.size } else { 0 }
  for writer in Writer.all {
    if filled == 3 and model[Int(writer)] is :sent(reference) {
      expect letters.any(
        it => it.name == writer.name and it.text == reference.text and it.ticks == reference.ticks
      )
    }
  }
}

// ## Through the page

test "a referee finds a request, writes, and revises" with test_tabs {
  play(() => {
    scene = ann_has_applied()
    _ = asks(scene, "tom")
    tab = joined("tom").open_tab("/")
    expect tab.texts(css("nav .badge")) == ["1"]
    tab.click("Write reference for ann, Harbor Scholarship")
    tab.type("Your statement", "Ann is superb.")
    expect tab.is_visible("14 of 10,000 characters")
    tab.click("Send statement")
    expect tab.is_visible("Tick at least one way that you know them.")

    tab.click("Teacher")
    tab.click("Employer")
    tab.click("Send statement")
    expect tab.texts(css(".letter .badge")) == ["Teacher", "Employer"]
    expect tab.is_visible("Ann is superb.") and tab.count(css("nav .badge")) == 0

    tab.click("Revise")
    tab.click("Teacher")
    tab.type("Your statement", "Ann is good.")
    tab.click("Save changes")
    expect tab.texts(css(".letter .badge")) == ["Employer"] and tab.is_visible("Ann is good.")
    tab.click("All requests")
    expect tab.texts(css(".request .badge")) == ["Sent"]
  })
}

test "a half-written statement lasts through a reload, but not a sign-out" with test_tabs {
  play(() => {
    address: Text = "/requests/{asks(ann_has_applied(), "tom")}"
    tab = joined("tom").open_tab(address)
    tab.click("Employer")
    tab.type("Your statement", "Ann has worked")
    tab.reload()
    expect tab.value("Your statement") == "Ann has worked" and tab.is_checked("Employer")

    tab.set_allowed(:dialogs, true)
    tab.click("Account menu")
    tab.click("Sign out")
    sign_in_by_form(tab, "tom", "a-password")
    tab.visit(address)
    expect tab.value("Your statement") == ""
  })
}

test "a referee declines, and the applicant's open page shows it" with test_tabs {
  play(() => {
    scene = ann_has_applied()
    tab = joined("tom").open_tab("/requests/{asks(scene, "tom")}")
    anns = scene.applicant.open_tab("/files/{scene.file_id}")
    tab.click("I can't give this reference")
    tab.click("Decline")
    expect becomes_true(5s, () => anns.texts(css(".referee .badge")) == ["Declined"])
  })
}

test "if a request is withdrawn while its referee writes, they're told and keep their words"
    with test_tabs {
  play(() => {
    scene = ann_has_applied()
    (tom, id) = (joined("tom"), asks(scene, "tom"))
    tab = tom.open_tab("/requests/{id}")
    tab.type("Your statement", "Ann has worked")
    scene.applicant.send(Server.referees.withdraw(id))
    expect becomes_true(5s, () => tab.is_visible("ann has withdrawn this request."))
    expect tab.screen().contains("Ann has worked")
    expect tom.send(Server.statements.send(id, as_teacher)) fails e
      and e.message == "The applicant has withdrawn this request."
  })
}

test "a request whose deadline has passed is no longer waiting" with test_tabs {
  play(() => {
    scene = ann_has_applied()
    _ = asks(scene, "tom")
    scene.pass_deadline()
    tab = joined("tom").open_tab("/requests")
    expect tab.texts(css(".badge")) == ["Not sent"]
    tab.click("Open reference for ann, Harbor Scholarship")
    expect tab.is_visible("The deadline has passed, so a statement can no longer be sent.")
  })
}

test "a referee who is signed in with another address is told how to get in" with test_tabs {
  play(() => {
    (_, id) = (joined("tom"), asks(ann_has_applied(), "tom"))
    tab = joined("tom-at-home").open_tab("/requests/{id}")
    expect tab.is_visible("To open a request, sign in with the email address that it was sent to.")
    tab.click("Sign in as someone else")
    sign_in_by_form(tab, "tom", "a-password")
    expect tab.is_visible("Write reference for ann, Harbor Scholarship")
  })
}

test "a referee's list has only their own requests, with the unanswered first" with test_tabs {
  play(() => {
    scene = ann_has_applied()
    (tom, _) = writes(scene, "tom", ["Teacher"])
    _ = asks(also_applies(scene, joined("bo")), "tom")
    _ = asks(also_applies(scene, joined("cy")), "eve")
    tab = tom.open_tab("/requests")
    expect tab.texts(css(".request strong")) == ["bo", "ann"]
    expect tab.texts(css(".request .badge")) == ["Waiting for you", "Sent"]
  })
}
