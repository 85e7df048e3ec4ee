import calls { Seen }
import json
import tasks
import test_tabs { BrowserTab, css }
import server/scenarios {
  TestClient, checkpoint, kill, last_as_reply, move_clock, set_peer, start, wait,
}
import ../share/terms { Terms }
import ./applications
import ./main { play, restart_with_role }
import ./office { Dossier }
import ./people
import ./referees
import ./scenes {
  Case, Scene, also_applies, april, as_teacher, asks, id_of, invited, joined, mails_caused,
  new_file, revise_to, signed_in, usual_case, usual_reason, usual_terms, writes,
}
import ./statements { Reference }

with scenarios

fn Case.history(self) -> List<PastRuling> { @dana.send(Server.rulings.history(@scene.file_id)) }

// ## Statements

test "a strike seals a file, and undoing it leaves the file complete and unread" {
  play(() => {
    case = usual_case()
    case.dana_reads()
    case.dana_rules(case.eves, :strike("Employer"))
    (file, sealed) = (case.scene.file(), case.dossier())
    expect file.coverage.missing == ["Employer"] and file.coverage.also_helpful.is_empty()
    expect file.unasked == ["Employer"] and file.referees[1].status is :answered(_)
    expect sealed.stage is :incomplete and sealed.letters.is_empty()
    expect case.history().map(it => (it.ruler, it.reason)) == [("dana", usual_reason)]
    expect case.dana.send(Server.office.tallies())[0].complete == 0

    case.dana_rules(case.eves, :undo_strike("Employer"))
    expect case.dossier().stage is :ready and case.dossier().readers.is_empty()
    expect case.history().map(it => it.ruling) == [
      :on_statement(case.eves, :undo_strike("Employer")),
      :on_statement(case.eves, :strike("Employer")),
    ]
  })
}

test "a ruling doesn't show in the referee's requests, or reach their other files" {
  play(() => {
    case = usual_case()
    dock = new_file(case.dana, case.scene.applicant, Terms { ..usual_terms, title: "Dock" })
    as_employer = Reference { ..as_teacher, ticks: ["Employer"] }
    case.eve.send(Server.statements.send(asks(dock, "eve"), as_employer))

    requests = case.eve.send(Server.statements.invitations())
    sent = case.eve.send(Server.statements.sent(case.eves))
    case.dana_rules(case.eves, each(:strike("Employer"), :set_aside))
    expect case.eve.send(Server.statements.invitations()) == requests
    expect case.eve.send(Server.statements.sent(case.eves)) == sent
    expect dock.file().coverage.missing == ["Teacher", "Community member"]
  })
}

test "after a strike, a new referee lets another move into the empty place" {
  play(() => {
    case = usual_case()
    case.dana_rules(case.toms, :strike("Teacher"))
    found = case.scene.file().coverage
    expect found.missing == ["Employer"] and found.also_helpful == ["Teacher"]

    _ = writes(case.scene, "joe", ["Employer"])
    letters = case.dossier().letters
    expect letters.map(it => it.name) == ["eve", "joe", "cal", "tom"]
    expect letters[0].counts_as == "Teacher" and letters[3].counts_as is none
    expect letters[3].ticks == ["Teacher"] and letters[3].exclusion.struck == ["Teacher"]
  })
}

test "no revision gets round a ruling, and undoing one leaves the other" {
  play(() => {
    case = usual_case()
    everything = Reference { ..as_teacher, ticks: ["Teacher", "Employer", "Community member"] }
    for step in 0..7 {
      match step {
        0 => case.dana_rules(case.cals, :set_aside)
        1 | 5 => revise_to(case.cal, case.cals, everything)
        2 => case.dana_rules(case.cals, :strike("Community member"))
        3 => case.dana_rules(case.cals, :undo_set_aside)
        4 => revise_to(case.cal, case.cals, as_teacher)
        else => {
          kill()
          start([])
        }
      }

      expect case.scene.file().coverage.missing == ["Community member"]
    }

    case.dana_rules(case.cals, :undo_strike("Community member"))
    expect case.dossier().stage is :ready
  })
}

test "a statement that's set aside stays in its file, and is read last" {
  play(() => {
    case = usual_case()
    for name in ["joe", "jan"] { _ = writes(case.scene, name, ["Employer"]) }
    case.dana_rules(case.eves, :set_aside)
    letters = case.dossier().letters
    expect letters.map(it => it.name) == ["tom", "joe", "cal", "jan", "eve"]
    expect letters[1].counts_as == "Employer" and letters[4].exclusion.is_set_aside
    expect letters[4].text == "In confidence, from eve."

    expect case.scene.applicant.send(Server.referees.withdraw(case.eves)) fails e
      and e.message == "The statement from eve has already arrived."
    expect asks(case.scene, "eve+2") fails e
      and e.message == "You've already asked eve at eve@example.com."
  })
}

test "each ruling on a statement makes the file unread, and outdates every earlier view" {
  play(() => {
    case = usual_case()
    (admin, file_id) = (case.scene.office, case.scene.file_id)
    _ = writes(case.scene, "joe", ["Employer"])
    var views = [case.dossier().version].list()
    for verdict in [
      Verdict.set_aside,
      :undo_set_aside,
      :strike("Teacher"),
      :undo_strike("Teacher"),
    ] {
      case.dana_reads()
      admin.send(Server.office.mark_read(file_id, Seen.of(case.dossier().version)))
      case.dana_rules(case.eves, verdict)
      expect case.dossier().stage is :ready and case.dossier().readers.is_empty()
      for earlier in views {
        expect admin.send(Server.office.mark_read(file_id, Seen.of(earlier))) fails e
          and e.message.contains("Read it first")
      }

      views.push(case.dossier().version)
    }
  })
}

// ## More time

// `time_of_day` is in UTC.
fn set_clock(day: time.Date, time_of_day: Duration) {
  move_clock(Duration.from_ms((day.start_of_day() + time_of_day).ms() - checkpoint().at))
}

// No session lasts from March 1 into April, so everyone signs in again.
fn Case.on_april(self, day: Int) -> Case {
  set_clock(april(day), 9h)
  Case {
    ..self,
    scene: Scene { ..@scene, office: signed_in("admin"), applicant: signed_in("ann") },
    dana: signed_in("dana"),
    tom: signed_in("tom"),
    eve: signed_in("eve"),
    cal: signed_in("cal"),
  }
}

const too_late = "The deadline for this scholarship has passed."

test "more time opens one file until noon UTC on the day after its date" {
  play(() => {
    case = usual_case().on_april(3)
    case.dana_rules(case.eves, :strike("Employer"))
    expect asks(case.scene, "joe") fails e and e.message == too_late
    case.rules(case.dana, :give_time(april(10)))
    (joe, joes) = (joined("joe"), asks(case.scene, "joe"))
    expect joe.send(Server.statements.invitation(joes)).scholarship.terms.deadline == april(10)
    (jan, jans) = (joined("jan"), asks(case.scene, "jan"))

    set_clock(april(11), 11h + 59m)
    case.scene.applicant.send(Server.referees.remind(jans))
    case.scene.applicant.send(Server.referees.withdraw(jans))
    jan.send(Server.statements.decline(asks(case.scene, "jan")))
    joe.send(Server.statements.send(joes, Reference { ..as_teacher, ticks: ["Employer"] }))
    expect case.dossier().stage is :ready

    set_clock(april(11), 12h)
    expect revise_to(joe, joes, as_teacher) fails e and e.message == too_late
    expect asks(case.scene, "jim") fails e and e.message == too_late
  })
}

test "more time opens no other file, and lets nobody apply" {
  play(() => {
    in_march = usual_case()
    bos = also_applies(in_march.scene, joined("bo"))
    toms_for_bo = asks(bos, "tom")
    in_march.tom.send(Server.statements.send(toms_for_bo, as_teacher))

    case = in_march.on_april(3)
    case.rules(case.dana, :give_time(april(10)))
    reworded = Reference { ..as_teacher, text: "On second thoughts…" }
    revise_to(case.tom, case.toms, reworded)
    expect revise_to(case.tom, toms_for_bo, reworded) fails e and e.message == too_late
    expect asks(Scene { ..bos, applicant: signed_in("bo") }, "joe") fails e
      and e.message == too_late
    expect joined("cy").send(Server.applications.start(bos.scholarship_id)) fails e
      and e.message == too_late
  })
}

test "a file is due on the later date, and closes at once when its own is taken away" {
  play(() => {
    in_march = usual_case()
    in_march.dana_reads()
    too_early = "Choose a date after the scholarship's deadline."
    in_march.expect_refusal(in_march.dana, :give_time(usual_terms.deadline), too_early)

    case = in_march.on_april(3)
    version = case.dossier().version
    case.expect_refusal(case.dana, :give_time(april(1)), "That date has already passed.")
    case.rules(case.dana, :give_time(april(10)))
    expect case.dossier().stage is :done and case.dossier().version == version
    for (deadline, due) in [(20, 20), (5, 10)] {
      case.scene.set_terms(Terms { ..usual_terms, deadline: april(deadline) })
      expect case.scene.file().scholarship.terms.deadline == april(due)
    }

    set_clock(april(8), 9h)
    revise_to(case.tom, case.toms, as_teacher)
    case.rules(case.dana, :take_time(april(10)))
    expect asks(case.scene, "joe") fails e and e.message == too_late
    expect case.dossier().letters[0].text == as_teacher.text
  })
}

test "a file's date can be changed either way, and only the one in force can be taken away" {
  play(() => {
    case = usual_case()
    case.expect_refusal(case.dana, :take_time(april(10)), "This file doesn't have that date.")
    for date in [april(10), time.Date { year: 9999, month: 12, day: 31 }, april(1)] {
      case.rules(case.dana, :give_time(date))
      expect case.scene.file().scholarship.terms.deadline == date
      case.expect_refusal(case.dana, :give_time(date), "This file already has that date.")
    }

    later = case.on_april(3)
    later.expect_refusal(later.dana, :take_time(april(10)), "This file doesn't have that date.")
    later.rules(later.dana, :take_time(april(1)))
    expect later.scene.file().scholarship.terms == usual_terms
  })
}

// ## The mail

// This compares the whole mail, so there's no room in it for the reason or for Dana's name.
fn Case.expect_mail(self, ruling: Ruling, change: Str, standing: Str, closing: Str) {
  link: Text = "https://app.example/files/{@scene.file_id}"
  expect mails_caused(() => @rules(@dana, ruling)).map(it => it.body.lines().join("\n"))
    == ["{change}\n\nYour file for Harbor Scholarship is {standing}.\n\n{closing}\n\n{link}"]
}

test "the applicant gets one mail for each ruling on a statement, however many there are" {
  play(() => {
    case = usual_case()
    short = "still missing: Employer"
    mails: List<(Verdict, Text, Text)> = [
      (:strike("Employer"), "The office has struck the Employer tick from eve.", short),
      (:undo_strike("Employer"), "The Employer tick from eve is no longer struck.", "complete"),
      (:set_aside, "The office has set aside the statement from eve.", short),
      (:undo_set_aside, "The statement from eve is no longer set aside.", "complete"),
    ]

    // Eve uses up the mails about her ticks.
    for _ in 0..6 {
      revise_to(case.eve, case.eves, as_teacher)
      revise_to(case.eve, case.eves, Reference { ..as_teacher, ticks: ["Teacher", "Employer"] })
    }

    for has_spare in [false, false, true] {
      if has_spare { _ = writes(case.scene, "joe", ["Employer"]) }
      for (verdict, change, standing) in mails {
        case.expect_mail(
          :on_statement(case.eves, verdict),
          change,
          if has_spare { "complete" } else { standing },
          "It closes once 2027-03-31 has ended in every time zone.",
        )
      }
    }
  })
}

test "the mail to the applicant and to a new referee gives the file's own date" {
  play(() => {
    case = usual_case().on_april(3)
    case.dana_rules(case.toms, :strike("Teacher"))
    standing = "still missing: Employer. Another Teacher would help too"
    case.expect_mail(
      :give_time(april(10)),
      "The office has given you until 2027-04-10.",
      standing,
      "It closes once 2027-04-10 has ended in every time zone.",
    )

    [to_joe] = mails_caused("joe", () => { _ = asks(case.scene, "joe") }) else never
    expect to_joe.body.contains("Your statement is due by 2027-04-10,")
    case.expect_mail(
      :take_time(april(10)),
      "The office has taken away the extra time that it gave you.",
      standing,
      "It has closed, since it was due by 2027-03-31.",
    )
  })
}

test "a mail that was held up doesn't call a file open when it has closed" {
  play(() => {
    case = usual_case().on_april(3)
    wait(20s)
    set_peer("smtp", :down)
    case.rules(case.dana, :give_time(april(10)))
    wait(10m)

    since = checkpoint()
    set_peer("smtp", :ok)
    case.rules(case.dana, :take_time(april(10)))
    wait(20m)
    sent = since.outgoing_calls("MAIL ann@example.com")
    expect sent.size == 2 and last_as_reply(sent).body.contains("It has closed")
  })
}

// ## Refusals

fn Case.expect_refusal(self, ruler: TestClient, ruling: Ruling, message: Str) {
  before = (@dossier(), @history())
  sent = mails_caused(() => {
    expect @rules(ruler, ruling) fails e and e.message == message
  })

  expect sent.is_empty() and (@dossier(), @history()) == before
}

test "a ruling that's in force is refused, as is one with nothing to rule on or undo" {
  play(() => {
    case = usual_case()
    waiting = asks(case.scene, "joe")
    (_, in_bos_file) = writes(also_applies(case.scene, joined("bo")), "tia", ["Teacher"])
    case.dana_rules(case.eves, :strike("Employer"))
    case.dana_rules(case.cals, :set_aside)
    refused: List<(Text, Verdict, Text)> = [
      (case.toms, :strike("Employer"), "That statement has no such tick."),
      (case.eves, :strike("Employer"), "That tick is already struck."),
      (case.eves, :undo_strike("Teacher"), "That tick isn't struck."),
      (case.cals, :set_aside, "That statement is already set aside."),
      (case.eves, :undo_set_aside, "That statement isn't set aside."),
      (waiting, :set_aside, "joe hasn't sent a statement."),
      (in_bos_file, :set_aside, "That referee isn't in this file."),
    ]

    for (request_id, verdict, message) in refused {
      case.expect_refusal(case.dana, :on_statement(request_id, verdict), message)
    }
  })
}

test "a reason can't be blank, or have over 500 characters" {
  play(() => {
    case = usual_case()
    for reason in [Text(""), " \n", "é".repeat(501), "é".repeat(500)] {
      body = json.fill(
        `{"id": ?, "ruling": {"on_statement": [?, "set_aside"]}, "reason": ?}`,
        case.scene.file_id,
        case.eves,
        reason,
      )

      is_valid = reason.char_count() == 500
      sent = mails_caused(() => {
        reply = case.dana.post("/_calls/rulings/make", body)
        expect reply.contains("Give a reason of up to 500 characters.") != is_valid
      })

      expect sent.is_empty() != is_valid
      expect case.history().is_empty() != is_valid
    }
  })
}

test "only the office rules, and never on a statement from their own mailbox" {
  play(() => {
    case = usual_case()
    case.dana_rules(case.toms, :strike("Teacher"))
    undoing = Ruling.on_statement(case.toms, :undo_strike("Teacher"))
    for member in [copy case.scene.applicant, copy case.eve] {
      for ruling in [undoing, :on_statement(case.cals, :set_aside), :give_time(april(10))] {
        case.expect_refusal(member, ruling, "You don't have permission to do that.")
      }
    }

    case.scene.office.send(Server.people.set_role(id_of(case.dana, "tom"), :staff))
    for tom in [copy case.tom, invited("tom+desk", :staff).0] {
      case.expect_refusal(tom, undoing, "You can't rule on your own statement.")
    }

    case.rules(case.tom, :on_statement(case.eves, :set_aside))
  })
}

test "an applicant in the office can't rule on their own file or see its history" {
  play(() => {
    (case, second_account) = (usual_case(), joined("ann+desk"))
    restart_with_role(id_of(case.dana, "ann"), :staff)
    restart_with_role(id_of(case.dana, "ann+desk"), :admin)
    case.dana_rules(case.eves, :strike("Employer"))
    for ann in [copy case.scene.applicant, second_account] {
      expect ann.send(Server.rulings.history(case.scene.file_id)).is_empty()
      undoing = Ruling.on_statement(case.eves, :undo_strike("Employer"))
      for ruling in [undoing, :give_time(april(10))] {
        case.expect_refusal(ann, ruling, "You can't rule on your own file.")
      }
    }
  })
}

test "of two who strike one tick at the same moment, just one succeeds" {
  play(() => {
    case = usual_case()
    rulers = [copy case.dana, copy case.scene.office]
    ruling = Ruling.on_statement(case.cals, :strike("Community member"))
    striking = Server.rulings.make(case.scene.file_id, ruling, usual_reason)
    simulate(only: [], () => {
      sent = mails_caused(() => {
        statuses = tasks.map_index(2, i => rulers[i].post_call(striking).status())
        expect statuses.sorted() == [200, 400]
      })

      expect sent.size == 1 and case.history().size == 1
    })
  })
}

// ## Through the page

fn give_reason(tab: BrowserTab, reason: Str) {
  tab.type("Reason", reason)
  tab.click("Make ruling")
}

fn rule_by_menu(tab: BrowserTab, name: Str, choice: Str, reason: Str) {
  tab.click("Rule on the statement from {name}@example.com")
  tab.click(choice)
  give_reason(tab, reason)
}

test "the office strikes a tick, reads the history of the sealed file, and undoes it"
    with test_tabs {
  set_time_limit(120s)
  play(() => {
    case = usual_case()
    tab = case.dana.open_tab("/read/{case.scene.file_id}")
    expect tab.is_visible("Nobody has ruled on this file.")
    rule_by_menu(tab, "eve", "Strike Employer", "x".repeat(501))
    expect tab.is_visible("Give a reason of up to 500 characters.")
    give_reason(tab, usual_reason)
    expect tab.is_visible("2 of 3") and not tab.screen().contains("In confidence")
    expect tab.texts(css(".history p")) == [usual_reason]

    // A strike can be undone even while that kind is unticked.
    revise_to(case.eve, case.eves, as_teacher)
    wait(1h)
    admins = case.scene.office.open_tab("/read/{case.scene.file_id}")
    rule_by_menu(admins, "eve", "Undo the strike of Employer", "That's another Eve")
    expect admins.count(css(".exclusion")) == 0
    expect admins.texts(css(".history strong")) == [
      "Undo the strike of Employer: eve (eve@example.com)",
      "Strike Employer: eve (eve@example.com)",
    ]

    expect admins.texts(css(".history p")) == ["That's another Eve", usual_reason]
    expect admins.texts(css(".history small"))
      == ["Admin · Mar 1, 2027, 10:00 AM", "dana · Mar 1, 2027, 9:00 AM"]
  })
}

test "whoever sets a statement aside can then mark the file as read" with test_tabs {
  play(() => {
    case = usual_case()
    _ = writes(case.scene, "joe", ["Employer"])
    tab = case.dana.open_tab("/read/{case.scene.file_id}")
    rule_by_menu(tab, "eve", "Set aside", usual_reason)
    tab.click("Mark as read")
    expect tab.is_visible("Read by dana.")
    rule_by_menu(tab, "eve", "Undo setting aside", "That's another Eve")
    expect tab.is_visible("Nobody has marked this file as read.")
  })
}

test "the page offers no ruling on a waiting request, one's own statement or one's own file"
    with test_tabs {
  play(() => {
    case = usual_case()
    _ = asks(case.scene, "joe")
    for name in ["tom", "ann"] { restart_with_role(id_of(case.dana, name), :staff) }
    toms = case.tom.open_tab("/read/{case.scene.file_id}")
    for name in ["tom", "eve", "joe"] {
      expect toms.is_visible("Rule on the statement from {name}@example.com") == (name == "eve")
    }

    anns = case.scene.applicant.open_tab("/read/{case.scene.file_id}")
    expect anns.count(css("main button")) == 0 and not anns.is_visible("Rulings")
  })
}

test "the office is told that a closed file needs more time, gives it, and takes it away"
    with test_tabs {
  play(() => {
    case = usual_case().on_april(3)
    needs_time = "This file has closed, so ann needs more time to complete it."
    tab = case.dana.open_tab("/read/{case.scene.file_id}")
    expect not tab.is_visible(needs_time)
    rule_by_menu(tab, "eve", "Strike Employer", usual_reason)
    expect tab.is_visible(needs_time)

    tab.click("Give more time")
    tab.type("Until", "2027-04-01")
    give_reason(tab, "To replace Eve")
    expect tab.is_visible("That date has already passed.")
    tab.type("Until", "2027-04-10")
    tab.click("Make ruling")
    expect tab.is_visible("Due Apr 10, 2027 · 7 days left") and not tab.is_visible(needs_time)

    tab.click("Take the time away")
    give_reason(tab, "She has withdrawn")
    expect tab.is_visible("Closed Mar 31, 2027") and tab.is_visible(needs_time)
    expect tab.texts(css(".history strong"))[..2]
      == ["Take away the time until Apr 10, 2027", "Give until Apr 10, 2027"]
  })
}

test "every screen gives a file's later date, and the office's table marks it" with test_tabs {
  play(() => {
    in_march = usual_case()
    _ = asks(also_applies(in_march.scene, joined("bo")), "tom")
    case = in_march.on_april(3)
    case.rules(case.dana, :give_time(april(10)))
    (due, closed) = ("Due Apr 10, 2027 · 7 days left", "Closed Mar 31, 2027")
    expect case.scene.applicant.open_tab("/").texts(css(".deadline")) == [due]
    anns = case.scene.applicant.open_tab("/files/{case.scene.file_id}")
    expect anns.texts(css(".deadline")) == [due] and anns.is_visible("Send request")
    expect case.tom.open_tab("/requests").texts(css(".deadline")) == [closed, due]
    toms = case.tom.open_tab("/requests/{case.toms}")
    expect toms.texts(css(".deadline")) == [due] and toms.is_visible("Revise")

    danas = case.dana.open_tab("/office/{case.scene.scholarship_id}")
    expect danas.texts(css(".deadline")) == [closed] and danas.count(css(".more-time")) == 1
    expect danas.texts(css(".row-link")) == ["ann", "bo"]
    expect danas.texts(css("tbody tr:first-child .more-time")) == ["More time: Apr 10, 2027"]
    case.scene.set_terms(Terms { ..usual_terms, deadline: april(10) })
    danas.reload()
    expect danas.count(css(".more-time")) == 0
  })
}

test "a file that's struck after it closes isn't said to have missed the deadline" with test_tabs {
  play(() => {
    case = usual_case().on_april(3)
    case.dana_rules(case.eves, :strike("Employer"))
    (ann, id, heading) = (case.scene.applicant, case.scene.file_id, "Closed, and missing: Employer")
    expect ann.open_tab("/").is_visible(heading)
    expect ann.open_tab("/files/{id}").texts(css(".standing h2")) == [heading]
    expect case.dana.open_tab("/read/{id}").texts(css(".standing h2")) == [heading]
  })
}
