import calls { Edit }
import test_tabs { open_tab }
import server/scenarios { checkpoint, wait }
import ./main { play }
import ./referees
import ./scenes {
  ann_has_applied, as_teacher, asks, join_by_form, joined, last_mail_to, mails_to, nomination_of,
  revise_to, writes,
}
import ./statements { Reference }

with scenarios

test "a referee with no account follows the mailed link, joins, and is at the form" with test_tabs {
  play(() => {
    (scene, since) = (ann_has_applied(), checkpoint())
    id = asks(scene, "tom")
    expect last_mail_to("tom", since).contains("https://app.example/requests/{id}")
    tab = open_tab("/requests/{id}")
    expect tab.is_visible("You've been asked for a reference")
    join_by_form(tab, "tom")
    expect tab.is_visible("Send statement")
  })
}

test "a referee is mailed at most once a day, and only at the applicant's word" with test_tabs {
  play(() => {
    (scene, since) = (ann_has_applied(), checkpoint())
    id = asks(scene, "tom")
    expect scene.applicant.send(Server.referees.remind(id)) fails e
      and e.message == "We emailed tom less than a day ago."
    scene.applicant.send(Server.referees.withdraw(id))
    _ = asks(scene, "tom")
    expect mails_to("tom", since).size == 1

    wait(24h)
    expect scene.office.send(Server.referees.remind(id)) fails e and e.kind is :not_found
    tab = scene.applicant.open_tab("/files/{scene.file_id}")
    tab.click("Remind tom")
    expect mails_to("tom", since).size == 2 and not tab.is_visible("Remind tom")
  })
}

test "a referee who keeps changing their ticks can't flood the applicant with mail" {
  play(() => {
    scene = ann_has_applied()
    (tom, id) = writes(scene, "tom", ["Teacher"])
    wait(20s)
    since = checkpoint()
    for _ in 0..10 {
      for kind in ["Employer", "Community member"] {
        revise_to(tom, id, Reference { ..as_teacher, ticks: [kind] })
        wait(1s)
      }
    }

    expect mails_to("ann", since).size == 10
    expect last_mail_to("ann", since).starts_with(
      "tom has changed how they know you. We won't email you about their next changes, so check your file before the deadline."
    )
    expect scene.file().coverage.missing == ["Teacher", "Employer"]
  })
}

type Move = ask | ask_with_new_tag | remind | withdraw | decline | send | reword | change_ticks

test "no two moves go on sending mail, however often they're repeated in a day" {
  set_time_limit(5m)
  moves = [each(Move.all), each(Move.all)]
  play(() => {
    scene = ann_has_applied()
    (tom, id) = (joined("tom"), asks(scene, "tom"))
    for round in 1..=12 {
      since = checkpoint()
      for move in moves {
        saved = tom.send(Server.statements.sent(id)) catch _ { none }
        was = saved else as_teacher
        _ = match move {
          :ask =>
            scene.applicant.post_call(Server.referees.ask(scene.file_id, nomination_of("tom")))
          :ask_with_new_tag => scene.applicant.post_call(
            Server.referees.ask(scene.file_id, nomination_of("tom+{round}"))
          )
          :remind => scene.applicant.post_call(Server.referees.remind(id))
          :withdraw => scene.applicant.post_call(Server.referees.withdraw(id))
          :decline => tom.post_call(Server.statements.decline(id))
          :send => tom.post_call(Server.statements.send(id, as_teacher))
          :reword => {
            now = Reference { ..was, text: "{was.text} Truly." }
            tom.post_call(Server.statements.revise(id, Edit.of(was, now)))
          }
          :change_ticks => {
            kind = if was.ticks.has("Teacher") { "Employer" } else { "Teacher" }
            now = Reference { ..was, ticks: [kind] }
            tom.post_call(Server.statements.revise(id, Edit.of(was, now)))
          }
        }
      }

      wait(2s)
      if round == 12 { expect since.outgoing_calls("MAIL").is_empty() }
    }
  })
}
