import test_tabs { css }
import server/scenarios { wait }
import ../share/terms { Terms }
import ./main { play, restart_with_role }
import ./referees { Nomination }
import ./scenes {
  Case, Scene, also_applies, ann_has_applied, april, as_teacher, asks, id_of, invited, joined,
  nomination_of, revise_to, saved_as, usual_case, usual_terms, writes,
}
import ./scholarships
import ./statements

with scenarios

fn dossier_of(scene: Scene) -> Dossier { scene.office.send(Server.office.dossier(scene.file_id)) }

test "the office reads a file only while it's complete" {
  play(() => {
    scene = ann_has_applied()
    _ = writes(scene, "tom", ["Teacher"])
    _ = writes(scene, "eve", ["Employer", "Community member"])
    expect dossier_of(scene).stage is :incomplete and dossier_of(scene).letters.is_empty()

    (cal, id) = writes(scene, "cal", ["Employer"])
    expect dossier_of(scene).stage is :ready
    expect dossier_of(scene).letters.map(letter => letter.name) == ["tom", "cal", "eve"]

    revise_to(cal, id, as_teacher)
    expect dossier_of(scene).letters.is_empty()
    scene.pass_deadline()
    expect dossier_of(scene).letters.is_empty()
  })
}

test "an applicant can't read their complete file, even if older data has them in the office"
    with test_tabs {
  play(() => {
    scene = usual_case().scene
    expect scene.applicant.send(Server.office.dossier(scene.file_id)) fails e
      and e.kind is :forbidden
    restart_with_role(id_of(scene.office, "ann"), each(:staff, :admin))
    own = scene.applicant.send(Server.office.dossier(scene.file_id))
    expect own.stage is :own_file and own.letters.is_empty()
    expect scene.applicant.send(
      Server.office.mark_read(scene.file_id, Seen.of(own.version))
    ) fails e and e.message == "This file isn't open for you to read."
    tab = scene.applicant.open_tab("/read/{scene.file_id}")
    expect tab.is_visible("This is your own file, so you can't read its statements.")
  })
}

test "nor can they read it from an office account with another spelling of their address" {
  (applicant, in_office) = each(("bo", "bo+office"), ("Bo+me", "bo"), ("åsa+me", "Åsa+office"))
  play(() => {
    scene = also_applies(ann_has_applied(), joined(applicant))
    for kind in usual_terms.kinds { _ = writes(scene, "referee{kind.id}", [kind.name]) }
    (second_account, id) = invited(in_office)
    restart_with_role(id, :staff)
    own = second_account.send(Server.office.dossier(scene.file_id))
    expect own.stage is :own_file and own.letters.is_empty()
    expect dossier_of(scene).letters.size == 3
  })
}

test "nor from one with the ASCII form of their domain" {
  play(() => {
    in_ascii = "bo@xn--mller-kva.example"
    (anns, second_account) = (ann_has_applied(), joined(in_ascii))
    scene = also_applies(anns, saved_as("bo@müller.example"))
    for kind in usual_terms.kinds { _ = writes(scene, "referee{kind.id}", [kind.name]) }
    restart_with_role(id_of(scene.office, in_ascii), :staff)
    own = second_account.send(Server.office.dossier(scene.file_id))
    expect own.stage is :own_file and own.letters.is_empty()
  })
}

// ## Through the page

test "the office sees each scholarship's totals, and how each file stands" with test_tabs {
  play(() => {
    scene = usual_case().scene
    _ = scene.office.send(Server.scholarships.add(Terms { ..usual_terms, title: "Dock" }))
    (_, bos) = (also_applies(scene, joined("abe")), also_applies(scene, joined("bo")))
    _ = writes(bos, "tia", ["Teacher", "Community member"])
    _ = writes(bos, "eli", ["Employer"])
    for name in ["slow", "slower"] { _ = asks(bos, name) }
    bos.applicant.send(Server.referees.withdraw(asks(bos, "gone")))
    joined("no").send(Server.statements.decline(asks(bos, "no")))

    tab = scene.office.open_tab("/")
    expect tab.texts(css(".tally")) == ["3 applicants · 1 complete", "0 applicants · 0 complete"]
    tab.click("See the files for Harbor Scholarship")
    expect tab.texts(css(".stats dd")) == ["3", "1", "1", "2"]
    expect tab.texts(css("th")) == ["Applicant", "Status", "References", "Missing", "Unanswered"]
    expect tab.texts(css(".row-link")) == ["ann", "bo", "abe"]
    expect tab.texts(css("tbody .badge")) == ["Ready to read", "Incomplete", "Incomplete"]
    expect tab.texts(css(".meter")) == ["3 of 3", "2 of 3", "0 of 3"]
    expect tab.texts(css("tbody .wrap"))
      == ["", "Community member or Teacher", "Teacher, Employer, and Community member"]

    tab.click("All scholarships")
    tab.click("See the files for Dock")
    expect tab.is_visible("Nobody has applied yet.")
  })
}

test "with two places empty, the office's table names every kind that would help" with test_tabs {
  play(() => {
    scene = usual_case().scene
    _ = writes(also_applies(scene, joined("bo")), "eva", ["Teacher", "Employer"])
    tab = scene.office.open_tab("/office/{scene.scholarship_id}")
    expect tab.texts(css("tbody .wrap"))
      == ["", "Employer and Community member. Another Teacher would help too."]
  })
}

test "the office reads each statement under its writer's name, with the spare last" with test_tabs {
  play(() => {
    scene = usual_case().scene
    _ = writes(scene, "cy", ["Community member"])
    tab = scene.office.open_tab("/office/{scene.scholarship_id}")
    tab.click("ann")
    writers: List<Text> = ["tom", "eve", "cal", "cy"]
    expect tab.texts(css(".letter h2")) == writers
    expect tab.texts(css(".statement")) == writers.map(name => "In confidence, from {name}.")
    expect tab.texts(css(".letter .badge"))
      == ["Counts as Teacher", "Counts as Employer", "Counts as Community member", "Spare"]
    expect tab.is_visible("eve@example.com · ticked Teacher and Employer")
  })
}

test "an applicant who opens the office's addresses is turned away" with test_tabs {
  play(() => {
    scene = usual_case().scene
    expect scene.applicant.open_tab("/office/new")
      .is_visible("Only the scholarship office can use this page.")
    tab = scene.applicant.open_tab("/read/{scene.file_id}")
    expect tab.is_visible("Go to the scholarships") and not tab.screen().contains("In confidence")
  })
}

test "each reader marks a file for themselves, until a statement arrives or changes"
    with test_tabs {
  play(() => {
    Case { scene, dana, .. } = usual_case()
    tab = dana.open_tab("/read/{scene.file_id}")
    tab.click("Mark as read")
    expect tab.is_visible("Read by dana.")
    expect scene.office.open_tab("/").is_visible("1 to read")
    expect dana.send(Server.office.tallies())[0].unread == 0

    (cy, id) = writes(scene, "cy", ["Teacher"])
    expect dana.send(Server.office.tallies())[0].unread == 1
    tab.reload()
    tab.click("Mark as read")
    expect dossier_of(scene).readers == ["dana"]
    revise_to(cy, id, as_teacher)
    expect dossier_of(scene).readers.is_empty()

    tab.reload()
    tab.click("Mark as read")
    wait(1s)
    tab.click("Mark as unread")
    expect tab.is_visible("Nobody has marked this file as read.")
  })
}

test "a file isn't marked as read from a screen that's behind, or while it's sealed" {
  play(() => {
    scene = usual_case().scene
    (cy, id) = writes(scene, "cy", ["Teacher"])
    seen = Seen.of(dossier_of(scene).version)
    revise_to(cy, id, as_teacher)
    expect scene.office.send(Server.office.mark_read(scene.file_id, seen)) fails e
      and e.message.contains("Read it first")
    expect scene.office.send(
      Server.office.mark_read(also_applies(scene, joined("bo")).file_id, seen)
    ) fails e and e.message == "This file isn't open for you to read."
  })
}

test "an applicant can't put a grander name on a statement" with test_tabs {
  play(() => {
    (scene, pal) = (usual_case().scene, joined("pal"))
    scene.applicant.send(Server.referees.ask(scene.file_id, Nomination {
      ..nomination_of("pal"),
      name: "The Mayor",
    }))

    pal.send(Server.statements.send(scene.file().referees[3].id, as_teacher))
    tab = scene.office.open_tab("/read/{scene.file_id}")
    expect tab.texts(css(".letter h2")) == ["tom", "eve", "cal", "pal"]
    expect tab.screen().contains("the applicant named them as “The Mayor”")
  })
}

test "an incomplete file shows who was asked, and no statements" with test_tabs {
  play(() => {
    scene = ann_has_applied()
    _ = writes(scene, "tom", ["Teacher"])
    _ = writes(scene, "eve", ["Employer"])
    for name in ["slow", "slower", "slowest"] { _ = asks(scene, name) }
    tab = scene.office.open_tab("/office/{scene.scholarship_id}")
    expect tab.texts(css(".stats dd")) == ["1", "0", "1", "3"]
    expect tab.texts(css("tbody td")).last() == "3"

    tab.click("ann")
    expect tab.is_visible("The statements stay sealed until the file is complete.")
    expect tab.texts(css(".referee strong")) == ["tom", "eve", "slow", "slower", "slowest"]
    expect not tab.screen().contains("In confidence") and not tab.is_visible("Mark as read")
  })
}

test "the office sees a statement's struck tick, and one that's set aside is labelled"
    with test_tabs {
  play(() => {
    case = usual_case()
    _ = writes(case.scene, "joe", ["Employer"])
    _ = writes(case.scene, "tia", ["Teacher"])
    case.dana_rules(case.toms, :strike("Teacher"))
    case.dana_rules(case.eves, :set_aside)
    tab = case.dana.open_tab("/read/{case.scene.file_id}")
    expect tab.texts(css(".letter h2")) == ["tia", "joe", "cal", "tom", "eve"]
    expect tab.texts(css(".letter .badge"))[3..] == ["Doesn't count", "Set aside"]
    expect tab.texts(css(".letter .exclusion")) == [
      "The office struck Teacher, so that tick doesn't count.",
      "The office set this statement aside, so it doesn't count.",
    ]
  })
}

test "a file with two struck ticks, more time and a request still waiting says so" with test_tabs {
  play(() => {
    case = usual_case()
    _ = (writes(case.scene, "joe", ["Employer"]), asks(case.scene, "kim"))
    for kind in ["Teacher", "Employer"] { case.dana_rules(case.eves, :strike(kind)) }
    case.rules(case.dana, :give_time(april(10)))

    tab = case.dana.open_tab("/read/{case.scene.file_id}")
    expect tab.is_visible("This file is complete")
    expect tab.texts(css(".letter h2")) == ["tom", "joe", "cal", "eve"]
    expect tab.texts(css(".letter .badge"))[3] == "Doesn't count"
    expect tab.texts(css(".letter .exclusion"))
      == ["The office struck Teacher and Employer, so those ticks don't count."]
    expect tab.is_visible("Also asked") and tab.texts(css(".referee strong")) == ["kim"]
    expect tab.texts(css("main > header button")) == ["Change the date", "Take the time away"]
  })
}
