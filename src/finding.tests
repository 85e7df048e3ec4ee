import tasks
import test_tabs { BrowserTab, css }
import server/scenarios { TestClient, anonymous, becomes_true, checkpoint, kill, start, wait }
import ./applications
import ./main { play, restart_with_role }
import ./office
import ./phrases { marked }
import ./referees { Nomination }
import ./rulings
import ./scenes {
  Case, Scene, address_of, also_applies, ann_has_applied, completed, dock_terms, id_of, invited,
  joined, joined_as, new_file, nomination_of, revise_to, signed_in, usual_terms, writes,
}
import ./scholarships
import ./state { UserName, Verdict }
import ./statements { Reference }

with scenarios

// Ann's and Bo's files are complete. Bo applies first, and nobody's referees are asked in the order
// of their names.
fn harbor() -> Case {
  bos = new_file(signed_in("admin"), joined("bo"))
  case = completed(also_applies(bos, joined("ann")), [
    ("tom", ["Teacher"], "Ann ran our food bank. The food bank grew."),
    ("eve", ["Employer"], "She worked at the Café Bleu (weekends)."),
    ("cal", ["Community member"], "She gives 100% to the choir."),
  ])

  _ = writes(bos, "tom", ["Teacher"], "Bo is a careful student.", client: case.tom)
  _ = writes(bos, "kim", ["Community member"], "He coaches the juniors.")
  _ = writes(bos, "joe", ["Employer"], "Bo drove for the Food\n\nBank.")
  case
}

fn findings(reader: TestClient, scene: Scene, phrase: Phrase) -> Findings {
  reader.send(Server.finding.find(scene.scholarship_id, phrase))
}

fn listed(found: Findings) -> List<Text> {
  found.shown.map(hit => "{hit.referee} for {hit.applicant}")
}

fn Case.finds(self, phrase: Phrase) -> List<Text> { listed(findings(@dana, @scene, phrase)) }

const nothing_found = Findings { shown: [], statement_count: 0, file_count: 0 }

test "finding lists each statement once, changes nothing and mails nobody" {
  play(() => {
    case = harbor()
    [bos] = signed_in("bo").send(Server.applications.mine()) else never
    wait(1m)  // so that earlier mail has gone
    (since, file_ids) = (checkpoint(), [copy case.scene.file_id, copy bos.id])
    dossiers = file_ids.map(id => case.dana.send(Server.office.dossier(id)))
    found = findings(case.dana, case.scene, " food  bank ")
    expect (found.statement_count, found.file_count) == (2, 2)
    expect listed(found) == ["tom for ann", "joe for bo"]
    expect found.shown.map(hit => hit.file_id) == file_ids
    expect found.shown.map(hit => marked(hit.excerpt))
      == ["Ann ran our [food bank]. The food bank grew.", "Bo drove for the [Food\n\nBank]."]

    wait(1m)
    expect since.outgoing_calls("").is_empty()
    for i, id in file_ids {
      expect case.dana.send(Server.office.dossier(id)) == dossiers[i]
      expect dossiers[i].stage is :ready and case.dana.send(Server.rulings.history(id)).is_empty()
    }
  })
}

test "case is ignored, and everything else has to match as typed" {
  play(() => {
    case = harbor()
    expect case.finds("CAFÉ") == ["eve for ann"] and case.finds("(week") == ["eve for ann"]
    expect case.finds("0%") == ["cal for ann"]
    for phrase in ["cafe", ".*", "bank food"] {
      expect findings(case.dana, case.scene, phrase) == nothing_found
    }

    expect case.finds("the")
      == ["cal for ann", "eve for ann", "tom for ann", "joe for bo", "kim for bo"]
  })
}

test "a straight quote finds a curly one and the other way round, each shown as it was written" {
  play(() => {
    (scene, dana) = (ann_has_applied(), invited("dana", :staff).0)
    _ = writes(scene, "tom", ["Teacher"], `She’s a “natural” leader.`)
    _ = writes(scene, "eve", ["Employer"], `She's a "natural" cook.`)
    _ = writes(scene, "cal", ["Community member"], "A good neighbor.")
    for phrase in [`she's`, `SHE’S`] {
      expect findings(dana, scene, phrase).shown.map(hit => marked(hit.excerpt))
        == [`[She's] a "natural" cook.`, `[She’s] a “natural” leader.`]
    }

    for phrase in [`"natural"`, `“natural”`] {
      expect findings(dana, scene, phrase).shown.map(hit => marked(hit.excerpt))
        == [`She's a ["natural"] cook.`, `She’s a [“natural”] leader.`]
    }

    for phrase in [`shes`, `'natural'`] { expect findings(dana, scene, phrase) == nothing_found }
  })
}

test "the server refuses a phrase of the wrong length, and anyone outside the office" {
  play(() => {
    case = harbor()
    for phrase in ["", "  ", " a ", "a".repeat(101)] {
      body: Text = "\{\"scholarship_id\":\"{case.scene.scholarship_id}\",\"phrase\":\"{phrase}\"}"
      reply = case.dana.post("/_calls/finding/find", body)
      expect reply.status() == 400 and reply.contains("Enter a phrase of 2 to 100 characters.")
    }

    expect case.finds("a".repeat(100)).is_empty()
    for outsider in [copy case.scene.applicant, copy case.tom] {
      expect findings(outsider, case.scene, "food bank") fails e and e.kind is :forbidden
    }

    expect findings(anonymous(), case.scene, "food bank") fails e and e.kind is :signed_out
  })
}

test "a statement is found as it now stands, after a restart and after the deadline too" {
  play(() => {
    case = harbor()
    expect case.finds("food bank").size == 2
    revise_to(case.tom, case.toms, Reference { ticks: ["Teacher"], text: "Ann ran our pantry." })
    for step in 0..3 {
      if step == 1 {
        kill()
        start([])
      }

      if step == 2 { case.scene.pass_deadline() }
      expect case.finds("food bank") == ["joe for bo"] and case.finds("pantry") == ["tom for ann"]
    }
  })
}

// Ann names Lee as "My old boss", and Dana sets his statement aside.
fn Case.add_lee(self) {
  nomination = Nomination { ..nomination_of("lee", "Employer"), name: "My old boss" }
  @scene.applicant.send(Server.referees.ask(@scene.file_id, nomination))
  id = copy @scene.file().referees[3].id
  reference = Reference { ticks: ["Employer"], text: "I met her at the food bank." }
  joined("lee").send(Server.statements.send(id, reference))
  @dana_rules(id, :set_aside)
}

test "a statement that's set aside is found under its writer's name, in its own scholarship" {
  play(() => {
    case = harbor()
    case.add_lee()
    cys = new_file(case.dana, joined("cy"), dock_terms)
    _ = writes(cys, "tom", ["Teacher"], "Cy swept the food bank.", client: case.tom)
    found = findings(case.dana, case.scene, "food bank")
    expect (found.statement_count, found.file_count) == (3, 2)
    expect listed(found) == ["lee for ann", "tom for ann", "joe for bo"]
    expect found.shown.map(hit => hit.is_set_aside) == [true, false, false]
    expect listed(findings(case.dana, cys, "food bank")) == ["tom for cy"]
  })
}

// ## Sealed statements

test "an incomplete file is neither listed nor counted, even after the deadline" {
  play(() => {
    case = harbor()
    if each(false, true) { case.scene.pass_deadline() }
    case.dana_rules(case.eves, :strike("Employer"))
    found = findings(case.dana, case.scene, "food bank")
    expect listed(found) == ["joe for bo"] and (found.statement_count, found.file_count) == (1, 1)
    expect findings(case.dana, case.scene, "café") == nothing_found

    case.dana_rules(case.eves, :undo_strike("Employer"))
    expect case.finds("food bank") == ["tom for ann", "joe for bo"]
  })
}

test "an applicant who is in the office finds nothing in their own file, by either account" {
  play(() => {
    case = harbor()
    (second_account, second_id) = invited("ann+office")
    restart_with_role(id_of(case.dana, "ann"), :admin)
    restart_with_role(second_id, :staff)
    for ann in [copy case.scene.applicant, second_account] {
      found = findings(ann, case.scene, "food bank")
      expect listed(found) == ["joe for bo"] and (found.statement_count, found.file_count) == (1, 1)
    }
  })
}

test "in an incomplete file, a referee in the office finds only what they wrote" {
  play(() => {
    case = harbor()
    _ = writes(case.scene, "dana", ["Teacher"], "I know her from the food bank.", client: case.dana)
    case.dana_rules(case.eves, :set_aside)
    expect case.finds("food bank") == ["dana for ann", "joe for bo"]
    expect listed(findings(case.scene.office, case.scene, "food bank")) == ["joe for bo"]
  })
}

test "words that arrive with the tick that seals a file are never found, even in a race" {
  play(() => {
    case = harbor()
    sealing = Reference { ticks: ["Employer"], text: "A food bank thief" }
    (toms, joes) =
      ("Ann ran our [food bank]. The food bank grew.", "Bo drove for the [Food\n\nBank].")
    simulate(only: [], () => {
      _ = tasks.map_index(3, i => {
        if i == 1 { return revise_to(case.tom, case.toms, sealing) }
        for _ in 0..3 {
          quotes =
            findings(case.dana, case.scene, "food bank").shown.map(hit => marked(hit.excerpt))
          expect quotes == [toms, joes] or quotes == [joes]
        }
      })

      expect case.finds("food bank") == ["joe for bo"]
    })
  })
}

// ## The order

test "names go in order whatever their case, and a tie in either goes by that person's address" {
  play(() => {
    scene = ann_has_applied(dock_terms)
    people: List<(UserName, Text)> = [
      ("Zoe", "a"), ("SAM", "z"), ("émile", "b"), ("sam", "m"), ("Emile", "y"), ("al", "x"),
    ]
    referees = people.map(((name, local_part)) => joined_as(name, address_of("for-{local_part}")))
    for (name, local_part) in people[..4] {
      theirs = also_applies(scene, joined_as(name, address_of(local_part)))
      for i, referee in referees {
        _ = writes(theirs, "for-{people[i].1}", ["Teacher"], "Ok", client: referee)
      }
    }

    expect findings(scene.office, scene, "ok").shown
        .map(it => (it.applicant_email, it.referee_email))
      == ["b", "m", "z", "a"].flat_map(applicant => {
        ["x", "y", "b", "m", "z", "a"].map(it => (address_of(applicant), address_of("for-{it}")))
      })
  })
}

// 20 complete files, each with 3 statements that say "without reservation".
fn crowded() -> Scene {
  (scene, text) = (ann_has_applied(), "Yes, without reservation.")
  referees = usual_terms.kinds.map(kind => joined("referee{kind.id}"))
  for number in reverse 1..=20 {
    theirs = also_applies(scene, joined("applicant{number}"))
    for i, kind in reverse usual_terms.kinds {
      _ = writes(theirs, "referee{kind.id}", [kind.name], text, client: referees[i])
    }
  }

  scene
}

test "every match is counted, and the first 50 are sent" {
  set_time_limit(120s)
  play(() => {
    scene = crowded()
    found = findings(scene.office, scene, "without reservation")
    expect (found.statement_count, found.file_count) == (60, 20)
    expect listed(found) == List.filled_by(50, i => "referee{i % 3 + 1} for applicant{i / 3 + 1}")
    expect listed(found).last() == "referee2 for applicant17"
  })
}

// ## Through the page

fn Case.danas_tab(self) -> BrowserTab { @dana.open_tab("/office/{@scene.scholarship_id}") }

fn look_for(tab: BrowserTab, phrase: Str) {
  tab.type("Find in statements", phrase)
  tab.click("Find")
}

test "the office finds a phrase, opens a file, and comes back to the results" with test_tabs {
  play(() => {
    case = harbor()
    tab = case.danas_tab()
    look_for(tab, " food  bank ")
    expect tab.is_visible("“food bank” is in 2 statements in 2 files.")
    expect tab.texts(css(".hits a")) == ["ann", "bo"]
    expect tab.texts(css(".hits .writer")) == ["From tom", "From joe"]
    expect tab.texts(css(".hits p"))
      == ["Ann ran our food bank. The food bank grew.", "Bo drove for the Food Bank."]
    expect tab.texts(css("mark")) == ["food bank", "Food Bank"]
    expect tab.texts(css("tbody .badge")) == ["Ready to read", "Ready to read"]
    expect tab.address() == "/office/{case.scene.scholarship_id}"

    tab.click(css(".hits a", text: "ann"))
    expect tab.address() == "/read/{case.scene.file_id}"
    tab.back()
    expect tab.count(css(".hits li")) == 2 and tab.value("Find in statements") == " food  bank "
    tab.click("Clear")
    expect tab.count(css(".hits li")) == 0 and tab.value("Find in statements") == ""

    look_for(tab, "CAFÉ")
    expect tab.is_visible("“CAFÉ” is in 1 statement in 1 file.")
    look_for(tab, "cafe")
    expect tab.is_visible("“cafe” isn't in any statement that you can read.")
    expect tab.count(css(".hits li")) == 0
    tab.reload()
    expect tab.value("Find in statements") == "" and not tab.screen().contains("cafe")
  })
}

test "the box refuses a phrase of the wrong length, and only the office has it" with test_tabs {
  set_time_limit(120s)
  play(() => {
    case = harbor()
    refusal = "Enter a phrase of 2 to 100 characters."
    for phrase in ["", " a ", "a".repeat(101)] {
      tab = case.danas_tab()
      look_for(tab, phrase)
      expect tab.is_visible(refusal) and tab.count(css(".finder .note")) == 0
      look_for(tab, "a".repeat(100))
      expect not tab.is_visible(refusal) and tab.screen().contains("isn't in any statement")
      tab.close()
    }

    for outsider in [copy case.scene.applicant, copy case.tom] {
      for address in ["/", "/office/{case.scene.scholarship_id}"] {
        expect not outsider.open_tab(address).screen().contains("Find in statements")
      }
    }
  })
}

test "an excerpt is shown as it was typed, with 60 characters on each side" with test_tabs {
  play(() => {
    case = harbor()
    text: Text = "{"İ".repeat(70)}<b>juniors</b>{"🎓".repeat(70)}"
    revise_to(case.cal, case.cals, Reference { ticks: ["Community member"], text })
    tab = case.danas_tab()
    look_for(tab, "<B>JUNIORS</B>")
    expect tab.texts(css(".hits p")) == ["…{"İ".repeat(60)}<b>juniors</b>{"🎓".repeat(60)}…"]
    expect tab.texts(css("mark")) == ["<b>juniors</b>"] and tab.count(css(".hits b")) == 0
  })
}

test "the results follow rulings and revisions, and stay on their own screen" with test_tabs {
  play(() => {
    case = harbor()
    _ = case.dana.send(Server.scholarships.add(dock_terms))
    tab = case.danas_tab()
    look_for(tab, "food bank")
    case.add_lee()
    expect becomes_true(5s, () => tab.is_visible("Set aside"))
    expect tab.is_visible("“food bank” is in 3 statements in 2 files.")
    expect tab.texts(css(".hits .writer")) == ["From lee", "From tom", "From joe"]
    expect tab.count(css(".hits .badge")) == 1 and tab.count(css("li:first-child .badge")) == 1

    revise_to(case.tom, case.toms, Reference { ticks: ["Teacher"], text: "Ann ran our pantry." })
    expect becomes_true(5s, () => tab.texts(css(".hits .writer")) == ["From lee", "From joe"])
    case.dana_rules(case.eves, :set_aside)
    expect becomes_true(5s, () => tab.texts(css(".hits .writer")) == ["From joe"])

    wait(1s)
    tab.click("All scholarships")
    tab.click("See the files for Dock")
    expect tab.value("Find in statements") == "" and not tab.screen().contains("food bank")
  })
}

test "the screen says when only the first 50 are shown" with test_tabs {
  set_time_limit(120s)
  play(() => {
    scene = crowded()
    tab = scene.office.open_tab("/office/{scene.scholarship_id}")
    look_for(tab, "without reservation")
    expect tab.is_visible(
      "“without reservation” is in 60 statements in 20 files. The first 50 are shown."
    )
    expect tab.count(css(".hits li")) == 50
    expect tab.texts(css(".hits li:last-child .muted"))
      == ["applicant17@example.com", "referee2@example.com"]
  })
}
