// These read back what an applicant's file shows, as statements arrive.
import test_tabs { BrowserTab, css }
import server/scenarios { becomes_true }
import ./main { play }
import ./scenes { ann_has_applied, asks, usual_case, writes }
import ./state { Ticks, in_time, sample_state }

with scenarios, test_tabs

// Whether just these lines are drawn in this style. Each is the height of its two ends.
fn has_lines(tab: BrowserTab, style: Str, lines: [(Int, Int)]) -> Bool {
  tab.count(css("path.{style}")) == lines.size
    and lines.all(
      ((from, to)) => tab.count(css("path.{style}[d='M0 {from} C1 {from} 1 {to} 2 {to}']")) == 1
    )
}

test "an open file shows a referee shifting when another statement arrives" {
  play(() => {
    scene = ann_has_applied()
    _ = asks(scene, "slow")
    _ = writes(scene, "eve", ["Teacher", "Employer"])
    _ = writes(scene, "cal", ["Community member"])
    tab = scene.applicant.open_tab("/files/{scene.file_id}")
    expect tab.is_visible("Still missing: Employer or Teacher") and tab.is_visible("2 of 3")
    expect tab.texts(css(".places small")) == ["eve", "Missing", "cal"]
    expect has_lines(tab, "counts", [(2, 1), (4, 5)]) and has_lines(tab, "fits", [(2, 3)])

    _ = writes(scene, "tom", ["Teacher"])
    expect becomes_true(5s, () => tab.is_visible("This file is complete"))
      and tab.is_visible("3 of 3")
    expect tab.texts(css(".places small")) == ["tom", "eve", "cal"]
    expect has_lines(tab, "counts", [(1, 1), (3, 3), (5, 5)]) and has_lines(tab, "fits", [(3, 1)])
    expect tab.texts(css(".referee .badge")) == ["Waiting", "Received", "Received", "Received"]
    expect tab.is_visible("Withdraw request to slow") and tab.count(css(".referee button")) == 1
    expect not tab.screen().contains("In confidence")
  })
}

test "three statements aren't enough if one of them is spare" {
  play(() => {
    scene = ann_has_applied()
    for name in ["tom", "tia"] { _ = writes(scene, name, ["Teacher"]) }
    _ = writes(scene, "eve", ["Employer"])
    tab = scene.applicant.open_tab("/files/{scene.file_id}")
    expect tab.is_visible("Still missing: Community member") and tab.is_visible("2 of 3")
    expect tab.texts(css(".writers small")) == ["Teacher", "Employer", "Spare · Teacher"]
    tab.click("All scholarships")
    expect tab.is_visible("Still missing: Community member") and tab.is_visible("2 of 3")
  })
}

test "one referee who ticks everything leaves two missing" {
  play(() => {
    scene = ann_has_applied()
    _ = writes(scene, "eve", ["Teacher", "Employer", "Community member"])
    tab = scene.applicant.open_tab("/files/{scene.file_id}")
    expect tab.is_visible("Still missing: Employer and Community member")
      and tab.is_visible("1 of 3")
    expect tab.texts(css(".standing p"))
      == ["Another Teacher would help too, since a referee who fits several kinds can move over."]
  })
}

test "no two solid lines cross, in whatever order the referees were named" {
  play(() => {
    scene = ann_has_applied()
    referees: List<(Text, Ticks)> = [
      ("tom", ["Teacher"]),
      ("eve", ["Teacher", "Employer"]),
      ("cal", ["Community member"]),
    ]

    for i in each([0, 1, 2], [0, 2, 1], [1, 0, 2], [1, 2, 0], [2, 0, 1], [2, 1, 0]) {
      _ = writes(scene, referees[i].0, referees[i].1)
    }

    tab = scene.applicant.open_tab("/files/{scene.file_id}")
    expect tab.texts(css(".writers strong")) == ["tom", "eve", "cal"]
    expect has_lines(tab, "counts", [(1, 1), (3, 3), (5, 5)])
  })
}

test "a tick that's struck or set aside fills nothing" {
  (exclusion, holder) = each<(Exclusion, Int?)>(
    (Exclusion { struck: ["Employer"] }, some(0)),
    (Exclusion { struck: ["Teacher"] }, none),
    (Exclusion { is_set_aside: true }, none),
  )

  var db = sample_state()  // Eve has ticked Teacher.
  db.exclusions.put("eves", exclusion)
  file = shown(db, "anns", db.applications.get("anns") else never, in_time)
  expect file.coverage.places[0].holder == holder and file.referees[0].exclusion == exclusion
}

test "an applicant's file shows what doesn't count, and not why or who ruled" {
  play(() => {
    case = usual_case()
    case.dana_rules(case.eves, :strike("Employer"))
    tab = case.scene.applicant.open_tab("/files/{case.scene.file_id}")
    expect tab.is_visible("Still missing: Employer") and tab.is_visible("2 of 3")
    expect tab.is_visible("You still need to ask someone for: Employer.")
    expect tab.texts(css(".referee .badge")) == ["Received", "Received", "Received"]
    expect tab.texts(css(".exclusion"))
      == ["The office struck Employer, so that tick doesn't count."]
    expect tab.texts(css(".writers del")) == ["Employer"]
    expect has_lines(tab, "counts", [(1, 1), (3, 5)]) and has_lines(tab, "fits", [(5, 1)])
    expect not tab.screen().contains("aunt") and not tab.screen().contains("dana")

    case.dana_rules(case.eves, :undo_strike("Employer"))
    case.dana_rules(case.toms, :set_aside)
    expect becomes_true(5s, () => tab.is_visible("Still missing: Employer or Teacher"))
    expect tab.texts(css(".writers small"))
      == ["Teacher, Employer", "Community member", "Set aside · Teacher"]
    expect tab.texts(css(".exclusion"))
      == ["The office set this statement aside, so it doesn't count."]
    expect has_lines(tab, "counts", [(1, 1), (3, 5)]) and has_lines(tab, "fits", [(1, 3)])
  })
}
