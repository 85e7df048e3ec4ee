import calls { Seen }
import tasks
import test_tabs
import server/scenarios { wait }
import ../share/terms { Kind, Terms }
import ./main { play }
import ./scenes { ann_has_applied, joined, signed_in, usual_terms }
import ./scholarships

with scenarios

test "applying from three tabs at once makes one file" {
  play(() => {
    (scene, bo) = (ann_has_applied(), joined("bo"))
    ids = tasks.map_index(3, _ => bo.send(Server.applications.start(scene.scholarship_id)))
    expect Set.of(ids).size == 1 and bo.send(Server.applications.mine()).size == 1
  })
}

test "nobody else can open a file as their own, and the office can't apply" {
  play(() => {
    scene = ann_has_applied()
    for other in [joined("bo"), copy scene.office] {
      expect other.send(Server.applications.one(scene.file_id)) fails e and e.kind is :not_found
    }

    expect scene.office.send(Server.applications.start(scene.scholarship_id)) fails e
      and e.message == "People in the office can't apply."
  })
}

test "nobody applies after the deadline, unless the office extends it" with test_tabs {
  play(() => {
    (scene, bo) = (ann_has_applied(), joined("bo"))
    scene.pass_deadline()
    expect not bo.open_tab("/").is_visible("Apply for Harbor Scholarship")
    expect bo.send(Server.applications.start(scene.scholarship_id)) fails e
      and e.message == "The deadline for this scholarship has passed."
    scene.set_terms(usual_terms)
    _ = bo.send(Server.applications.start(scene.scholarship_id))
  })
}

test "once someone has applied, the requirements and the scholarship stay" with test_tabs {
  play(() => {
    scene = ann_has_applied()
    expect scene.set_terms(Terms { ..usual_terms, kinds: [Kind { id: 1, name: "Coach" }] }) fails e
      and e.message == "Someone has applied, so the references required can't be changed."
    expect scene.office.send(
      Server.scholarships.delete(scene.scholarship_id, Seen.of(usual_terms))
    ) fails e and e.message == "Someone has applied, so this scholarship can't be deleted."

    tab = scene.office.open_tab("/office/{scene.scholarship_id}/edit")
    expect tab.is_disabled("Name of kind 1") and not tab.is_visible("Delete this scholarship")
  })
}

test "if someone applies while the office is editing, the rest can still be saved" with test_tabs {
  play(() => {
    office = signed_in("admin")
    id = office.send(Server.scholarships.add(usual_terms))
    tab = office.open_tab("/office/{id}/edit")
    tab.type("Title", "Dock Scholarship")
    tab.type("Name of kind 1", "Coach")
    _ = joined("ann").send(Server.applications.start(id))
    wait(5s)
    expect tab.value("Name of kind 1") == "Teacher"
    tab.click("Save")
    expect office.send(Server.scholarships.one(id)).terms
      == Terms { ..usual_terms, title: "Dock Scholarship" }
  })
}

test "a member applies, and sees that everything is missing" with test_tabs {
  play(() => {
    kinds: List<Kind> = [Kind { id: 1, name: "Teacher", count: 2 }, Kind { id: 2, name: "Coach" }]
    _ = signed_in("admin").send(Server.scholarships.add(Terms { ..usual_terms, kinds }))
    tab = joined("bo").open_tab("/")
    tab.click("Apply for Harbor Scholarship")
    expect tab.is_visible("Still missing: Teacher × 2 and Coach") and tab.is_visible("0 of 3")
    tab.click("All scholarships")
    expect tab.is_visible("0 of 3") and not tab.is_visible("Apply for Harbor Scholarship")
  })
}
