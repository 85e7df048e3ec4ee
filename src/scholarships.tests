import test_tabs { css }
import time
import server/scenarios { anonymous, wait }
import ./main { play }
import ./scenes { joined, signed_in, usual_terms }

test "the office adds a scholarship, and members can see it" with scenarios {
  play(() => {
    (office, ann) = (signed_in("admin"), joined("ann"))
    id = office.send(Server.scholarships.add(usual_terms))
    expect ann.send(Server.scholarships.list())
      == [ShownScholarship { id, terms: usual_terms, is_open: true, has_applicants: false }]
    expect ann.send(Server.scholarships.add(usual_terms)) fails e and e.kind is :forbidden
    expect anonymous().send(Server.scholarships.list()) fails e and e.kind is :signed_out
  })
}

test "a scholarship is open until its deadline has ended everywhere" {
  noon_next_day = time.parse("2027-04-01T12:00:00Z") else never
  expect usual_terms.is_open(noon_next_day - 1ms) and not usual_terms.is_open(noon_next_day)
  far_off = Terms { ..usual_terms, deadline: time.Date { year: 9999, month: 12, day: 31 } }
  expect far_off.is_open(noon_next_day)
}

test "an edit or a deletion from a screen that's behind is refused" with scenarios {
  play(() => {
    office = signed_in("admin")
    id = office.send(Server.scholarships.add(usual_terms))
    _ = office.send(Server.scholarships.update(id, Edit.of(usual_terms, Terms {
      ..usual_terms,
      title: "Dock",
    })))

    late_edit = Edit.of(usual_terms, Terms { ..usual_terms, title: "Pier" })
    expect office.send(Server.scholarships.update(id, late_edit)) fails e
      and e.code == "changed_elsewhere"
    expect office.send(Server.scholarships.delete(id, Seen.of(usual_terms))) fails e
      and e.code == "changed_elsewhere"
  })
}

// ## Through the page

test "the office sets up a scholarship, and is told of its mistakes" with scenarios, test_tabs {
  play(() => {
    tab = signed_in("admin").open_tab("/")
    tab.click("New scholarship")
    tab.type("Title", "Music Award")
    tab.type("Deadline", "2027-02-20")
    tab.type("Name of kind 2", "teacher ")
    tab.click("Publish")
    expect tab.is_visible("List 1 to 6 kinds of reference, each with a different name.")

    tab.type("Name of kind 2", "Conductor")
    tab.click("Publish")
    expect tab.is_visible("That date has already passed.")

    tab.type("Deadline", "2027-03-04")
    tab.type("How many of kind 1", "2")
    tab.click("Remove kind 3")
    tab.click("Publish")
    tab.visit("/")
    expect tab.texts(css(".scholarship .kinds li")) == ["Teacher × 2", "Conductor"]
    expect tab.texts(css(".deadline")) == ["Due Mar 4, 2027 · 3 days left"]
  })
}

test "the office edits a scholarship, and then deletes it" with scenarios, test_tabs {
  play(() => {
    office = signed_in("admin")
    id = office.send(Server.scholarships.add(usual_terms))
    tab = office.open_tab("/office/{id}/edit")
    tab.click("Add a kind")
    tab.type("Name of kind 4", "Coach")
    tab.click("Save")
    expect office.send(Server.scholarships.one(id)).terms.kinds[3].name == "Coach"

    tab.visit("/office/{id}/edit")
    tab.click("Delete this scholarship")
    tab.click("Delete")
    expect tab.address() == "/" and tab.is_visible("No scholarships are on offer yet.")
  })
}

test "the nearest deadline is listed first, and closed scholarships last"
    with scenarios, test_tabs {
  play(() => {
    office = signed_in("admin")
    for day in [1, 20, 2, 5, 6] {
      deadline = time.Date.of(2027, 3, day) else never
      _ = office.send(Server.scholarships.add(Terms { ..usual_terms, deadline }))
    }

    wait(96h)
    expect joined("ann").open_tab("/").texts(css(".deadline")) == [
      "Due Mar 5, 2027 · last day",
      "Due Mar 6, 2027 · 1 day left",
      "Due Mar 20, 2027 · 15 days left",
      "Closed Mar 2, 2027",
      "Closed Mar 1, 2027",
    ]
  })
}
