import time
import server/scenarios { anonymous }
import ../share/terms { Kind }
import ./account { joined, signed_in }
import ./main { play }

// A scene starts on March 1, so this is open for another 30 days.
pub const usual_terms = Terms {
  title: "Harbor Scholarship",
  summary: "$5,000 toward a first year of college.",
  deadline: time.Date { year: 2027, month: 3, day: 31 },
  kinds: [
    Kind { id: 1, name: "Teacher", hint: "Taught the applicant in the last two years" },
    Kind { id: 2, name: "Employer", hint: "Supervised their paid work" },
    Kind { id: 3, name: "Community member", hint: "Knows them through a club or volunteering" },
  ],
}

test "the office adds a scholarship, and members can see it" with scenarios {
  play(() => {
    (office, ann) = (signed_in("admin"), joined("ann"))
    id = office.send(Server.scholarships.add(usual_terms))
    expect ann.send(Server.scholarships.list())
      == [Scholarship { id, terms: usual_terms, is_open: true }]
    expect ann.send(Server.scholarships.add(usual_terms)) fails e and e.kind is :forbidden
    expect anonymous().send(Server.scholarships.list()) fails e and e.kind is :signed_out
  })
}
