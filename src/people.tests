import tasks
import test_tabs { css }
import server/scenarios { TestClient, anonymous, checkpoint, start, wait }
import ./applications
import ./main { play, restart_with_role }
import ./office
import ./people
import ./reset
import ./roles { Role }
import ./scenes {
  address_of, ann_has_applied, asks, id_of, invited, joined, mailed_code, mails_to, saved_as,
  signed_in, usual_case,
}
import ./statements

test "an admin invites someone as staff, demotes them, and disables them"
    with scenarios, test_tabs {
  play(() => {
    (office, since) = (signed_in("admin").open_tab("/account"), checkpoint())
    office.click("People")
    office.type("Their name", "ann")
    office.type("Their email", "ann@example.com")
    office.type("Their role", "staff")
    office.click("Invite")
    anonymous().send(Server.reset.set_password(mailed_code("ann", since), "a-password"))

    ann = signed_in("ann")
    expect ann.send(Server.people.list()).size == 2
    office.click("Change ann@example.com")
    office.click("Make member")
    office.click("Change role")
    expect ann.send(Server.people.list()) fails e and e.kind is :forbidden
    office.click("Change ann@example.com")
    office.click("Disable")
    expect ann.send(Server.people.list()) fails e and e.kind is :signed_out
  })
}

test "an invitation can be corrected or withdrawn, but only until it's accepted" with scenarios {
  play(() => {
    admin = signed_in("admin")
    admin.send(Server.people.invite("Anne", "anne@example.com", :member))
    admin.send(Server.people.withdraw(id_of(admin, "anne")))
    admin.send(Server.people.invite("Anne", "ann@example.com", :member))
    expect admin.send(Server.people.list()).map(it => it.name) == ["Admin", "Anne"]

    wait(20s)  // so that the first link has been mailed
    (ann, id) = invited("ann")
    expect admin.send(Server.people.invite("Annie", "ann@example.com", :member)) fails e
      and e.code == "taken"
    expect admin.send(Server.people.withdraw(id)) fails e and e.code == "in_use"
    expect ann.send(Server.account.me()).name == "ann"
  })
}

test "someone who accepts an invitation gets the requests to their address" with scenarios {
  play(() => {
    id = asks(ann_has_applied(), "tom")
    expect invited("tom").0.send(Server.statements.invitations()).map(it => it.id) == [id]
  })
}

test "an invitee who has a profile from an earlier release keeps it" {
  var db = State {}
  db.profiles.insert("ann", Profile("Ann", "ann@example.com"))
  db.invitees.insert("ann", "Annie")
  accept_invitation(edit db, "ann", "ann@example.com")
  expect account.name_of(db, "ann") == "Ann" and db.invitees.size() == 0
}

test "staff can't give a role, or change their equals or an admin" with scenarios {
  play(() => {
    ((ann, _), _) = (invited("ann", :staff), invited("bo", :staff))
    inviting = Server.people.invite("cy", "cy@example.com", :staff)
    expect ann.send(inviting) fails e and e.kind is :forbidden
    for person in ann.send(Server.people.list()) {
      expect ann.send(Server.people.set_disabled(person.id, true)) fails e and e.kind is :forbidden
    }
  })
}

test "an admin can disable another, even the first, but not themselves" with scenarios {
  play(() => {
    ((ann, ann_id), first) = (invited("ann", :admin), signed_in("admin"))
    ann.send(Server.people.set_disabled(id_of(ann, "admin"), true))
    expect first.send(Server.people.list()) fails e and e.kind is :signed_out
    expect ann.send(Server.people.set_disabled(ann_id, true)) fails e and e.kind is :forbidden
  })
}

// ## Applicants and the office

fn role_of(admin: TestClient, name: Str) -> Role? {
  admin.send(Server.people.list()).first_where(it => it.email == address_of(name))?.role
}

const has_applied =
  "Someone with that mailbox has applied for a scholarship, so they can't be staff or an admin."

const is_in_office =
  "Your mailbox has an account in the office, or an invitation to one, so you can't apply."

test "no address of an applicant's is let into the office, though their referee is" with scenarios {
  (role, is_closed) = (each(Role.staff, :admin), each(false, true))
  play(() => {
    scene = usual_case().scene
    admin = scene.office
    if is_closed { scene.pass_deadline() }
    expect admin.send(Server.people.set_role(id_of(admin, "ann"), role)) fails e
      and e.message == has_applied
    expect role_of(admin, "ann") == Role.member

    since = checkpoint()
    expect invited("ann+desk", role) fails e and e.message == has_applied
    expect mails_to("ann+desk", since).is_empty()
    expect role_of(admin, "ann+desk") is none

    (_, desk_id) = invited("ann+desk")
    expect admin.send(Server.people.set_role(desk_id, role)) fails e and e.message == has_applied
    admin.send(Server.people.set_role(id_of(admin, "tom"), role))
    expect role_of(admin, "tom") == role
  })
}

test "no address of someone in the office can apply, until they're made a member" with scenarios {
  play(() => {
    (scene, since) = (ann_has_applied(), checkpoint())
    (admin, applying) = (scene.office, Server.applications.start(scene.scholarship_id))
    admin.send(Server.people.invite("Dana", "dana@example.com", :staff))
    (dana, id) = (joined("dana+me"), id_of(admin, "dana"))
    expect dana.send(applying) fails e and e.message == is_in_office
    anonymous().send(Server.reset.set_password(mailed_code("dana", since), "a-password"))
    expect dana.send(applying) fails e and e.message == is_in_office
    admin.send(Server.people.set_disabled(id, true))
    expect dana.send(applying) fails e and e.message == is_in_office

    admin.send(Server.people.set_disabled(id, false))
    admin.send(Server.people.set_role(id, :member))
    _ = dana.send(applying)
    expect admin.send(Server.people.set_role(id, :staff)) fails e and e.message == has_applied
  })
}

test "when an application races a promotion or an invitation, just one of them wins"
    with scenarios {
  is_invitation = each(false, true)
  play(() => {
    (scene, bo) = (ann_has_applied(), joined("bo"))
    letting_in = if is_invitation {
      Server.people.invite("Bo", "bo+desk@example.com", :staff)
    } else {
      Server.people.set_role(id_of(scene.office, "bo"), :staff)
    }

    simulate(only: [], () => {
      replies = tasks.map_index(2, i => if i == 0 {
        bo.post_call(Server.applications.start(scene.scholarship_id))
      } else {
        scene.office.post_call(letting_in)
      })

      is_applicant = replies[0].status() == 200
      expect replies.map(it => it.status()) == if is_applicant { [200, 400] } else { [403, 200] }
      expect is_applicant != bo.send(Server.applications.mine()).is_empty()
      expect is_applicant != scene.office.send(Server.people.list()).any(it => it.role is :staff)
    })
  })
}

test "an applicant whom older data has in the office can be demoted or disabled, but not raised"
    with scenarios {
  play(() => {
    admin = usual_case().scene.office
    id = id_of(admin, "ann")
    restart_with_role(id, :admin)
    admin.send(Server.people.set_role(id, :staff))
    expect admin.send(Server.people.set_role(id, :admin)) fails e and e.message == has_applied
    for is_disabled in [true, false] { admin.send(Server.people.set_disabled(id, is_disabled)) }
    expect role_of(admin, "ann") == Role.staff

    admin.send(Server.people.set_role(id, :member))
    expect admin.send(Server.people.set_role(id, :staff)) fails e and e.message == has_applied
  })
}

test "an older invitation of an applicant to the office isn't sent again" with scenarios {
  play(() => {
    admin = ann_has_applied().office
    admin.send(Server.people.invite("Ann", "ann+desk@example.com", :member))
    restart_with_role(id_of(admin, "ann+desk"), :admin)
    expect invited("ann+desk", each(:staff, :admin)) fails e and e.message == has_applied
  })
}

test "ADMIN_EMAIL still adds an admin at an applicant's mailbox, whose own file is sealed"
    with scenarios {
  play(() => {
    scene = usual_case().scene
    start(["ADMIN_EMAIL=ann+admin@example.com"])
    rescuer = signed_in("ann+admin")
    expect rescuer.send(Server.account.me()).is_admin
    expect rescuer.send(Server.office.dossier(scene.file_id)).letters.is_empty()
  })
}

test "the People screen shows who has applied, and says why they can't join the office"
    with scenarios, test_tabs {
  play(() => {
    (scene, _) = (usual_case().scene, invited("ann+desk"))
    tab = scene.office.open_tab("/people")
    expect tab.texts(css("tbody .two-lines span"))
      == ["Admin", "ann", "ann+desk", "cal", "dana", "eve", "tom"]
    expect tab.texts(css("tbody tr")).map(row => row.contains("Has applied"))
      == [false, true, true, false, false, false, false]

    if each(false, true) {
      tab.type("Their name", "Ann")
      tab.type("Their email", "ann+office@example.com")
      tab.type("Their role", "staff")
      tab.click("Invite")
    } else {
      tab.click("Change ann@example.com")
      tab.click("Make staff")
      tab.click("Change role")
    }

    expect tab.is_visible(has_applied)
  })
}

test "someone whose mailbox is in the office is told why they can't apply"
    with scenarios, test_tabs {
  play(() => {
    _ = ann_has_applied()
    tab = joined("admin+me").open_tab("/")
    tab.click("Apply for Harbor Scholarship")
    expect tab.is_visible(is_in_office)
  })
}

// ## Against a plain model

// Bo has two accounts, and may be invited to a third.
const at_home = "bo@müller.example"
const at_school = "bo+school@xn--mller-kva.example"
const at_work = "Bo+desk@müller.example"
const at_work_as_saved = "Bo+desk@xn--mller-kva.example"

type Move = apply | promote | demote | disable | invite | withdraw

// Each move has to succeed exactly when NOTES.md allows it.
test "in whatever order moves come, no mailbox is both an applicant and in the office"
    with scenarios {
  set_time_limit(5m)
  moves = [each(Move.all), each(Move.all), each(Move.all)]
  play(() => {
    (scene, bo, _) = (ann_has_applied(), saved_as(at_home), joined(at_school))
    (admin, id) = (scene.office, id_of(scene.office, at_school))
    var is_applicant = false, is_staff = false, is_invited = false
    for move in moves {
      if move is :withdraw and not is_invited { continue }
      reply = match move {
        :apply => bo.post_call(Server.applications.start(scene.scholarship_id))
        :promote => admin.post_call(Server.people.set_role(id, :staff))
        :demote => admin.post_call(Server.people.set_role(id, :member))
        :disable => admin.post_call(Server.people.set_disabled(id, true))
        :invite => admin.post_call(Server.people.invite("Bo", at_work, :admin))
        :withdraw => admin.post_call(Server.people.withdraw(id_of(admin, at_work_as_saved)))
      }

      expect reply.status() == match move {
        :apply if is_staff or is_invited => 403
        :promote | :invite if is_applicant => 400
        else => 200
      }

      if reply.status() != 200 { continue }
      match move {
        :apply => is_applicant = true
        :promote | :demote => is_staff = move is :promote
        :invite | :withdraw => is_invited = move is :invite
        :disable => {}
      }
    }

    office = admin.send(Server.people.list()).filter(it => it.role is not :member)
    expect bo.send(Server.applications.mine()).is_empty() or office.size == 1
  })
}
