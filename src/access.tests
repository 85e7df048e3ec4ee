import calls { Edit, Seen }
import server/access_test { Customer }
import server/scenarios { TestClient, anonymous, checkpoint, wait }
import server/two_worlds { Worlds }
import ./applications
import ./finding
import ./main { play, restart_with_role }
import ./office
import ./people
import ./referees
import ./reset
import ./rulings
import ./scenes {
  Scene, address_of, ann_has_applied, april, as_teacher, asks, dock_terms, id_of, invited, joined,
  mailed_code, new_file, nomination_of, signed_in, usual_terms, writes,
}
import ./scholarships
import ./state { Ruling }
import ./statements { Reference }

// This fails if a user can see or change what's another's, or use what's only for staff. It finds
// each export by itself. What's meant to be shared is listed.
test "each route keeps users apart" with scenarios {
  set_time_limit(5m)
  access_test.run(play, set_up_users, [
    :shared("/_calls/account/join"),
    :shared("/_calls/reset/*"),
    :shared("/_calls/scholarships/list"),
    :shared("/_calls/scholarships/one"),
    :shared_input("/_calls/applications/start", "scholarship_id"),
  ])
}

// The test above lets a `:shared` route send anything. This one plays a scene twice, changing only
// a secret, and fails if any route then sends an outsider something different.
test "only staff can tell what a member's email address is" with scenarios {
  set_time_limit(5m)
  two_worlds.run(play, worlds => {
    (admin, (bo, _)) = (signed_in("admin"), invited("bo"))
    _ = worlds.secretly_either(
      owner: admin,
      outsiders: [bo, anonymous()],
      () => admin.post_call(Server.people.invite("Ann", "ann@example.com", :member)),
      () => admin.post_call(Server.people.invite("Ann", "amy@example.com", :member)),
    )
  })
}

// ## What a statement says

type Secret = first_statement | revision

test "an applicant and another referee can't tell what a complete file says" with scenarios {
  set_time_limit(5m)
  secret = each(Secret.all)
  two_worlds.run(play, worlds => {
    scene = ann_has_applied()
    eve = all_but_a_teacher_write(scene)
    toms_words_are_hidden(edit worlds, scene, secret, [copy scene.applicant, eve, anonymous()])
  })
}

test "nor can an applicant who is in the office, by either of their accounts" with scenarios {
  set_time_limit(5m)
  secret = each(Secret.all)
  two_worlds.run(play, worlds => {
    scene = ann_has_applied()
    _ = all_but_a_teacher_write(scene)
    (second_account, second_id) = invited("ann+office")
    restart_with_role(id_of(scene.office, "ann"), :admin)
    restart_with_role(second_id, :staff)
    toms_words_are_hidden(edit worlds, scene, secret, [copy scene.applicant, second_account])
  })
}

test "not even the office can tell what an incomplete file says" with scenarios {
  set_time_limit(5m)
  secret = each(Secret.all)
  two_worlds.run(play, worlds => {
    scene = ann_has_applied()
    (eve, _) = writes(scene, "eve", ["Employer", "Community member"])
    toms_words_are_hidden(edit worlds, scene, secret, [
      copy scene.applicant,
      copy scene.office,
      eve,
    ])
  })
}

// Returns one of the two referees.
fn all_but_a_teacher_write(scene: Scene) -> TestClient {
  _ = writes(scene, "cal", ["Community member"])
  writes(scene, "eve", ["Employer"]).0
}

// Tom writes as Ann's teacher, kindly in one world and harshly in the other.
fn toms_words_are_hidden(
  edit worlds: Worlds,
  scene: Scene,
  secret: Secret,
  outsiders: [TestClient],
) {
  (tom, id) = (joined("tom"), asks(scene, "tom"))
  (slow_id, other_file_id) = (asks(scene, "slow"), bos_readable_file(scene.office))
  wait(24h)  // so that a reminder can be sent
  earlier = Reference { ticks: ["Employer"], text: "I hardly know her." }
  harsh = Reference { ..as_teacher, text: "I can't recommend her, for several reasons." }
  if secret is :revision { tom.send(Server.statements.send(id, earlier)) }
  _ = match secret {
    :first_statement => worlds.secretly_either(
      owner: tom,
      outsiders: outsiders,
      () => tom.post_call(Server.statements.send(id, as_teacher)),
      () => tom.post_call(Server.statements.send(id, harsh)),
    )
    :revision => worlds.secretly_either(
      owner: tom,
      outsiders: outsiders,
      () => tom.post_call(Server.statements.revise(id, Edit.of(earlier, as_teacher))),
      () => tom.post_call(Server.statements.revise(id, Edit.of(earlier, harsh))),
    )
  }

  scene.applicant.send(Server.referees.remind(slow_id))
  scene.applicant.send(Server.referees.withdraw(slow_id))

  for i, outsider in outsiders {
    tries_office_work(scene, outsider, "guest{i}", other_file_id)
  }

  // This phrase is in Tom's statement in one world.
  for outsider in outsiders {
    _ = outsider.post_call(Server.finding.find(scene.scholarship_id, "can't recommend"))
  }

  // These refusals are compared too. The first call guesses Tom's words, and is right in one world.
  for outsider in outsiders {
    _ = outsider.post_call(Server.statements.revise(id, Edit.of(as_teacher, earlier)))
    _ = outsider.post_call(Server.office.mark_read(scene.file_id, Seen.of([])))
    _ = outsider.post_call(Server.referees.remind(id))
    _ = outsider.post_call(Server.referees.withdraw(id))
  }
}

// Returns the id of a file that anyone in the office may read.
fn bos_readable_file(office: TestClient) -> Text {
  bos = new_file(office, joined("bo"), dock_terms)
  _ = writes(bos, "tia", ["Teacher"])
  bos.file_id
}

// two_worlds can't make up arguments for these calls. The first three succeed for the office.
fn tries_office_work(scene: Scene, outsider: TestClient, guest: Str, file_id: Str) {
  version = scene.office.send(Server.office.dossier(file_id)).version
  _ = outsider.post_call(Server.office.mark_read(file_id, Seen.of(version)))
  _ = outsider.post_call(Server.rulings.make(file_id, :give_time(april(10)), "Illness"))

  inviting = Server.people.invite(guest, address_of(guest), :member)
  scene.office.send(inviting)
  _ = outsider.post_call(Server.people.withdraw(id_of(scene.office, guest)))

  wait(20s)  // so that the first link has been mailed
  since = checkpoint()
  scene.office.send(inviting)
  outsider.send(Server.reset.set_password(mailed_code(guest, since), "a-password"))
}

// ## Why the office ruled

test "no referee can tell a ruling's reason, nor its applicant, even from the office"
    with scenarios {
  set_time_limit(5m)
  two_worlds.run(play, worlds => {
    scene = ann_has_applied()
    (eve, eves) = writes(scene, "eve", ["Employer"])
    (second_account, second_id) = invited("ann+office")
    restart_with_role(second_id, :admin)
    (slow_id, other_file_id) = (asks(scene, "slow"), bos_readable_file(scene.office))
    wait(24h)  // so that a reminder can be sent
    ruling = Ruling.on_statement(eves, :strike("Employer"))
    _ = worlds.secretly_either(
      owner: scene.office,
      outsiders: [copy scene.applicant, copy second_account, eve, anonymous()],
      () => scene.office.post_call(Server.rulings.make(scene.file_id, ruling, "She is Ann's aunt")),
      () => scene.office.post_call(Server.rulings.make(scene.file_id, ruling, "Unpaid work")),
    )

    scene.applicant.send(Server.referees.remind(slow_id))
    scene.applicant.send(Server.referees.withdraw(slow_id))
    tries_office_work(scene, second_account, "guest", other_file_id)
    _ = second_account.post_call(Server.rulings.make(scene.file_id, ruling, "She is Ann's aunt"))
  })
}

// ## The users whom each route has to keep apart

// List what a lower role may use after `except`, so that a route that's added later is refused too.
const only_for_admins = """
  /_calls/people/* except /_calls/people/list /_calls/people/invite /_calls/people/withdraw
  /_calls/people/set_disabled
  """

// This is called for each of two users, on one server. If the test can't make an export work, it
// prints a line to add here, and a release waits for that.
fn set_up_users(name: Str) -> Customer {
  (user, signed_out, admin) = (joined(name), joined("old-{name}"), signed_in("admin"))
  expect signed_out.post("/_calls/sign_out", "").status() == 204
  ((clerk, _), (leaver, leaver_id)) =
    (invited("clerk-{name}", :staff), invited("left-{name}", :staff))

  // The test would otherwise only try these roles on an applicant, who can't have them.
  (_, recruit_id) = invited("recruit-{name}")
  admin.send(Server.people.set_role(recruit_id, :admin))
  admin.send(Server.people.set_role(recruit_id, :staff))

  scholarship_id = admin.send(Server.scholarships.add(usual_terms))
  file_id = user.send(Server.applications.start(scholarship_id))
  (referee, slow) = (joined("ref-{name}"), joined("slow-{name}"))
  user.send(Server.referees.ask(file_id, nomination_of("ref-{name}")))
  user.send(Server.referees.ask(file_id, nomination_of("slow-{name}")))
  request_id = copy referee.send(Server.statements.invitations())[0].id
  referee.send(Server.statements.send(request_id, Reference {
    ticks: ["Teacher"],
    text: "About {name}",
  }))

  wait(24h)  // so that a reminder can be sent
  Customer {
    people: [user, referee, slow],
    staff: [copy admin, copy clerk],  // They may see every user's data.
    staff_only: [
      "/_calls/people/*", "/_calls/office/*", "/_calls/rulings/*", "/_calls/scholarships/add",
      "/_calls/scholarships/update", "/_calls/scholarships/delete", "/_calls/finding/*",
    ],
    refused: [(signed_out, "/_calls/account/me"), (clerk, only_for_admins)],
    leavers: [(leaver, admin.new_call(Server.people.set_disabled(leaver_id, true)))],
  }
}
