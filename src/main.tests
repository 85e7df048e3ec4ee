// Scenes run the real main on a simulated network, disk and clock.
import server/rules
import server/scenarios { anonymous, run_command, send_sigterm, start_build }
import ./account
import ./reset
import ./roles { Role }
import ./scenes { joined, signed_in }  // `joined` is here so that stet eval has it.

// Starts the server and runs a scene, with an admin and a relay that takes every mail. stet eval
// uses this too, as long as the scene is its only parameter.
pub fn play(scene: fn()) { play_without([], scene) }

fn play_without(unset: [Str], scene: fn()) {
  settings: [Str] = [
    "ADMIN_EMAIL=admin@example.com",
    "ADMIN_PASSWORD=a-password",
    "SMTP={scenarios.mail_relay_address("smtp")}",
    "MAIL_FROM=app@example.com",
    "SITE_URL=https://app.example",
  ]

  scenarios.run(
    main,
    settings: settings.filter(it => not unset.has(it.cut('=').0)),
    other_programs: _ => save_role_unchecked() catch _ { 1 },
    scene,
  )
}

// Restarts the server on data in which this account has this role. An earlier release would save
// that even for an applicant.
pub fn restart_with_role(id: Str, role: Role) {
  send_sigterm()
  expect run_command("{id} {role.name}", program: "earlier-release").exit_code == 0
  start_build(1, [])
}

fn save_role_unchecked() -> u8 {
  [id, role_name] = Env.args() else never
  role = Role.from_name(role_name) else never
  with saved_state.Store = database.open(state.store_options) {
    database.change(rules.no_caller(), (_, tx) => {
      members.set_role(edit tx, id, role.rank(), members.allowed_by_app(), database)
    })

    database.close()
  }

  0
}

test "without MAIL_FROM the admin can sign in, and what needs a mail is refused" with scenarios {
  play_without(["MAIL_FROM"], () => {
    (admin, refusal) = (signed_in("admin"), "This site can't send email yet.")
    expect admin.send(Server.account.me()).is_admin
    joining = Server.account.join("Ann", "ann@example.com", "a-password", none)
    expect anonymous().send(joining) fails e and e.message == refusal
    expect admin.send(Server.people.invite("Ann", "ann@example.com", :member)) fails e
      and e.message == refusal
    expect anonymous().send(Server.reset.send_link("admin@example.com")) fails e
      and e.message == refusal
  })
}
