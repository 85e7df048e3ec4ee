// Scenes run the real main on a simulated network, disk and clock.
import server/rules
import server/scenarios { run_command, send_sigterm, start_build }
import ./roles { Role }
import ./scenes { joined, signed_in }  // so that stet eval has them

// Starts the server and runs a scene, with an admin and a relay that takes every mail.
pub fn play(scene: fn()) {
  settings: [Str] = [
    "ADMIN_EMAIL=admin@example.com",
    "ADMIN_PASSWORD=a-password",
    "SMTP={scenarios.mail_relay_address("smtp")}",
    "MAIL_FROM=app@example.com",
    "SITE_URL=https://app.example",
  ]

  scenarios.run(
    main,
    settings: settings,
    other_programs: _ => save_role_unchecked() catch _ { 1 },
    scene,
  )
}

// Restarts the server on data in which this account has this role. An earlier release would save
// that even for an applicant.
pub fn restart_with_role(id: Str, role: Role) {
  send_sigterm()
  expect run_command("{id} {role.name}", program: "earlier-release").exit_code == 0
  start_build(1, [])
}

fn save_role_unchecked() -> u8 {
  [id, role_name] = Env.args() else never
  role = Role.from_name(role_name) else never
  with saved_state.Store = database.open(state.store_options) {
    database.change(rules.no_caller(), (_, tx) => {
      members.set_role(edit tx, id, role.rank(), members.allowed_by_app(), database)
    })

    database.close()
  }

  0
}
