// Scenes run the real main on a simulated network, disk and clock.
import server/rules
import server/scenarios
import ./cast { Cast }  // so that stet eval has it
import ./roles { Role }

// Starts the server and runs a scene. Put any settings that the server needs here, as in "LIMIT=5".
pub fn play(scene: fn()) {
  settings: [Str] = [
    "ADMIN_EMAIL=admin@example.com",
    "ADMIN_PASSWORD=a-password",
    "SMTP={scenarios.mail_relay_address("smtp")}",
    "MAIL_FROM=app@example.com",
    "SITE_URL=https://app.example",
  ]

  scenarios.run(main, settings: settings, other_programs: earlier_release, scene)
}

// Makes someone a coordinator as an earlier release could, even if they have a neighbor.
pub fn save_as_coordinator(id: Str) {
  scenarios.kill()
  expect scenarios.run_command("MEMBER={id}", program: "earlier_release").exit_code == 0
  scenarios.start([])
}

fn earlier_release(_name: Str) -> u8 {
  id = Env.get("MEMBER") else return 2
  _ = {
    with saved_state.Store = database.open(state.store_options) {
      database.change(rules.no_caller(), (_, tx) => {
        members.set_role(edit tx, id, Role.coordinator.rank(), members.allowed_by_app(), database)
      })

      database.close()
    }
  } catch _ {
    return 1
  }

  0
}
