// Scenes run the real main on a simulated network, disk and clock.
import server/rules
import server/scenarios
import ./testing/accounts { invited }  // so that stet eval has it

// Starts the server and runs a scene.
pub fn play(scene: fn()) {
  settings: [Str] = [
    "ADMIN_EMAIL=admin@example.com",
    "ADMIN_PASSWORD=a-password",
    "SMTP={scenarios.mail_relay_address("smtp")}",
    "MAIL_FROM=app@example.com",
    "SITE_URL=https://app.example",
  ]

  scenarios.run(main, settings: settings, other_programs: _ => forget_inviters(), scene)
}

// Leaves a stopped server's data as a release that didn't save who sent invitations would have.
fn forget_inviters() -> u8 {
  with saved_state.Store = database.open(state.store_options) {
    database.change(rules.no_caller(), (db, _) => db.inviters.clear())
  } catch e {
    panic("{e}")
  }

  0
}
