// Scenes run the real main on a simulated network, disk and clock. helpers.tests has their steps.
import server/scenarios
import ./helpers { joined }  // so that stet eval has it

// Starts the server and runs a scene. With any other parameter, stet eval wouldn't use this.
pub fn play(scene: fn()) { play_with(scene) }

// Unless the server `has_mail`, nobody but the admin can sign in.
pub fn play_with(
  has_mail: Bool = true,
  more_settings: [Str] = [],
  files: [(Str, [u8])] = [],
  autostart: Bool = true,
  scene: fn(),
) {
  admin: [Str] = ["ADMIN_EMAIL=admin@example.com", "ADMIN_PASSWORD=a-password"]
  mail: [Str] = [
    "SMTP={scenarios.mail_relay_address("smtp")}",
    "MAIL_FROM=app@example.com",
    "SITE_URL=https://app.example",
  ]

  settings = if has_mail { admin + mail + more_settings } else { admin + more_settings }
  scenarios.run(main, autostart: autostart, settings: settings, files: files, scene)
}
