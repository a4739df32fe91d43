// Scenes run the real main on a simulated network, disk and clock. petitions.tests has examples.
import server/scenarios
import ./helpers { joined }  // so that stet eval has it

// Starts the server and runs a scene. Put any settings that the server needs here, as in "LIMIT=5".
pub fn play(files: [(Str, [u8])] = [], autostart: Bool = true, scene: fn()) {
  settings: [Str] = [
    "ADMIN_EMAIL=admin@example.com",
    "ADMIN_PASSWORD=a-password",
    "SMTP={scenarios.mail_relay_address("smtp")}",
    "MAIL_FROM=app@example.com",
    "SITE_URL=https://app.example",
  ]

  scenarios.run(main, autostart: autostart, settings: settings, files: files, scene)
}

// Like `play`, with no settings for mail. Nobody but the admin can sign in.
pub fn play_without_mail(more: [Str], scene: fn()) {
  settings: [Str] = ["ADMIN_EMAIL=admin@example.com", "ADMIN_PASSWORD=a-password"]
  scenarios.run(main, settings: settings + more, scene)
}
