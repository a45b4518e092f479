// Scenes run the real main on a simulated network, disk and clock.
import server/scenarios
import ./account { joined }  // so that stet eval has it

// Starts the server and runs a scene. Put any settings that the server needs here, as in "LIMIT=5".
pub fn play(scene: fn()) { play_from([], scene) }

// earlier_disk/ has the data of a release that allowed two things which are now refused.
// - A student, who calls themselves ann, has the address `look_alike`, and leads Physics, May.
// - Ann leads another Physics, May, which is ready for approval. Its topics are "Time series" and
//   the same with two spaces, and its group has that name with a no-break space.
pub fn play_from_earlier_data(scene: fn()) { play_from(earlier_disk, scene) }

const earlier_disk = embed "earlier_disk/"
pub const look_alike = "ann@ex\u{430}mple.com"

fn play_from(files: [(Str, [u8])], scene: fn()) {
  settings: [Str] = [
    "ADMIN_EMAIL=admin@example.com",
    "ADMIN_PASSWORD=a-password",
    "SMTP={scenarios.mail_relay_address("smtp")}",
    "MAIL_FROM=app@example.com",
    "SITE_URL=https://app.example",
  ]

  scenarios.run(main, settings: settings, files: files, scene)
}
