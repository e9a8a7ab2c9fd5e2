// Scenes run the real main on a simulated network, disk and clock.
import server/scenarios
import ./helpers/lab { open_lab }  // so that stet eval has it
import ./helpers/seeds { LoadedRandom }

// Starts the server and runs a scene. Put any settings that the server needs here, as in "LIMIT=5".
pub fn play(scene: fn()) { play_with(main, scene) }

// The same, for a test that chooses an order's seeds, as in helpers/seeds.tests.
pub fn play_with_seeds(scene: fn()) {
  play_with(() => {
    with Random = LoadedRandom() { main() }
  }, scene)
}

// The same, for a server whose data folder starts with these files.
pub fn play_on(saved: [(Str, [u8])], scene: fn()) {
  paths = saved.map(((name, _)) => "data/{name}")
  play_with(main, files: List.filled_by(saved.size, i => (paths[i][..], saved[i].1)), scene)
}

fn play_with(server: concurrent fn() -> u8, files: [(Str, [u8])] = [], scene: fn()) {
  settings: [Str] = [
    "ADMIN_EMAIL=admin@example.com",
    "ADMIN_PASSWORD=a-password",
    "SMTP={scenarios.mail_relay_address("smtp")}",
    "MAIL_FROM=app@example.com",
    "SITE_URL=https://app.example",
  ]

  scenarios.run(server, settings: settings, files: files, scene)
}
