// Scenes run the real main on a simulated network, disk and clock.
import calls { ExportCall }
import tasks
import server/scenarios { Call, Reply, TestClient }
import ./group { lake_group }  // so that stet eval has it

// Starts the server and runs a scene.
pub fn play(scene: fn()) {
  settings: [Str] = [
    "SMTP={scenarios.mail_relay_address("smtp")}",
    "MAIL_FROM=app@example.com",
    "SITE_URL=https://app.example",
  ]

  scenarios.run(main, settings: settings, scene)
}

// Returns what the caller is told when this call is refused.
pub fn refusal<T: Owned>(caller: TestClient, call: ExportCall<T>) -> Text {
  _ = caller.send(call) catch error { return error.message }
  "The call wasn't refused."
}

// Sends these calls at once, and plays the rest of the scene for each order that's tried. The
// replies are in the order of `sent`.
pub fn race(sent: [Call]) -> List<Reply> {
  simulate(only: [], () => tasks.map_index(sent.size, i => sent[i].send()))
}
