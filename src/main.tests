// Scenes run the real main on a simulated network, disk and clock.
import tasks
import server/scenarios { Call, Reply, set_disk_fault, wait }
import ./helpers { joined }  // so that stet eval has it

// Starts the server and runs a scene. Put any settings that the server needs here, as in "LIMIT=5".
pub fn play(scene: fn()) { play_from([], scene) }

// The disk starts with these files.
pub fn play_from(files: [(Str, [u8])], scene: fn()) {
  settings: [Str] = [
    "ADMIN_EMAIL=admin@example.com",
    "ADMIN_PASSWORD=a-password",
    "SMTP={scenarios.mail_relay_address("smtp")}",
    "MAIL_FROM=app@example.com",
    "SITE_URL=https://app.example",
  ]

  scenarios.run(main, settings: settings, files: files, scene)
}

// Sends the calls together, and returns their replies. A simulation only has time for a few orders,
// so this runs one for each order of sending. The calls set off at one moment, or else each arrives
// while a slow disk is still saving the one before it.
pub fn race(calls: [Call]) -> List<Reply> {
  var turns = List<Int>()
  for turn in 0..calls.size { turns.insert(each(0..turn + 1), turn) }
  gap = each(0ms, 20ms)
  if gap > 0ms { set_disk_fault(:slow(100ms)) }
  sent = simulate(only: [], () => tasks.map_index(calls.size, at => {
    wait(gap * at)
    (turns[at], calls[turns[at]].send())
  }))

  set_disk_fault(:ok)
  sent.sorted_by(it => it.0).map(it => copy it.1)
}
