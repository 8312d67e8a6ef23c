// Helpers for the tests that run the real main on a simulated machine.
import server/scenarios { main_host, read_file, wait }
import ./controller { Controller }
import ./samples { in_brief }

// Puts what the controller has written on the machine's disk, in place.
pub fn publish(name: Str, writer: Controller) {
  main_host().edit_disk(disk => disk.files[name] = writer.file)
}

// Returns a ring's history in brief, as in "1/0 gap:3 restart:1>2 2/1".
pub fn history_of(name: Str) -> Text { briefly(read_file("h/{name}.jsonl") else "") }

pub fn briefly(lines: Str) -> Text {
  lines.lines().map(line => in_brief(line) catch e { panic("{line}: {e}") }).join(" ")
}

// Has the controller write this many records at each tick.
pub fn write_steadily(
  name: Str,
  edit writer: Controller,
  records: Int,
  tick: Duration,
  ticks: Int,
) {
  for _ in 0..ticks {
    writer.write(records)
    publish(name, writer)
    wait(tick)
  }
}

// What `history_of` returns if the first run's first records were all copied.
pub fn unbroken(count: Int) -> Text { List.filled_by(count, i => "1/{i}").join(" ") }
