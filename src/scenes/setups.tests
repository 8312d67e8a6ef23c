// Situations that tests in several files start from.
import server/scenarios { write_file }
import ../controller { Controller }
import ./site { copy_from, copy_in_parts, copy_once, lines_in }

pub fn write_speeds(edit writer: Controller, speeds: [Str]) {
  for speed in speeds {
    writer.write_part(writer.slot_size, copy "rpm={speed}".bytes)
  }
}

pub const before_reuse = "1/0 restart:1>2 2/0 2/1 2/2"

// Has `before_reuse` copied, and returns a controller that has just taken run 2 again.
pub fn lose_copied_run() -> Controller {
  var writer = Controller.new(8)
  writer.write(1)
  on_disk = writer
  writer.restart()
  writer.write(3)
  copy_from(writer)
  writer.forget_since(on_disk, "b")
  writer
}

// The controller takes its run and its counter to another file.
pub fn carry_on_in(edit next: Controller, from: Controller) {
  (next.run, next.number) = (from.run, from.number)
}

// Has run 1 #0 to #2 copied from the first file, and returns it and the one that takes its name.
pub fn leave_first_file() -> (Controller, Controller) {
  var first = Controller.new(8, 40, id: 24), second = Controller.new(8, 40, id: 28)
  first.write(3)
  copy_from(first)
  carry_on_in(edit second, first)
  (first, second)
}

pub const history_with_losses = """
  \{"type":"record","file":24,"run":1,"sequence":0,"position":1,"text":"rpm=7.04","check":"15fcec38"}
  \{"type":"record","file":24,"run":1,"sequence":1,"position":2,"text":"rpm=7.84","check":"49633e83"}
  \{"type":"gap","noticed":"2027-01-07T09:00:00.250001Z","after":\{"run":1,"sequence":1},"before":\{"run":1,"sequence":5},"count":3,"is_exact":true,"check":"89710cf1"}
  \{"type":"record","file":24,"run":1,"sequence":5,"position":6,"text":"rpm=7.80","check":"b5edec4f"}
  \{"type":"gap","noticed":"2027-01-07T09:01:30.500001Z","after":\{"run":1,"sequence":5},"before":\{"run":4,"sequence":2},"count":10,"is_exact":false,"check":"fb0072d5"}
  \{"type":"restart","noticed":"2027-01-07T09:01:30.500001Z","from_run":1,"to_run":4,"check":"85357631"}
  \{"type":"record","file":24,"run":4,"sequence":2,"position":17,"text":"rpm=7.07","check":"26b59f7e"}

  """

// Has `history_with_losses` closed as part 1, and one more record copied.
pub fn close_history_with_losses() -> Controller {
  write_file("h/t1.jsonl", history_with_losses)
  var writer = Controller { ..Controller.new(8, 40, id: 24), run: 4, number: 2, position: 17 }
  write_speeds(edit writer, ["7.07", "7.49"])
  copy_in_parts(writer, "250")
  writer
}

// Has part 1 closed, and leaves records in the ring that bring the files to `caught_up`.
pub fn fall_behind() -> Controller {
  var writer = Controller.new(4)
  writer.write(3)
  copy_in_parts(writer, "150")
  writer.write(2)
  writer.restart()
  writer.write(3)
  write_file("t1", writer.file)
  writer
}

pub const close_once = "{copy_once} --part-size 150"

pub const caught_up: List<Text> = [
  "1/0 1/1",
  "carried 1/2 gap:1 1/4",
  "carried restart:1>2 2/0",
  "carried 2/1 2/2",
  "carried",
]

// A report's totals and lists, which have to be those of one moment as `fall_behind` is caught up.
pub fn check_one_moment(text: Str) {
  lines = lines_in(text)
  (copied, closed) = match lines[1] {
    "copied: 3 records" => (3, 1)
    "copied: 4 records" => (4, 1)
    else => (7, 4)
  }

  var expected: List<Text> = ["t1", "copied: {copied} records"]
  expected.append(
    if copied == 3 { ["lost: 0 records"] } else { ["lost: 1 record", "1 record: run 1 #3"] }
  )
  expected.append(
    if closed == 1 { ["restarts: 0"] } else { ["restarts: 1", "from run 1 to run 2"] }
  )
  expected.push("closed parts: {closed} ({closed} still here)")
  expect lines.filter(line => not line.starts_with("margin")) == expected
}
