import clock { FakeClock }
import sim
import system { FakeDisk }
import server/scenarios { run_command, write_file }
import ./controller { Controller }

// A program that reads the three slots of t1, and prints what it made of them.
fn print_slots() -> u8 {
  slots = RingFile.open("t1").read(Span { first_slot: 0, count: 3 }) catch Unreadable(e) {
    Console.print(e.reason)
    return 1
  }

  payloads =
    slots.map(slot => if slot is :whole(record) { record.payload.utf8_lossy() } else { "-" })
  Console.print(payloads.join(" "))
  0
}

// Changes the file before each of that program's file operations in turn, and lists what it
// printed.
fn outcomes_of_change(before: [u8], after: [u8]) -> List<Text> {
  var outcomes = List<Text>()
  for operation in 1..=10 {
    write_file("t1", before)
    (outcome, _) = sim.pause_at_file_operation(
      operation,
      1m,
      () => run_command(""),
      _ => write_file("t1", after),
    )
    outcomes.push_unique(outcome.stdout.trim())
  }

  outcomes
}

test "a record that's overwritten between the two reads is refused, and no other" with scenarios {
  scenarios.run(print_slots, autostart: false, () => {
    var writer = Controller.new(3)
    writer.write(3)
    before = writer.file
    writer.write(1)
    expect outcomes_of_change(before, writer.file) == ["1/3 1/1 1/2", "- 1/1 1/2", "1/0 1/1 1/2"]
  })
}

test "a ring that's cut short at any moment is unreadable, and not a ring of losses"
    with scenarios {
  scenarios.run(print_slots, autostart: false, () => {
    var writer = Controller.new(3)
    writer.write(3)
    expect outcomes_of_change(writer.file, writer.file[..100])
      == ["it's shorter than its header says", "1/0 1/1 1/2"]
  })
}

test "an open that runs out of time is tried again, but not one that's refused at once"
    with Fs, Disk, FileInfo, FileControl = FakeDisk.new() {
  Fs.files["t1"] = Controller.new(3).file
  Disk.open.answer_next(:failed(:busy))
  expect RingFile.open("t1") fails Unreadable { .. }
  Disk.open.answer_next(:failed(:busy))
  with Clock = FakeClock { step: 60_000 } { expect RingFile.open("t1").header.slot_count == 3 }
}
