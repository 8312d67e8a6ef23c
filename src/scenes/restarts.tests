// Controllers that restart, lose writes or use a run number again.
import server/scenarios { CommandResult, read_file, remove_file, start_command }
import ../controller { Controller }
import ../main { on_site }
import ./setups { before_reuse, lose_copied_run, write_speeds }
import ./site {
  copy_from, copy_once, gone_backward, history_of, interrupt, keep_following, publish, report_lines,
  write_steadily,
}

test "the report counts every restart between two copied records" with scenarios {
  on_site(() => {
    var writer = Controller.new(4)
    writer.write(1)
    copy_from(writer)
    for restarts in [5, 1] {
      for _ in 0..restarts { writer.restart() }
      writer.write(1)
      copy_from(writer)
    }

    expect report_lines()[2..6] == [
      "lost: 0 records",
      "restarts: 6, or as few as 2 if the controller skips run numbers",
      "from run 1 to run 6",
      "from run 6 to run 7",
    ]
  })
}

// Writes this many records, of which only the last lap really has to be written.
fn write_many(edit writer: Controller, records: Int) {
  writer.fast_forward(records - writer.slot_count)
  for _ in 0..writer.slot_count { writer.write_part(writer.slot_size, copy "x".bytes) }
}

test "restarts in an old ring leave no doubt if the watcher isn't lapped" with scenarios {
  on_site(() => {
    var writer = Controller.new(4)
    write_many(edit writer, each(65_536, 200_000))
    copy_from(writer)
    total = report_lines()[2]
    expect total == "lost: {(writer.number - 4).with_commas()} records"

    // The first restart comes between two passes, and the second is inside one.
    writer.restart()
    writer.write(2)
    writer.restart()
    writer.write(1)
    copy_from(writer)
    expect history_of("t1").ends_with("x restart:1>2 2/0 2/1 restart:2>3 3/0")
    expect report_lines()[2] == total
  })
}

test "lost writes leave a gap, even if none of the next run is missed" with scenarios {
  on_site(() => {
    var writer = Controller.new(4)
    writer.write(1)
    on_disk = writer
    writer.write(2)
    copy_from(writer)
    writer.lose_writes_since(on_disk)
    writer.write(1)
    copy_from(writer)
    expect history_of("t1") == "1/0 1/1 1/2 gap:0+ restart:1>2 2/0"
    expect report_lines()[2] == "lost: at least 0 records"
  })
}

test "one gap that's only a lower bound makes the total a lower bound" with scenarios {
  on_site(() => {
    var writer = Controller.new(4)
    writer.write(1)
    on_disk = writer
    writer.write(2)
    copy_from(writer)

    // The controller loses its last two writes, and its next run laps the watcher twice.
    writer.lose_writes_since(on_disk)
    for _ in 0..2 {
      writer.write(7)
      copy_from(writer)
    }

    expect report_lines()[2..5] == [
      "lost: at least 6 records",
      "at least 3 records: between run 1 #2 and run 2 #3",
      "3 records: run 2 #7 to #9",
    ]
  })
}

test "a count isn't called exact if lost writes could have left the same file" with scenarios {
  on_site(() => {
    var writer = Controller.new(8)
    writer.write(3)
    on_disk = writer
    writer.write(3)
    copy_from(writer)

    // This twin loses no writes, and 69,989 of its records are missed.
    var twin = copy writer
    write_many(edit twin, 65_533)
    twin.restart()
    write_many(edit twin, 4464)

    // Here 69,992 are missed.
    writer.lose_writes_since(on_disk)
    write_many(edit writer, 70_000)
    expect writer.file == twin.file

    copy_from(writer)
    expect report_lines()[2..4] == [
      "lost: at least 69,989 records",
      "at least 69,989 records: between run 1 #5 and run 2 #4456",
    ]
  })
}

test "a run number that's used again is reported as a loss and a restart" with scenarios {
  on_site(() => {
    var writer = Controller.new(500)
    writer.write(100)
    on_disk = writer
    writer.restart()
    writer.write(20)
    copy_from(writer)
    writer.forget_since(on_disk, "b")
    writer.write(30)
    for _ in 0..2 { copy_from(writer) }
    expect report_lines()[1..7] == [
      "copied: 130 records",
      "lost: at least 20 records",
      "at least 20 records: between run 2 #19 and run 2 #20",
      "restarts: 2",
      "from run 1 to run 2",
      "from run 2 to run 2",
    ]
  })
}

// Copies two records of run 1 and three of run 2. Then run 2 is lost, and begins again with these.
fn copy_reused_run(speeds: [Str]) {
  var writer = Controller.new(8, 40, id: 24)
  write_speeds(edit writer, ["7.04", "7.84"])
  on_disk = writer
  writer.restart()
  write_speeds(edit writer, ["7.81", "7.05", "7.84"])
  copy_from(writer)
  remove_file("h/t1.checkpoint")
  writer.forget_since(on_disk, "")
  write_speeds(edit writer, speeds)
  copy_from(writer)
}

// A line of a history, without its time and its checksum.
fn untimed(line: Str) -> Text {
  body = line.cut_text(`,"check"`).0
  (start, some(rest)) = body.cut_text(`"noticed":`) else return body
  "{start}{rest.cut(',').1 else panic("an event follows its time")}"
}

test "a reused run gets one gap and one restart, before the next record" with scenarios {
  on_site(() => {
    copy_reused_run(["3.49", "3.03", "3.08", "3.02", "3.09"])
    lines = read_file("h/t1.jsonl") else panic("it was copied")
    expect lines.lines().map(line => untimed(line)) == [
      `{"type":"record","file":24,"run":1,"sequence":0,"position":1,"text":"rpm=7.04"`,
      `{"type":"record","file":24,"run":1,"sequence":1,"position":2,"text":"rpm=7.84"`,
      `{"type":"restart","from_run":1,"to_run":2`,
      `{"type":"record","file":24,"run":2,"sequence":0,"position":3,"text":"rpm=7.81"`,
      `{"type":"record","file":24,"run":2,"sequence":1,"position":4,"text":"rpm=7.05"`,
      `{"type":"record","file":24,"run":2,"sequence":2,"position":5,"text":"rpm=7.84"`,
      `{"type":"gap","after":{"run":2,"sequence":2},"before":{"run":2,"sequence":3},`
        + `"count":3,"is_exact":false`,
      `{"type":"restart","from_run":2,"to_run":2`,
      `{"type":"record","file":24,"run":2,"sequence":3,"position":6,"text":"rpm=3.02"`,
      `{"type":"record","file":24,"run":2,"sequence":4,"position":7,"text":"rpm=3.09"`,
    ]

    remove_file("h/t1.checkpoint")
    expect report_lines()[1..] == [
      "copied: 7 records",
      "lost: at least 3 records",
      "at least 3 records: between run 2 #2 and run 2 #3",
      "restarts: 2",
      "from run 1 to run 2",
      "from run 2 to run 2",
      "margin now: 8 slots; the history is 0 records behind",
    ]
  })
}

test "a reused run can't be seen if the last copied record is written the same" with scenarios {
  on_site(() => {
    copy_reused_run([each("7.81", "3.49"), "7.05", "7.84", "3.02", "3.09"])
    expect report_lines()[1..] == [
      "copied: 7 records",
      "lost: 0 records",
      "restarts: 1",
      "from run 1 to run 2",
      "margin when last read: 6 slots",
      "margin now: 8 slots; the history is 0 records behind",
    ]
  })
}

test "a running watcher reports a reused run once, when it copies the next record" with scenarios {
  on_site(() => {
    var writer = lose_copied_run()
    _ = start_command(keep_following)
    write_steadily("t1", edit writer, 1, 2s, 3)
    expect history_of("t1") == before_reuse
    write_steadily("t1", edit writer, 1, 2s, 2)
    expect history_of("t1") == "{before_reuse} gap:3+ restart:2>2 2/3b 2/4b"
  })
}

test "a reused run isn't reported if the record that shows it has gone by then" with scenarios {
  on_site(() => {
    var writer = lose_copied_run()
    _ = start_command(keep_following)
    write_steadily("t1", edit writer, 3, 2s, 1)
    write_steadily("t1", edit writer, 8, 2s, 1)
    expect history_of("t1").starts_with("{before_reuse} 2/3b 2/4b")
  })
}

test "a reused run's gap takes in skipped slots, and a later run has its own restart"
    with scenarios {
  on_site(() => {
    var writer = lose_copied_run()
    writer.write(5)
    for slot in [4, 5] { writer.damage(slot) }
    writer.restart()
    writer.write(1)
    copy_from(writer)
    expect report_lines()[2..8] == [
      "lost: at least 5 records",
      "at least 5 records: between run 2 #2 and run 3 #0",
      "restarts: 3",
      "from run 1 to run 2",
      "from run 2 to run 2",
      "from run 2 to run 3",
    ]
  })
}

test "a run may be lost and reused between any two of the watcher's file operations"
    with scenarios {
  on_site(() => {
    var writer = Controller.new(8)
    writer.write(1)
    on_disk = writer
    writer.restart()
    writer.write(3)
    copy_from(writer)
    writer.write(2)
    publish("t1", writer)
    writer.forget_since(on_disk, "b")
    writer.write(6)

    outcome = interrupt(copy_once, _ => publish("t1", writer), most_operations: 80)

    // If it comes between the search's two reads, only run 1 is whole, and so nothing is copied.
    expect outcome
      == if history_of("t1") == before_reuse { gone_backward } else { CommandResult {} }
    copy_from(writer)
    expect history_of("t1").strip_prefix("{before_reuse} ")
      is some("gap:3+ restart:2>2 2/3b 2/4b 2/5b" | "2/3 2/4 gap:5+ restart:2>2 2/5b")
  })
}
