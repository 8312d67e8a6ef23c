// Rings that can't be read, have gone backward or don't answer.
import server/scenarios {
  CommandResult, power_loss, read_file, run_command, set_disk_fault, start_command, wait,
  write_file,
}
import ../controller { Controller }
import ../main { on_site }
import ./setups { write_speeds }
import ./site {
  backward, copy_from, copy_once, gone_backward, history_of, keep_following, meddle_during, printed,
  publish, report_lines, unbroken, write_steadily,
}

test "a ring that can't be read doesn't hold up the others" with scenarios {
  on_site(() => {
    var writer = Controller.new(3)
    writer.write(1)
    publish("t1", writer)
    write_file("short", writer.file[..100])
    write_file("notes", "hello")
    (name, reason) = each(
      ("missing", "no such file or folder"),
      ("short", "it's shorter than its header says"),
      ("notes", "it isn't a circular log"),
      ("h", "it isn't a regular file"),
    )

    expect run_command("follow --history h --once {name} t1")
      == CommandResult { exit_code: 1, stderr: "tidewatch: {name}: {reason}\n" }
    expect history_of("t1") == "1/0"
  })
}

test "a ring that appears later is followed, and its absence is logged once" with scenarios {
  on_site(() => {
    process = start_command(keep_following)
    wait(5s)
    var writer = Controller.new(8)
    write_steadily("t1", edit writer, 2, 1s, 1)
    expect history_of("t1") == "1/0 1/1"
    expect process.stderr().lines()
      == ["tidewatch: t1: no such file or folder", "tidewatch: t1: it's being followed again"]
  })
}

test "a ring that's cut short for a while is logged once, and nothing is repeated" with scenarios {
  on_site(() => {
    var writer = Controller.new(4)
    publish("t1", writer)
    process = start_command(keep_following)
    write_steadily("t1", edit writer, 2, 1s, 1)
    write_file("t1", writer.file[..100])
    wait(5s)
    write_steadily("t1", edit writer, 2, 1s, 1)
    expect history_of("t1") == unbroken(4)
    expect process.stderr().lines() == [
      "tidewatch: t1: it's shorter than its header says",
      "tidewatch: t1: it's being followed again",
    ]
  })
}

test "a ring that's restored from a backup is reported, and isn't copied again" with scenarios {
  on_site(() => {
    var writer = Controller.new(3)
    writer.write(1)
    backup = writer
    writer.write(1)
    copy_from(writer)
    publish("t1", backup)
    outcome = run_command(copy_once)
    expect outcome.exit_code == 1 and outcome.stderr.contains("it has gone backward")
    expect history_of("t1") == "1/0 1/1"
  })
}

test "a run number that goes down is noticed at once, and its run isn't copied" with scenarios {
  on_site(() => {
    var writer = Controller { ..Controller.new(500), run: 5 }
    writer.write(100)
    copy_from(writer)
    copied = history_of("t1")
    writer.restart_as(1)
    writer.write(each(1, 499, 500))
    publish("t1", writer)
    expect run_command(copy_once) == gone_backward and history_of("t1") == copied
    expect report_lines(exit_code: 1).last() == "margin now: unknown: {backward}"
  })
}

test "the records from before a run number went down are still copied" with scenarios {
  on_site(() => {
    var writer = Controller { ..Controller.new(8), run: 5 }
    writer.write(2)
    writer.restart_as(1)
    writer.write(1)
    publish("t1", writer)
    expect run_command(copy_once) == gone_backward and history_of("t1") == "5/0 5/1"
    expect report_lines(exit_code: 1) == [
      "t1",
      "copied: 2 records",
      "lost: 0 records",
      "restarts: 0",
      "margin when last read: 6 slots",
      "margin now: unknown: {backward}",
    ]
  })
}

test "a lowered run is logged once, until a higher run or a new format ends it" with scenarios {
  on_site(() => {
    var writer = Controller { ..Controller.new(8), run: 5 }
    publish("t1", writer)
    process = start_command(keep_following)
    write_steadily("t1", edit writer, 2, 1s, 1)
    writer.restart_as(1)
    write_steadily("t1", edit writer, 1, 2s, 3)
    expect process.stderr() == gone_backward.stderr

    is_formatted = each(false, true)
    if is_formatted { writer = Controller.new(8, id: 8) } else { writer.restart_as(6) }
    write_steadily("t1", edit writer, 1, 2s, 1)
    expect process.stderr().lines()[1..] == ["tidewatch: t1: it's being followed again"]
    expect history_of("t1")
      == if is_formatted { "5/0 5/1 replacement 1/0" } else { "5/0 5/1 gap:3 restart:5>6 6/0" }
  })
}

const silence = "tidewatch: south: it hasn't answered for a second\n"
const recovery = "tidewatch: south: it's being followed again\n"

test "a ring that doesn't answer is logged once, and doesn't stop another" with scenarios {
  on_site(() => {
    var north = Controller.new(50), south = Controller.new(8)
    south.write(2)
    publish("north", north)
    publish("south", south)
    set_disk_fault(:stalled("south"))
    process = start_command("follow --history h north south")
    write_steadily("north", edit north, 10, 100ms, 50)
    wait(500ms)
    expect history_of("north") == unbroken(500)
    expect process.stderr() == silence

    set_disk_fault(:ok)
    wait(1s)
    expect history_of("south") == unbroken(2) and process.stderr() == silence + recovery
  })
}

test "a ring that laps in 20 ms loses nothing at the moment that another stops answering"
    with scenarios {
  on_site(() => {
    var north = Controller.new(10)
    for name in ["north", "south"] { publish(name, north) }
    _ = start_command("follow --history h --max-wait 5ms north south")
    wait(200ms)
    write_steadily("north", edit north, 1, 2ms, 20)
    set_disk_fault(:stalled("south"))
    write_steadily("north", edit north, 1, 2ms, 50)
    wait(500ms)
    expect history_of("north") == unbroken(70)
    set_disk_fault(:ok)
  })
}

test "whichever call a ring hangs in, the others lose nothing, and a signal doesn't wait for it"
    with scenarios {
  on_site(() => {
    var north = Controller.new(8), south = Controller.new(24)
    south.write(20)
    write_file("north", north.file)
    write_file("south", south.file)
    process = start_command("follow --history h {each("north south", "south north")}")
    while ["north", "south"].any(name => read_file("h/{name}.checkpoint") is none) { wait(1ms) }
    _ = meddle_during(50, () => wait(200ms), () => set_disk_fault(:stalled("south")))
    write_steadily("north", edit north, 2, 200ms, 10)
    wait(300ms)
    expect history_of("north") == unbroken(20)
    recovers = each(false, true)
    if recovers {
      set_disk_fault(:ok)
      wait(1s)
      expect history_of("south") == unbroken(20)
    }

    process.signal(:term)
    expect process.wait_for_exit(500ms) == 143
    expect process.stderr() == silence + if recovers { recovery } else { "" }
    set_disk_fault(:ok)
    power_loss()
    expect history_of("north") == unbroken(20)
  })
}

test "--once waits for the rings that don't answer, and copies the others meanwhile"
    with scenarios {
  on_site(() => {
    var writer = Controller.new(8)
    writer.write(2)
    names = List.filled_by(each(1, 20), i => "mount/t{i}")
    for name in names + ["north"] { publish(name, writer) }
    set_disk_fault(:stalled("mount"))
    process = start_command("follow --once --history h {names.join(" ")} north")
    wait(2m)
    expect history_of("north") == unbroken(2) and process.stderr().lines().size == names.size
    set_disk_fault(:ok)
    expect process.wait_for_exit(5s) == 0 and history_of("t0") == unbroken(2)
    expect process.stderr().count("it's being followed again") == names.size
  })
}

test "a damaged record is lost and a half-written one isn't, beside a ring that's missing"
    with scenarios {
  on_site(() => {
    var writer = Controller.new(8, 40, id: 24)
    write_speeds(edit writer, ["7.04", "7.84", "7.05", "7.81", "7.00"])
    writer.damage(2)
    writer.write_part(20)
    write_file("north", writer.file)
    outcome = run_command("follow --once --history h --part-size 1 --keep 1 south north")
    expect outcome.exit_code == 1 and outcome.stdout == "" and outcome.stderr.contains("south")
    expect printed(run_command("report --history h south north"), exit_code: 1) == """
      south
        copied: 0 records
        lost: 0 records
        restarts: 0
        margin now: unknown: no such file or folder

      north
        copied: 4 records
        lost: 1 record
        restarts: 0
        closed parts: 4 (1 still here)
        margin when last read: 3 slots
        margin now: 8 slots; the history is 0 records behind

      """
  })
}
