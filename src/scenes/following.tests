// Copying records as they're written, and keeping up with the controller.
import server/scenarios {
  CommandResult, power_loss, run_command, set_disk_fault, start_command, wait, write_file,
}
import ../controller { Controller }
import ../main { on_site }
import ./setups { write_speeds }
import ./site {
  copy_from, copy_once, history_of, interrupt, keep_following, printed, publish, unbroken,
  write_steadily,
}

test "each run carries on from the last, and reports what was overwritten" with scenarios {
  on_site(() => {
    var writer = Controller.new(3)
    copy_from(writer)
    expect history_of("t1") == ""

    writer.write(2)
    copy_from(writer)
    copy_from(writer)
    expect history_of("t1") == "1/0 1/1"

    writer.write(5)
    writer.write_part(30)
    copy_from(writer)
    expect history_of("t1") == "1/0 1/1 gap:3 1/5 1/6"

    writer.restart()
    writer.write(1)
    copy_from(writer)
    expect history_of("t1") == "1/0 1/1 gap:3 1/5 1/6 restart:1>2 2/0"
  })
}

test "each ring carries on from its own history, in whatever order they're named" with scenarios {
  on_site(() => {
    var first = Controller.new(8), second = Controller.new(8)
    for rings in ["t1 t2", "t2 t1", "t1 t2"] {
      first.write(1)
      second.write(3)
      publish("t1", first)
      publish("t2", second)
      expect run_command("follow --history h --once {rings}") == CommandResult {}
      expect history_of("t1") == unbroken(first.number)
      expect history_of("t2") == unbroken(second.number)
    }
  })
}

test "the controller may write between any two of the watcher's file operations" with scenarios {
  on_site(() => {
    var writer = Controller.new(4)
    writer.write(4)
    publish("t1", writer)
    writer.write(1)
    writer.write_part(20)

    expect interrupt(copy_once, _ => publish("t1", writer), most_operations: 80) == CommandResult {}
    copy_from(writer)
    expect history_of("t1") is "gap:2 1/2 1/3 1/4" | "1/0 1/1 1/2 1/3 1/4"
  })
}

test "nothing is lost as the tide rises, even while the disk is slow to sync" with scenarios {
  on_site(() => {
    var writer = Controller.new(40)
    publish("t1", writer)
    process = start_command(keep_following)
    wait(1s)
    set_disk_fault(:slow(500ms))

    // At the end, the ring wraps in 40 ms.
    for per_tick in 1..=10 { write_steadily("t1", edit writer, per_tick, 10ms, 30) }
    process.signal(:term)
    expect process.wait_for_exit(1m) == 143 and process.stderr() == ""
    power_loss()
    expect history_of("t1") == unbroken(writer.number)
  })
}

test "a burst that laps the watcher is a gap of just the right size" with scenarios {
  on_site(() => {
    var writer = Controller.new(3)
    publish("t1", writer)
    _ = start_command(keep_following)
    write_steadily("t1", edit writer, 1, 1s, 1)
    write_steadily("t1", edit writer, 100, 1s, 1)
    expect history_of("t1") == "1/0 gap:97 1/98 1/99 1/100"
  })
}

test "--max-wait decides whether a burst from idle laps the watcher" with scenarios {
  on_site(() => {
    var writer = Controller.new(4)
    publish("t1", writer)
    (option, is_lapped) = each(("--max-wait 10ms", false), ("", true))
    _ = start_command("{keep_following} {option}")
    wait(10s)
    write_steadily("t1", edit writer, 4, 20ms, 4)
    wait(1s)
    expect (history_of("t1") != unbroken(16)) == is_lapped
  })
}

// Has the controller write a record, and returns how long that takes to reach the history.
fn time_to_copy(edit writer: Controller) -> Duration {
  writer.write(1)
  publish("t1", writer)
  written_at = Clock.monotonic()
  while history_of("t1") != unbroken(writer.number) { wait(10ms) }
  Clock.monotonic() - written_at
}

test "a quiet or missing ring is looked at every --max-wait, or else 250ms" with scenarios {
  on_site(() => {
    var writer = Controller.new(100)
    (option, max_wait) = each(("", 250ms), ("--max-wait 100ms", 100ms), ("--max-wait 3s", 3s))
    process = start_command("{keep_following} {option}")

    // Each record that's timed comes just after a look. The recorder adds up to 50 ms to either
    // end.
    while process.stderr() == "" { wait(1ms) }
    expect max_wait - 60ms <= time_to_copy(edit writer) <= max_wait + 60ms
    wait(10s)
    _ = time_to_copy(edit writer)
    expect max_wait - 60ms <= time_to_copy(edit writer) <= max_wait + 60ms
  })
}

test "a wiped slot doesn't stall the watcher" with scenarios {
  on_site(() => {
    var writer = Controller.new(8)
    publish("t1", writer)
    _ = start_command(keep_following)
    write_steadily("t1", edit writer, 1, 500ms, 1)
    writer.write(3)
    writer.wipe(1)
    publish("t1", writer)
    wait(2s)
    expect history_of("t1") == "1/0 gap:1 1/2 1/3"
  })
}

const about_to_wrap = """
  \{"type":"gap","noticed":"2027-01-07T09:00:00.250001Z","before":\{"run":1,"sequence":65535},"count":65535,"is_exact":true,"check":"ccbeb7ff"}
  \{"type":"record","file":24,"run":1,"sequence":65535,"position":65536,"text":"rpm=7.07","check":"aec1c052"}

  """

test "a counter that wraps between two watchers is neither a loss nor a restart" with scenarios {
  on_site(() => {
    var writer = Controller.new(8, 40, id: 24)
    writer.fast_forward(65_536)
    write_speeds(edit writer, ["7.05", "7.85", "7.04", "7.80", "7.01", "7.81", "7.00", "7.49"])
    write_file("north", writer.file)
    write_file("h/north.jsonl", about_to_wrap)
    expect run_command("follow --once --history h north") == CommandResult {}
    expect printed(run_command("report --history h north")) == """
      north
        copied: 9 records
        lost: 65,535 records
          2027-01-07T09:00:00.250001Z  65,535 records: before run 1 #65535
        restarts: 0
        margin when last read: none
        margin now: 8 slots; the history is 0 records behind

      """
  })
}
