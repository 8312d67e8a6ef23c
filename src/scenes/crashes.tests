// Signals, kills, power cuts and failing disks, and histories that can't be used.
import unix
import server/scenarios {
  CommandResult, check_concurrent, power_loss, read_file, read_file_bytes, remove_file, run_command,
  set_disk_fault, start_command, wait, write_file,
}
import ../controller { Controller }
import ../main { on_site }
import ./site {
  copy_from, copy_once, history_of, keep_following, meddle_during, publish, unbroken,
  write_steadily,
}

test "each signal saves what has been read, and then ends the watcher" with scenarios {
  on_site(() => {
    var writer = Controller.new(4)
    writer.write(2)
    write_file("t1", writer.file)
    process = start_command(keep_following)
    wait(1s)

    // The slow disk leaves the next two records waiting in memory.
    set_disk_fault(:slow(2s))
    write_steadily("t1", edit writer, 1, 1s, 2)
    expect history_of("t1") == unbroken(2)

    (signal, exit_code) = each((unix.SignalKind.hup, 129), (:int, 130), (:term, 143))
    process.signal(signal)
    expect process.wait_for_exit(1m) == exit_code and process.stderr() == ""
    power_loss()
    expect history_of("t1") == unbroken(4)
  })
}

test "a signal at any file operation ends the watcher, and the next one carries on" with scenarios {
  on_site(() => {
    var writer = Controller.new(4)
    writer.write(2)
    write_file("t1", writer.file)
    process = start_command(keep_following)
    _ = meddle_during(80, () => _ = process.wait_for_exit(1m), () => process.signal(:term))
    expect process.wait_for_exit(0s) == 143 and process.stderr() == ""
    copy_from(writer)
    expect history_of("t1") == "1/0 1/1"
  })
}

test "whatever fails, the next run leaves each record in the history once" with scenarios {
  on_site(() => {
    var writer = Controller.new(4)
    writer.write(2)
    copy_from(writer)
    writer.write(3)
    writer.restart()
    writer.write(3)
    write_file("t1", writer.file)

    simulate(() => { _ = run_command(copy_once) })
    expect run_command(copy_once) == CommandResult {}
    power_loss()
    expect history_of("t1") == "1/0 1/1 gap:2 1/4 restart:1>2 2/0 2/1 2/2"
  })
}

test "whatever stops a running watcher, each record ends up in the history once" with scenarios {
  on_site(() => {
    var writer = Controller.new(8)
    write_file("t1", writer.file)
    simulate(() => {
      process = start_command(keep_following)
      for _ in 0..2 {
        writer.write(2)
        write_file("t1", writer.file)
        wait(600ms)
      }

      process.signal(:kill)
    })

    expect run_command(copy_once) == CommandResult {}
    expect history_of("t1") == unbroken(4)
  })
}

test "records reach the disk in about a second, so a power cut doesn't lose them" with scenarios {
  on_site(() => {
    var writer = Controller.new(4)
    write_file("t1", writer.file)
    _ = start_command(keep_following)
    wait(5s)
    write_steadily("t1", edit writer, 2, 1500ms, 1)
    power_loss()

    writer.write(4)
    copy_from(writer)
    expect history_of("t1") == unbroken(6)
  })
}

test "lines whose sync failed just before a kill aren't taken for saved" with scenarios {
  on_site(() => {
    var writer = Controller.new(4)
    writer.write(2)
    copy_from(writer)
    writer.write(3)
    write_file("t1", writer.file)

    // The watcher is killed before it can cut the lines off again.
    faults = "error(Disk.sync_yielding, 6, failed(other)), crash(Disk.truncate_and_reopen, 1)"
    simulate(except: [:power_loss], replay: faults, () => { _ = run_command(copy_once) })
    expect history_of("t1") == unbroken(5)
    copy_from(writer)
    power_loss()
    copy_from(writer)
    expect history_of("t1") == unbroken(5)
  })
}

test "a full disk stops the watcher, and loses nothing that's still in the ring" with scenarios {
  on_site(() => {
    var writer = Controller.new(4)
    writer.write(2)
    publish("t1", writer)
    set_disk_fault(:full)
    expect run_command(copy_once).exit_code == 3
    set_disk_fault(:ok)
    copy_from(writer)
    expect history_of("t1") == "1/0 1/1"
  })
}

test "a checkpoint with a wrong digit doesn't repeat or skip records" with scenarios {
  on_site(() => {
    var writer = Controller.new(8)
    writer.write(5)
    copy_from(writer)
    saved = read_file("h/t1.checkpoint") else panic("it was saved")
    write_file("h/t1.checkpoint", saved.replace(`"position":5`, `"position":` + each("1", "7")))
    writer.write(3)
    publish("t1", writer)
    outcome = run_command(copy_once)
    expect history_of("t1") == unbroken(5)
    expect outcome.exit_code == 3 and outcome.stderr.contains("has a damaged checkpoint")

    remove_file("h/t1.checkpoint")
    copy_from(writer)
    expect history_of("t1") == unbroken(8)
  })
}

test "a history that was cut short carries on once its checkpoint is removed" with scenarios {
  on_site(() => {
    var writer = Controller.new(4)
    writer.write(3)
    copy_from(writer)
    lines = read_file("h/t1.jsonl") else panic("it was copied")
    write_file("h/t1.jsonl", lines[..lines.size - 20])
    expect run_command(copy_once).stderr.contains("remove its checkpoint to carry on")

    remove_file("h/t1.checkpoint")
    copy_from(writer)
    expect history_of("t1") == unbroken(3)
  })
}

test "the watcher stops if its history is changed or removed under it" with scenarios {
  on_site(() => {
    var writer = Controller.new(4)
    process = start_command(keep_following)
    write_steadily("t1", edit writer, 2, 2s, 1)
    if each(true, false) { write_file("h/t1.jsonl", "") } else { remove_file("h/t1.jsonl") }
    write_steadily("t1", edit writer, 1, 2s, 1)
    expect process.wait_for_exit(1s) == 3
  })
}

test "a ring is never taken for a history" with scenarios {
  on_site(() => {
    writer = Controller.new(3)
    name = each("h/t1.jsonl", "h/t1.checkpoint")
    publish(name, writer)
    expect run_command("follow --history h --once t1 {name}").exit_code == 3
    expect read_file_bytes(name) == writer.file
  })
}

test "two watchers at once don't both copy a record" with scenarios {
  on_site(() => {
    var writer = Controller.new(4)
    writer.write(2)
    write_file("t1", writer.file)
    check_concurrent(copy_once, copy_once, busy: ["is in use by another watcher"])
  })
}
