// Closing a history in parts, with --part-size.
import io
import server/scenarios {
  CommandResult, check_concurrent, main_host, power_loss, read_file, remove_file, run_command,
  set_disk_fault, start_command, wait, write_file,
}
import ../controller { Controller }
import ../history
import ../main { on_site }
import ../report
import ../samples { take_parts }
import ../watcher { Ring }
import ./setups {
  before_reuse, caught_up, check_one_moment, close_history_with_losses, close_once, fall_behind,
  history_with_losses, lose_copied_run, write_speeds,
}
import ./site {
  briefly, closed_names, copy_from, copy_in_parts, copy_once, files_of, history_of, interrupt,
  keep_following, printed, publish, report_lines, report_on_t1, report_totals, t1_history,
  totals_in, unbroken, write_steadily,
}

test "a history is closed by the record that brings it to --part-size" with scenarios {
  on_site(() => {
    var writer = Controller.new(8, 40, id: 24)
    write_speeds(edit writer, ["7.04", "7.84", "7.05", "7.81", "7.00", "7.80", "7.01"])
    copy_in_parts(writer, "297")
    expect closed_names() == ["t1.000001.jsonl", "t1.000002.jsonl"]
    expect files_of("t1")
      == ["rpm=7.04 rpm=7.84 rpm=7.05", "carried rpm=7.81 rpm=7.00 rpm=7.80", "carried rpm=7.01"]

    expect run_command(report_on_t1) == CommandResult {
      stdout: "t1\n  copied: 7 records\n  lost: 0 records\n  restarts: 0\n"
        + "  closed parts: 2 (2 still here)\n  margin when last read: 1 slot\n"
        + "  margin now: 8 slots; the history is 0 records behind\n",
    }
  })
}

test "an old history is closed whole, and the report lists what's in its part" with scenarios {
  on_site(() => {
    _ = close_history_with_losses()
    expect read_file("h/closed/t1.000001.jsonl") == history_with_losses
    expect history_of("t1") == "carried rpm=7.49"
    expect run_command(report_on_t1) == CommandResult {
      stdout: """
        t1
          copied: 5 records
          lost: at least 13 records
            2027-01-07T09:00:00.250001Z  3 records: run 1 #2 to #4
            2027-01-07T09:01:30.500001Z  at least 10 records: between run 1 #5 and run 4 #2
          restarts: 3, or as few as 1 if the controller skips run numbers
            2027-01-07T09:01:30.500001Z  from run 1 to run 4
          closed parts: 1 (1 still here)
          margin when last read: 7 slots
          margin now: 8 slots; the history is 0 records behind

        """,
    }
  })
}

test "a part that the history hasn't reached keeps the watcher from starting" with scenarios {
  on_site(() => {
    var writer = Controller.new(8)
    writer.write(7)
    publish("t1", writer)
    write_file("h/closed/t1.000001.jsonl", "another history's\n")
    expect run_command(copy_once + each("", " --part-size 1M")) == CommandResult {
      exit_code: 3,
      stderr: `tidewatch: "h/closed/t1.000001.jsonl" has a number that its history hasn't reached; `
        + "move it away\n",
    }

    expect read_file("h/t1.jsonl") == "" and read_file("h/t1.checkpoint") is none
    expect read_file("h/closed/t1.000001.jsonl") == "another history's\n"
  })
}

test "nothing is lost as the tide rises, while parts are closed on a slow disk" with scenarios {
  on_site(() => {
    var writer = Controller.new(40)
    publish("t1", writer)
    process = start_command("{keep_following} --part-size 1K")
    wait(1s)
    set_disk_fault(:slow(500ms))

    // That's about 150 parts, and there's only time for 60 syncs in a row after the signal.
    for per_tick in 1..=10 { write_steadily("t1", edit writer, per_tick, 10ms, 30) }
    process.signal(:term)
    expect process.wait_for_exit(1m) == 143 and process.stderr() == ""
    set_disk_fault(:ok)
    power_loss()
    expect files_of("t1").join(" ").replace(" carried", "") == unbroken(writer.number)
  })
}

fn send_ashore(edit ashore: Map<Text, Text>) {
  main_host().run_function(() => take_parts(edit ashore, "h/closed"))
}

// The parts that were taken ashore in brief, and then NAME.jsonl.
fn joined(ashore: Map<Text, Text>) -> List<Text> {
  names = List.filled_by(ashore.size, i => "t1.{(i + 1).zero_pad(6)}.jsonl")
  names.map(name => briefly(ashore[name])) + [history_of("t1")]
}

test "whatever fails as parts are closed, the next run needs none of them" with scenarios {
  on_site(() => {
    var ashore = Map<Text, Text>()
    _ = fall_behind()
    send_ashore(edit ashore)
    simulate(() => { _ = run_command(close_once) })
    send_ashore(edit ashore)
    expect run_command(close_once) == CommandResult {}
    power_loss()
    send_ashore(edit ashore)
    expect joined(ashore) == caught_up
    expect report_totals() == ["7 records", "1 record", "1"]
  })
}

test "a watcher that's killed at any file operation needs no part and no checkpoint"
    with scenarios {
  on_site(() => {
    var ashore = Map<Text, Text>()
    _ = fall_behind()
    _ = interrupt(close_once, process => process.signal(:kill))
    totals = report_totals()
    send_ashore(edit ashore)
    remove_file("h/t1.checkpoint")
    expect report_totals() == totals

    // Without the option, a closing is still finished or undone.
    if each(true, false) {
      expect run_command(close_once) == CommandResult {}
      send_ashore(edit ashore)
      expect joined(ashore) == caught_up
    } else {
      expect run_command(copy_once) == CommandResult {}
      send_ashore(edit ashore)
      expect joined(ashore).join(" ").replace(" carried", "")
        == "1/0 1/1 1/2 gap:1 1/4 restart:1>2 2/0 2/1 2/2"
    }

    expect not main_host()
      .run_function(() => io.list_names("h"))
      .any(name => name.ends_with(".closing"))
  })
}

test "the parts and their folder may be removed between any two file operations" with scenarios {
  on_site(() => {
    _ = fall_behind()
    outcome = interrupt("{close_once} --keep 2", _ => main_host().edit_disk(disk => {
      disk.files.retain((name, _) => not name.starts_with("h/closed/"))
      disk.folders.retain((name, _) => name != "h/closed")
    }))

    expect outcome.exit_code == 0 and closed_names().size <= 2
    expect report_totals() == ["7 records", "1 record", "1"]
  })
}

test "a reused run and an old file are still known once their parts have gone" with scenarios {
  on_site(() => {
    var writer = lose_copied_run(), other = Controller.new(4, id: 8), ashore = Map<Text, Text>()
    other.write(1)
    copy_in_parts(other, "1")
    send_ashore(edit ashore)
    remove_file("h/t1.checkpoint")
    writer.write(4)
    copy_from(writer)
    expect joined(ashore)
      == [before_reuse, "carried replacement 1/0", "carried replacement gap:3+ restart:2>2 2/3b"]
    expect report_totals() == ["6 records", "at least 3 records", "2"]
  })
}

test "two watchers at once don't both close a part" with scenarios {
  on_site(() => {
    var writer = Controller.new(4)
    writer.write(3)
    write_file("t1", writer.file)
    check_concurrent(close_once, close_once, busy: ["is in use by another watcher"])
  })
}

test "a second watcher is refused between any two file operations of a closing" with scenarios {
  on_site(() => {
    _ = fall_behind()
    outcome = interrupt(close_once, _ => {
      // The first watcher has the history open by the time that it adds to it.
      if history_of("t1") != "carried 1/2" {
        main_host().run_function(() => {
          expect history.History.open(t1_history) fails history.Unusable { problem: :in_use, .. }
        })
      }
    })

    expect outcome == CommandResult {} and files_of("t1") == caught_up
  })
}

test "damage to a closed part is reported while it's there, and changes no total" with scenarios {
  on_site(() => {
    _ = fall_behind()
    expect run_command(close_once) == CommandResult {}
    totals = report_totals()
    lines = read_file("h/closed/t1.000002.jsonl") else panic("it was closed")
    write_file(
      "h/closed/t1.000002.jsonl",
      each(
        lines.replace(`"parts":1`, `"parts":2`),
        lines.replace(`"count":1`, `"count":2`),
        lines.replace("1/4", "1/9"),
        copy lines[..lines.size - 1],
      ),
    )

    expect report_lines(exit_code: 1).has("damaged lines in the history: 1")
    expect report_totals(exit_code: 1) == totals
    remove_file("h/closed/t1.000002.jsonl")
    expect report_totals() == totals and report_lines().has("closed parts: 4 (3 still here)")
  })
}

test "a damaged history has the same totals once it's closed, and once it's gone" with scenarios {
  on_site(() => {
    var writer = Controller.new(4)
    writer.write(10)
    copy_from(writer)
    lines = read_file("h/t1.jsonl") else panic("it was copied")
    write_file("h/t1.jsonl", lines.replace(`"count":6`, `"count":7`))
    totals = report_totals(exit_code: 1)
    expect totals[1] == "at least 0 records"

    copy_in_parts(writer, "1")
    expect report_totals(exit_code: 1) == totals
    remove_file("h/closed/t1.000001.jsonl")
    expect report_totals() == totals
  })
}

test "a report counts and lists everything once, however far a closing has got" with scenarios {
  on_site(() => {
    _ = fall_behind()
    _ = interrupt(close_once, _ => {
      found = main_host().run_function(() => report.of_ring("t1", t1_history))
      expect found.is_all_well
      check_one_moment(found.text)
    })
  })
}

test "parts may be closed between any two of a report's file operations" with scenarios {
  on_site(() => {
    _ = fall_behind()
    outcome = interrupt(report_on_t1, _ => main_host().run_function(() => {
      policy = history.Policy { part_size: 150 }
      _ = watcher.run([Ring { path: "t1", history: t1_history }], watcher.Options {
        is_once: true,
        max_wait: 1s,
        policy,
      })
    }))

    check_one_moment(printed(outcome))
  })
}

test "parts may move or be removed between any two of a report's file operations" with scenarios {
  on_site(() => {
    _ = fall_behind()
    expect run_command(close_once) == CommandResult {}
    (draft, part): (Path, Path) = ("h/t1.000003.closing", "h/closed/t1.000003.jsonl")
    main_host().run_function(() => io.rename(part, draft))
    is_removed = each(false, true)
    outcome = interrupt(report_on_t1, _ => main_host().run_function(() => {
      io.rename(draft, part)
      if is_removed { io.remove_tree("h/closed") }
    }))

    expect totals_in(printed(outcome)) == report_totals()
    if not is_removed { check_one_moment(outcome.stdout) }
  })
}
