// The report's lists, margins and exit codes, and reports beside a watcher.
import server/scenarios {
  CommandResult, read_file, remove_file, run_command, start_command, wait, write_file,
}
import ../controller { Controller }
import ../main { on_site }
import ./site {
  copy_from, interrupt, keep_following, lines_in, printed, publish, report_lines, report_on_t1,
  write_steadily,
}

test "the report lists losses, restarts and the margin" with scenarios {
  on_site(() => {
    var writer = Controller.new(4)
    writer.fast_forward(65_528)
    writer.write(4)
    copy_from(writer)
    writer.write(10)
    copy_from(writer)
    writer.write(5)
    copy_from(writer)
    expect report_lines()[2] == "lost: 65,535 records"

    writer.write(2)
    writer.restart()
    writer.write(5)
    copy_from(writer)
    writer.write(1)
    publish("t1", writer)
    expect report_lines() == [
      "t1",
      "copied: 16 records",
      "lost: at least 65,538 records",
      "65,528 records: before run 1 #65528",
      "6 records: run 1 #65532 to #1",
      "1 record: run 1 #6",
      "at least 3 records: between run 1 #10 and run 2 #1",
      "restarts: 1",
      "from run 1 to run 2",
      "margin when last read: none",
      "margin now: 3 slots; the history is 1 record behind",
    ]

    writer.write(5)
    publish("t1", writer)
    expect report_lines().last() == "margin now: none; the history is 6 records behind"
  })
}

test "beside a running watcher, the report gives the margin as a time" with scenarios {
  on_site(() => {
    var writer = Controller.new(50)
    publish("t1", writer)
    _ = start_command(keep_following)
    write_steadily("t1", edit writer, 1, 500ms, 60)
    wait(2s)
    expect report_lines()[1..] == [
      "copied: 60 records",
      "lost: 0 records",
      "restarts: 0",
      "margin when last read: 49 slots, or 24.50 s at 2.00 records/s",
      "margin now: 50 slots, or 25.00 s at 2.00 records/s; the history is 0 records behind",
    ]
  })
}

test "the report's margin sees past a wiped slot, and isn't given for an older ring"
    with scenarios {
  on_site(() => {
    var writer = Controller.new(8)
    backup = writer
    writer.write(1)
    copy_from(writer)
    writer.write(3)
    writer.wipe(1)
    publish("t1", writer)
    expect report_lines().last() == "margin now: 5 slots; the history is 3 records behind"

    publish("t1", backup)
    expect report_lines(exit_code: 1).last()
      == "margin now: unknown: it has gone backward: its records are older than the last one copied"
  })
}

test "the margin counts records that reuse the positions of lost writes" with scenarios {
  on_site(() => {
    var writer = Controller.new(8)
    writer.write(2)
    on_disk = writer
    writer.write(4)
    copy_from(writer)
    writer.lose_writes_since(on_disk)
    writer.write(8)
    publish("t1", writer)
    expect report_lines().last() == "margin now: none; the history is 8 records behind"

    copy_from(writer)
    expect report_lines().has("margin when last read: none")
  })
}

test "the report notices a missing ring, and damage to the history" with scenarios {
  on_site(() => {
    var writer = Controller.new(4)
    writer.write(3)
    copy_from(writer)
    remove_file("t1")
    expect report_lines(exit_code: 1).last() == "margin now: unknown: no such file or folder"

    publish("t1", writer)
    lines = read_file("h/t1.jsonl") else panic("it was copied")
    write_file("h/t1.jsonl", lines.replace("1/0", "1/9"))
    expect report_lines(exit_code: 1).has("damaged lines in the history: 1")
    expect run_command("report --history elsewhere t1").exit_code == 3
  })
}

test "a damaged gap line doesn't make the report say that nothing was lost" with scenarios {
  on_site(() => {
    var writer = Controller.new(4)
    writer.write(10)
    copy_from(writer)
    lines = read_file("h/t1.jsonl") else panic("it was copied")
    write_file("h/t1.jsonl", lines.replace(`"count":6`, `"count":7`))
    expect report_lines(exit_code: 1)[1..5] == [
      "copied: at least 4 records",
      "lost: at least 0 records",
      "restarts: at least 0",
      "damaged lines in the history: 1",
    ]
  })
}

test "the report fails if any one of its rings is in trouble" with scenarios {
  on_site(() => {
    for name in ["t1", "t2"] { publish(name, Controller.new(4)) }
    expect run_command("follow --history h --once t1 t2") == CommandResult {}
    remove_file(each("t1", "t2"))
    expect run_command("report --history h t1 t2").exit_code == 1
  })
}

test "a ring that has never been followed doesn't blank the report on another" with scenarios {
  on_site(() => {
    var writer = Controller.new(8)
    publish("south", writer)
    writer.write(2)
    publish("north", writer)
    expect run_command("follow --history h --once north") == CommandResult {}
    remove_file("h/north.checkpoint")
    writer.write(3)
    publish("north", writer)
    expect run_command("report --history h south north") == CommandResult {
      exit_code: 3,
      stdout: "north\n  copied: 2 records\n  lost: 0 records\n  restarts: 0\n"
        + "  margin now: 5 slots; the history is 3 records behind\n",
      stderr: "tidewatch: \"h/south.jsonl\": no such file or folder\n",
    }
  })
}

table Condition      | exit_code: Int {
  well               | 0
  missing_ring       | 1
  missing_history    | 3
  cut_history        | 3
  damaged_checkpoint | 3
}

fn set_up(name: Str, condition: Condition) {
  var writer = Controller.new(4)
  writer.write(2)
  publish(name, writer)
  expect run_command("follow --history h --once {name}") == CommandResult {}
  match condition {
    :well => {}
    :missing_ring => remove_file(name)
    :missing_history => remove_file("h/{name}.jsonl")
    :cut_history => write_file("h/{name}.jsonl", "")
    :damaged_checkpoint => write_file("h/{name}.checkpoint", "[")
  }
}

test "each ring is reported as it is alone, whatever is wrong with the others" with scenarios {
  on_site(() => {
    var alone = List<CommandResult>()
    for name in ["c", "a", "b"] {
      condition = each(Condition.all)
      set_up(name, condition)
      outcome = run_command("report --history h {name}")
      expect outcome.exit_code == condition.exit_code
      alone.push(outcome)
    }

    expect run_command("report --history h c a b") == CommandResult {
      exit_code: alone.map(one => one.exit_code).max() else panic("there are three"),
      stdout: alone.map(one => one.stdout).filter(text => text != "").join("\n"),
      stderr: alone.map(one => one.stderr).join(""),
    }
  })
}

test "the report is of one moment, whenever a watcher adds to the history" with scenarios {
  on_site(() => {
    var writer = Controller.new(4)
    writer.write(2)
    copy_from(writer)
    writer.write(5)
    publish("t1", writer)
    lines = read_file("h/t1.jsonl") else panic("it was copied")
    checkpoint = read_file("h/t1.checkpoint") else panic("it was saved")
    copy_from(writer)
    longer = read_file("h/t1.jsonl") else panic("it was copied")
    write_file("h/t1.jsonl", lines)
    write_file("h/t1.checkpoint", checkpoint)

    // The last of the new lines is only partly written.
    cut = longer[..longer.size - 9]
    outcome = interrupt(report_on_t1, _ => write_file("h/t1.jsonl", cut), most_operations: 40)
    report = lines_in(printed(outcome))
    expect (report[1], report[2], report.last()) is (
      "copied: 2 records",
      "lost: 0 records",
      some("margin now: none; the history is 5 records behind"),
    )
      | (
        "copied: 5 records",
        "lost: 1 record",
        some("margin now: 3 slots; the history is 1 record behind"),
      )
  })
}

test "a report that stalls as the first watcher starts doesn't see damage" with scenarios {
  on_site(() => {
    var writer = Controller.new(4)
    writer.write(2)
    copy_from(writer)
    lines = read_file("h/t1.jsonl") else panic("it was copied")

    // The watcher has made the history, and adds its lines while the report is paused.
    write_file("h/t1.jsonl", "")
    remove_file("h/t1.checkpoint")
    outcome = interrupt(report_on_t1, _ => write_file("h/t1.jsonl", lines), most_operations: 40)
    report = lines_in(printed(outcome))
    expect report[1] is "copied: 0 records" | "copied: 2 records"
  })
}
