// Rings whose file is replaced or formatted again, and files that come back.
import io
import server/scenarios { main_host, remove_file, run_command, start_command, wait, write_file }
import ../controller { Controller }
import ../main { on_site }
import ./setups { carry_on_in, leave_first_file, write_speeds }
import ./site {
  closed_names, copy_from, copy_once, history_of, keep_following, printed, publish, report_lines,
  report_totals, write_steadily,
}

test "a file that's replaced is read to its end before the new one" with scenarios {
  on_site(() => {
    var first = Controller.new(8), second = Controller.new(4, id: 8)
    publish("t1", first)
    process = start_command(keep_following)
    write_steadily("t1", edit first, 1, 1s, 1)

    first.write(2)
    second.write(1)
    publish("t1", first)
    publish("t1.new", second)
    main_host().run_function(() => io.rename("t1.new", "t1", durable: false))
    wait(1s)
    expect history_of("t1") == "1/0 1/1 1/2 replacement 1/0" and process.stderr() == ""
  })
}

test "the last pass over a replaced or removed file sees past a wiped slot" with scenarios {
  on_site(() => {
    var writer = Controller.new(8)
    publish("t1", writer)
    _ = start_command(keep_following)
    write_steadily("t1", edit writer, 1, 1s, 1)

    writer.write(3)
    writer.wipe(1)
    publish("t1", writer)
    if each(true, false) {
      publish("t1.new", Controller.new(4, id: 8))
      main_host().run_function(() => io.rename("t1.new", "t1", durable: false))
    } else {
      main_host().run_function(() => io.remove("t1", durable: false))
    }

    wait(1s)
    expect history_of("t1") == "1/0 gap:1 1/2 1/3"
  })
}

test "a file that's formatted again in place starts afresh" with scenarios {
  on_site(() => {
    var first = Controller.new(8), second = Controller.new(4, 64, id: 8)
    _ = start_command(keep_following)
    write_steadily("t1", edit first, 2, 1s, 1)
    write_steadily("t1", edit second, 5, 1s, 1)
    expect history_of("t1") == "1/0 1/1 replacement gap:1 1/1 1/2 1/3 1/4"
  })
}

test "the report says when a loss can't be counted" with scenarios {
  on_site(() => {
    for id in [7, 8] {
      var writer = Controller.new(4, id: u32(id))
      writer.write(1)
      copy_from(writer)
    }

    expect report_lines()[2..4]
      == ["lost: at least 0 records", "any after run 1 #0, when the file was replaced"]
  })
}

test "a run that carries on in a new file doesn't have its copied records called lost"
    with scenarios {
  on_site(() => {
    var first = Controller.new(8), second = Controller.new(8, id: 8)
    first.write(5)
    copy_from(first)
    second.number = first.number
    second.write(2)
    copy_from(second)
    expect report_lines()[1..3] == ["copied: 7 records", "lost: at least 0 records"]
  })
}

// Copies from the file, and leaves the next watcher its checkpoint, its lines or a carried line.
fn copy_and_forget(writer: Controller) {
  write_file("t1", writer.file)
  expect run_command(copy_once + each("", " --part-size 1 --keep 1")).exit_code == 0
  if each(false, true) { remove_file("h/t1.checkpoint") }
}

test "a run that goes back to an earlier file doesn't have its copied records called lost"
    with scenarios {
  on_site(() => {
    var (first, second) = leave_first_file()
    second.write(4)
    copy_and_forget(second)
    carry_on_in(edit first, second)
    (written, copied, lost, next) = each((1, 8, 0, 7), (2, 9, 0, 7), (18, 15, 10, 17))
    first.write(written)
    copy_from(first)
    expect report_totals() == ["{copied} records", "at least {lost} records", "0"]
    expect report_lines().has("at least {lost} records: between run 1 #2 and run 1 #{next}")
  })
}

test "nor if the earlier file had more to copy first, and numbers skipped later are still lost"
    with scenarios {
  on_site(() => {
    var (first, second) = leave_first_file()
    first.write(1)
    carry_on_in(edit second, first)
    second.write(3)
    copy_from(second)
    copy_and_forget(first)
    carry_on_in(edit first, second)
    first.write(1)
    first.number += 2
    first.write(1)
    copy_from(first)
    expect report_totals() == ["9 records", "at least 2 records", "0"]
    expect report_lines().has("2 records: run 1 #8 to #9")
  })
}

test "a restart that another file showed isn't counted again, and any other is" with scenarios {
  on_site(() => {
    var (first, second) = leave_first_file()
    first.write(each(0, 1))
    carry_on_in(edit second, first)

    // With none of run 1, the second file doesn't show the restart.
    second.write(each(2, 0))
    second.restart()
    second.write(2)
    copy_and_forget(second)
    carry_on_in(edit first, second)
    first.write(each(1, 2))
    copy_from(first)
    copied = first.written.size + second.written.size
    expect report_totals() == ["{copied} records", "at least 0 records", "1"]
    if closed_names().is_empty() {
      expect report_lines().filter(line => line.starts_with("from")) == ["from run 1 to run 2"]
    }
  })
}

const restarted_elsewhere = """
  \{"type":"record","file":24,"run":1,"sequence":0,"position":1,"text":"rpm=7.04","check":"15fcec38"}
  \{"type":"replacement","noticed":"2027-01-05T03:10:00.750001Z","after":\{"run":1,"sequence":0},"old_file":24,"new_file":28,"check":"0656ac57"}
  \{"type":"record","file":28,"run":3,"sequence":0,"position":1,"text":"rpm=7.84","check":"e786a296"}
  \{"type":"restart","noticed":"2027-01-07T09:00:00.250001Z","from_run":3,"to_run":4,"check":"efc098a8"}
  \{"type":"record","file":28,"run":4,"sequence":0,"position":2,"text":"rpm=7.00","check":"f2af65e5"}

  """

test "a file that comes back counts the restarts before and after another file's" with scenarios {
  on_site(() => {
    var writer = Controller.new(8, 40, id: 24)
    write_speeds(edit writer, ["7.04"])
    writer.restart_as(6)
    write_speeds(edit writer, ["7.80", "7.06"])
    write_file("north", writer.file)
    write_file("h/north.jsonl", restarted_elsewhere)
    expect run_command("follow --once --history h --part-size 1 --keep 1 north").exit_code == 0
    expect printed(run_command("report --history h north")) == """
      north
        copied: 5 records
        lost: at least 0 records
        restarts: 5, or as few as 3 if the controller skips run numbers
        closed parts: 3 (1 still here)
        margin when last read: 6 slots
        margin now: 8 slots; the history is 0 records behind

      """
  })
}
