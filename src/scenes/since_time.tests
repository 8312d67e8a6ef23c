// Reporting what was noticed from a time on, with --since.
import io
import server/scenarios { CommandResult, main_host, remove_file, run_command, wait, write_file }
import ../controller { Controller }
import ../main { on_site }
import ../report
import ../since { Since }
import ./setups {
  carry_on_in, check_one_moment, close_once, fall_behind, leave_first_file, write_speeds,
}
import ./site { closed_names, copy_in_parts, history_of, interrupt, printed, t1_history, totals_in }

const two_nights = """
  \{"type":"record","file":24,"run":1,"sequence":0,"position":1,"text":"rpm=7.04","check":"15fcec38"}
  \{"type":"record","file":24,"run":1,"sequence":1,"position":2,"text":"rpm=7.84","check":"49633e83"}
  \{"type":"gap","noticed":"2027-01-05T03:10:00.750001Z","after":\{"run":1,"sequence":1},"before":\{"run":4,"sequence":2},"count":9,"is_exact":false,"check":"4f18fd7e"}
  \{"type":"restart","noticed":"2027-01-05T03:10:00.750001Z","from_run":1,"to_run":4,"check":"7f8faa93"}
  \{"type":"record","file":24,"run":4,"sequence":2,"position":12,"text":"rpm=7.02","check":"6548e681"}
  \{"type":"gap","noticed":"2027-01-07T09:00:00.250001Z","after":\{"run":4,"sequence":2},"before":\{"run":4,"sequence":6},"count":3,"is_exact":true,"check":"6f1e6015"}
  \{"type":"record","file":24,"run":4,"sequence":6,"position":16,"text":"rpm=7.05","check":"18ab3e68"}
  \{"type":"restart","noticed":"2027-01-07T09:01:30.500001Z","from_run":4,"to_run":5,"check":"6a9131b7"}
  \{"type":"record","file":24,"run":5,"sequence":0,"position":17,"text":"rpm=7.07","check":"3499250b"}

  """

// Gives north one of those histories, and a ring that ends with the same record.
fn set_up_north(lines: Str) {
  var writer = Controller { ..Controller.new(8, 40, id: 24), run: 5, position: 17 }
  write_speeds(edit writer, ["7.07"])
  write_file("north", writer.file)
  write_file("h/north.jsonl", lines)
}

const midnight = "2027-01-07T00:00:00Z"

fn report_since(time: Str) -> CommandResult {
  run_command("report --history h --since {time} north")
}

fn close_north() {
  expect run_command("follow --once --history h --part-size 250 north") == CommandResult {}
}

test "--since reports what was noticed then or later, even in a closed part" with scenarios {
  on_site(() => {
    set_up_north(two_nights)
    is_closed = each(false, true)
    if is_closed { close_north() }
    gap = "3 records\n    2027-01-07T09:00:00.250001Z  3 records: run 4 #3 to #5"
    (time, lost) = each(
      (midnight, gap),
      ("2027-01-07T09:00:00.250001Z", gap),
      ("2027-01-07T09:00:00.250002Z", "0 records"),
    )

    closed = if is_closed { "  closed parts: 1 (1 still here)\n" } else { "" }
    expect report_since(time) == CommandResult {
      stdout: "north\n  copied: 5 records\n  lost since {time}: {lost}\n"
        + "  restarts since {time}: 1\n    2027-01-07T09:01:30.500001Z  from run 4 to run 5\n"
        + "{closed}  margin now: 8 slots; the history is 0 records behind\n",
    }
  })
}

test "a bad time for --since is a wrong command line" with scenarios {
  on_site(() => {
    set_up_north(two_nights)
    outcome = report_since(each("2027-02-30T00:00:00Z", "2027-01-07T00:00:00+00:00", "2027-01-07"))
    expect outcome.exit_code == 2 and outcome.stdout == "" and outcome.stderr.contains("--since")
  })
}

const clock_set_back = """
  \{"type":"record","file":24,"run":1,"sequence":0,"position":1,"text":"rpm=7.04","check":"15fcec38"}
  \{"type":"record","file":24,"run":1,"sequence":1,"position":2,"text":"rpm=7.84","check":"49633e83"}
  \{"type":"gap","noticed":"2027-01-07T09:00:00.250001Z","after":\{"run":1,"sequence":1},"before":\{"run":4,"sequence":2},"count":9,"is_exact":false,"check":"daa589c0"}
  \{"type":"restart","noticed":"2027-01-07T09:00:00.250001Z","from_run":1,"to_run":4,"check":"03fb0637"}
  \{"type":"record","file":24,"run":4,"sequence":2,"position":12,"text":"rpm=7.02","check":"6548e681"}
  \{"type":"gap","noticed":"2027-01-05T03:10:00.750001Z","after":\{"run":4,"sequence":2},"before":\{"run":4,"sequence":6},"count":3,"is_exact":true,"check":"6d205cdd"}
  \{"type":"record","file":24,"run":4,"sequence":6,"position":16,"text":"rpm=7.05","check":"18ab3e68"}
  \{"type":"restart","noticed":"2027-01-07T09:01:30.500001Z","from_run":4,"to_run":5,"check":"6a9131b7"}
  \{"type":"record","file":24,"run":5,"sequence":0,"position":17,"text":"rpm=7.07","check":"3499250b"}

  """

test "each line goes by its own time, if the watcher's clock was set back" with scenarios {
  on_site(() => {
    set_up_north(clock_set_back)
    expect report_since(midnight) == CommandResult {
      stdout: """
        north
          copied: 5 records
          lost since 2027-01-07T00:00:00Z: at least 9 records
            2027-01-07T09:00:00.250001Z  at least 9 records: between run 1 #1 and run 4 #2
          restarts since 2027-01-07T00:00:00Z: 4, or as few as 2 if the controller skips run numbers
            2027-01-07T09:00:00.250001Z  from run 1 to run 4
            2027-01-07T09:01:30.500001Z  from run 4 to run 5
          margin now: 8 slots; the history is 0 records behind

        """,
    }
  })
}

const replaced_earlier = """
  \{"type":"record","file":24,"run":1,"sequence":0,"position":1,"text":"rpm=7.04","check":"15fcec38"}
  \{"type":"record","file":24,"run":1,"sequence":1,"position":2,"text":"rpm=7.84","check":"49633e83"}
  \{"type":"replacement","noticed":"2027-01-05T03:10:00.750001Z","after":\{"run":1,"sequence":1},"old_file":24,"new_file":28,"check":"3a364f5f"}
  \{"type":"record","file":28,"run":1,"sequence":0,"position":1,"text":"rpm=7.00","check":"11a460f3"}

  """

test "--since applies to each ring, and only a later replacement marks the total" with scenarios {
  on_site(() => {
    var writer = Controller.new(8, 40, id: 28)
    write_speeds(edit writer, ["7.00"])
    for name in ["north", "south"] { write_file(name, writer.file) }
    write_file("h/north.jsonl", replaced_earlier)
    write_file(
      "h/south.jsonl",
      replaced_earlier.replace("05T03:10:00.75", "07T09:00:00.25").replace("3a364f5f", "94e6ea36"),
    )

    expect run_command("report --history h --since {midnight} north south") == CommandResult {
      stdout: """
        north
          copied: 3 records
          lost since 2027-01-07T00:00:00Z: 0 records
          restarts since 2027-01-07T00:00:00Z: 0
          margin now: 8 slots; the history is 0 records behind

        south
          copied: 3 records
          lost since 2027-01-07T00:00:00Z: at least 0 records
            2027-01-07T09:00:00.250001Z  any after run 1 #1, when the file was replaced
          restarts since 2027-01-07T00:00:00Z: 0
          margin now: 8 slots; the history is 0 records behind

        """,
    }
  })
}

fn totals_since(time: Str, exit_code: Int = 0, ring: Str = "north") -> List<Text> {
  totals_in(printed(run_command("report --history h --since {time} {ring}"), exit_code))
}

test "a total since a time is a lower bound once a part that it needs has gone" with scenarios {
  on_site(() => {
    set_up_north(two_nights)
    close_north()
    remove_file("h/closed/north.000001.jsonl")
    expect totals_since(midnight) == ["5 records", "at least 0 records", "at least 0"]
  })
}

test "a missing part doesn't mark a total if all that it added was earlier" with scenarios {
  on_site(() => {
    set_up_north(each(two_nights, clock_set_back))
    close_north()
    remove_file("h/closed/north.000001.jsonl")
    if each(false, true) { remove_file("h/north.checkpoint") }
    (time, lost, restarts) = each(
      ("2027-01-07T09:00:00.250001Z", "at least 0 records", "at least 0"),
      ("2027-01-07T09:00:00.250002Z", "0 records", "at least 0"),
      ("2027-01-07T09:01:30.500001Z", "0 records", "at least 0"),
      ("2027-01-07T09:01:30.500002Z", "0 records", "0"),
    )

    expect totals_since(time) == ["5 records", lost, restarts]
  })
}

test "an earlier part that has gone doesn't mark the totals of a later one that's there"
    with scenarios {
  on_site(() => {
    set_up_north(two_nights)
    close_north()
    remove_file("h/closed/north.000001.jsonl")

    time = "{Clock.now()}"
    var writer = Controller { ..Controller.new(8, 40, id: 24), run: 6, number: 1, position: 19 }
    writer.write(1)
    write_file("north", writer.file)
    close_north()
    expect history_of("closed/north.000002") == "carried gap:1 restart:5>6 6/1"
    expect totals_since(time) == ["6 records", "1 record", "1"]
  })
}

// What was carried over from `two_nights` before the totals had times.
const carried_without_times = """
  \{"type":"carried","parts":1,"totals":\{"copied":5,"lost":12,"is_loss_exact":false,"restarts":4,"restart_lines":2,"has_damage":false},"progress":\{"latest":[[24,\{"run":5,"sequence":0,"position":17}]],"payloads":[[24,"cnBtPTcuMDc="]],"current":24},"check":"dff6ec64"}

  """

test "a part that was closed before times were carried may have had any" with scenarios {
  on_site(() => {
    set_up_north(carried_without_times)
    write_file("h/closed/north.000001.jsonl", two_nights)
    expect totals_since(midnight) == ["5 records", "3 records", "1"]

    // A later part's times say nothing about the old one's.
    var writer = Controller { ..Controller.new(8, 40, id: 24), run: 6, number: 1, position: 19 }
    writer.write(1)
    write_file("north", writer.file)
    close_north()
    far_ahead = "9999-01-01T00:00:00Z"
    expect history_of("closed/north.000002") == "carried gap:1 restart:5>6 6/1"
    expect totals_since(far_ahead) == ["6 records", "0 records", "0"]
    remove_file("h/closed/north.000002.jsonl")
    remove_file("h/closed/north.000001.jsonl")
    expect totals_since(far_ahead) == ["6 records", "at least 0 records", "at least 0"]
  })
}

const long_ago = "1970-01-01T00:00:00Z"

test "a missing part only marks the totals that it added to" with scenarios {
  on_site(() => {
    _ = fall_behind()
    expect run_command(close_once) == CommandResult {}
    gone = [1, 2, 3, 4].filter(_ => each(false, true))
    for number in gone { remove_file("h/closed/t1.00000{number}.jsonl") }
    expect totals_since(long_ago, ring: "t1") == [
      "7 records",
      if gone.has(2) { "at least 0 records" } else { "1 record" },
      if gone.has(3) { "at least 0" } else { "1" },
    ]
  })
}

test "after an earlier lower bound, a missing part marks the total just if it had a replacement"
    with scenarios {
  on_site(() => {
    var first = Controller.new(8), second = Controller.new(8, id: 8)
    first.write(1)
    second.write(1)
    for writer in [first, second] { copy_in_parts(writer, "1") }
    wait(1h)
    time = "{Clock.now()}"

    // The first file is put back for a while, and so the carried totals don't show it.
    is_replaced = each(false, true)
    first.write(1)
    second.write(1)
    if is_replaced { copy_in_parts(first, "1") }
    copy_in_parts(second, "1")
    for name in closed_names()[2..] { remove_file("h/closed/{name}") }
    expect totals_since(time, ring: "t1")[1..]
      == [if is_replaced { "at least 0 records" } else { "0 records" }, "0"]
  })
}

test "a missing part marks a total since a time if a run came back in it" with scenarios {
  on_site(() => {
    var (first, second) = leave_first_file()
    first.write(1)
    carry_on_in(edit second, first)
    second.write(1)
    for writer in [second, first] { copy_in_parts(writer, "1") }
    wait(1h)
    time = "{Clock.now()}"
    carry_on_in(edit first, second)
    first.write(1)
    copy_in_parts(first, "1")
    expect history_of("closed/t1.000004") == "carried gap:0+ 1/5"
    remove_file("h/closed/t1.000004.jsonl")
    expect totals_since(time, ring: "t1")[1] == "at least 0 records"
  })
}

test "a damaged line marks the totals since a time, whatever time it shows" with scenarios {
  on_site(() => {
    set_up_north(two_nights)
    expect run_command("follow --once --history h north") == CommandResult {}
    damaged = two_nights.replace("2027-01-07T09:00", "2027-01-06T09:00")
    is_closed_first = each(false, true)
    if is_closed_first { close_north() }
    write_file(
      if is_closed_first { "h/closed/north.000001.jsonl" } else { "h/north.jsonl" },
      damaged,
    )
    copied = if is_closed_first { "5 records" } else { "at least 5 records" }
    expect totals_since(midnight, exit_code: 1) == [copied, "at least 0 records", "at least 1"]

    close_north()
    remove_file("h/closed/north.000001.jsonl")
    expect totals_since(midnight) == [copied, "at least 0 records", "at least 0"]
  })
}

test "totals since a time are right or marked, whenever parts go during the report" with scenarios {
  on_site(() => {
    _ = fall_behind()
    expect run_command(close_once) == CommandResult {}
    outcome = interrupt("report --history h --since {long_ago} t1", _ => {
      main_host().run_function(() => io.remove_tree("h/closed"))
    })

    expect totals_in(printed(outcome)) == [
      "7 records",
      if outcome.stdout.contains("1 record: run 1 #3") { "1 record" } else { "at least 0 records" },
      if outcome.stdout.contains("from run 1 to run 2") { "1" } else { "at least 0" },
    ]
  })
}

test "totals since a time stay exact, however far a closing has got" with scenarios {
  on_site(() => {
    _ = fall_behind()
    _ = interrupt(close_once, _ => {
      found = main_host().run_function(() => report.of_ring("t1", t1_history, Since.read(long_ago)))
      expect found.is_all_well
      check_one_moment(found.text.replace(" since {long_ago}", ""))
    })
  })
}

const second_part = """
  \{"type":"carried","parts":1,"totals":\{"copied":2,"lost":2,"is_loss_exact":true,"restarts":0,"restart_lines":0,"has_damage":false,"latest_loss":"2027-01-05T03:10:00.750001Z"},"progress":\{"latest":[[24,\{"run":1,"sequence":3,"position":4}]],"payloads":[[24,"cnBtPTcuODE="]],"current":24},"check":"81c289ba"}
  \{"type":"gap","noticed":"2027-01-07T09:00:00.250001Z","after":\{"run":1,"sequence":3},"before":\{"run":1,"sequence":7},"count":3,"is_exact":true,"check":"c4cced94"}
  \{"type":"record","file":24,"run":1,"sequence":7,"position":8,"text":"rpm=7.48","check":"d89684a0"}
  \{"type":"record","file":24,"run":1,"sequence":8,"position":9,"text":"rpm=7.06","check":"cd7fa76b"}

  """

const after_second_part = """
  \{"type":"carried","parts":2,"totals":\{"copied":4,"lost":5,"is_loss_exact":true,"restarts":0,"restart_lines":0,"has_damage":false,"latest_loss":"2027-01-07T09:00:00.250001Z"},"progress":\{"latest":[[24,\{"run":1,"sequence":8,"position":9}]],"payloads":[[24,"cnBtPTcuMDY="]],"current":24},"check":"d252c595"}

  """

test "a part that an earlier build closed is reported without the one before it" with scenarios {
  on_site(() => {
    var writer = Controller { ..Controller.new(8, 40, id: 24), number: 7, position: 8 }
    write_speeds(edit writer, ["7.48", "7.06"])
    write_file("north", writer.file)
    write_file("h/closed/north.000002.jsonl", second_part)
    write_file("h/north.jsonl", after_second_part)
    expect printed(report_since(midnight)) == """
      north
        copied: 4 records
        lost since 2027-01-07T00:00:00Z: 3 records
          2027-01-07T09:00:00.250001Z  3 records: run 1 #4 to #6
        restarts since 2027-01-07T00:00:00Z: 0
        closed parts: 2 (1 still here)
        margin now: 8 slots; the history is 0 records behind

      """

    write_file("h/closed/north.000002.jsonl", second_part.replace("rpm=7.48", "rpn=7.48"))
    expect printed(run_command("report --history h north"), exit_code: 1) == """
      north
        copied: 4 records
        lost: 5 records
          2027-01-07T09:00:00.250001Z  3 records: run 1 #4 to #6
        restarts: 0
        damaged lines in the history: 1
        closed parts: 2 (1 still here)
        margin now: 8 slots; the history is 0 records behind

      """
  })
}
