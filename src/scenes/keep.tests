// Deleting old parts, with --keep.
import server/scenarios {
  CommandResult, read_file, remove_file, run_command, set_disk_fault, start_command, wait,
  write_file,
}
import ../controller { Controller }
import ../main { on_site }
import ./setups { close_history_with_losses, write_speeds }
import ./site {
  closed_names, copy_in_parts, copy_once, files_of, keep_following, publish, report_on_t1,
  write_steadily,
}

fn deleted(numbers: [Int]) -> CommandResult {
  lines = numbers.map(number => "tidewatch: deleted h/closed/t1.{number.zero_pad(6)}.jsonl\n")
  CommandResult { stderr: lines.join("") }
}

test "--keep deletes the oldest parts, and the report keeps its totals" with scenarios {
  on_site(() => {
    var writer = close_history_with_losses()
    write_speeds(edit writer, ["7.06", "7.08", "7.03", "7.09", "7.03"])
    write_file("t1", writer.file)
    write_file("h/closed/t1.000001.jsonl.gz", "not a part\n")
    expect run_command("{copy_once} --part-size 250 --keep 1") == deleted([1, 2])
    expect closed_names() == ["t1.000001.jsonl.gz", "t1.000003.jsonl"]
    expect run_command(report_on_t1) == CommandResult {
      stdout: """
        t1
          copied: 10 records
          lost: at least 13 records
          restarts: 3, or as few as 1 if the controller skips run numbers
          closed parts: 3 (1 still here)
          margin when last read: 3 slots
          margin now: 8 slots; the history is 0 records behind

        """,
    }
  })
}

test "--keep counts the parts that are there, as it starts, and only its own ring's"
    with scenarios {
  on_site(() => {
    var writer = Controller.new(8)
    writer.write(6)
    copy_in_parts(writer, "1")
    for number in [2, 5] { remove_file("h/closed/t1.00000{number}.jsonl") }
    write_file("h/closed/t2.000001.jsonl", "")
    expect run_command("{copy_once} --part-size 1M --keep 4") == deleted([])
    expect run_command("{copy_once} --part-size 1M --keep 2") == deleted([1, 3])
    expect closed_names() == ["t1.000004.jsonl", "t1.000006.jsonl", "t2.000001.jsonl"]
  })
}

test "--keep isn't put off past the watcher's end, however slow it was the last time"
    with scenarios {
  on_site(() => {
    var writer = Controller.new(8)
    writer.write(2)
    copy_in_parts(writer, "1")
    writer.write(2)
    publish("t1", writer)

    // The checkpoint shows that the history is nearly open, and the first pruning comes next.
    remove_file("h/t1.checkpoint")
    set_disk_fault(:slow(10ms))
    process = start_command("{copy_once} --part-size 1 --keep 1")
    while read_file("h/t1.checkpoint") is none { wait(1ms) }

    // That one is so slow that the pruner is still resting when the last parts are closed.
    set_disk_fault(:stalled("h/closed"))
    wait(1s)
    set_disk_fault(:ok)
    expect process.wait_for_exit(500ms) == 0 and process.stderr() == deleted([1, 2, 3]).stderr
    expect closed_names() == ["t1.000004.jsonl"]
  })
}

test "a watcher that refuses to start deletes and closes nothing, for any ring" with scenarios {
  on_site(() => {
    var writer = Controller.new(8)
    writer.write(5)
    copy_in_parts(writer, "150")
    write_file("h/closed/t2.000001.jsonl", "")
    expect run_command("{copy_once} t2 --part-size 1 --keep 1").exit_code == 3
    expect files_of("t1") == ["1/0 1/1", "carried 1/2 1/3", "", "carried 1/4"]
  })
}

type PartCount = Int where 1 <= it <= 4
type Chore = close(PartCount) | take_away(PartCount) | put_back(PartCount)

test "--keep leaves the highest parts that are there, whichever are taken away or put back" (
  keep: PartCount,
  chores: List<Chore>,
) with scenarios {
  on_site(() => {
    var writer = Controller.new(8), there = List<Int>(), gone = List<Int>()
    publish("t1", writer)
    process = start_command("{keep_following} --part-size 1 --keep {keep}")
    for chore in chores.first_items(12) {
      match chore {
        :close(count) => {
          write_steadily("t1", edit writer, count, 1s, 1)
          there = (there + List.filled_by(count, i => writer.number - i)).sorted()
          while there.size > keep { gone.push(there.remove(0)) }
        }
        :take_away(age) if age <= there.size => {
          remove_file("h/closed/t1.{there.remove(there.size - age).zero_pad(6)}.jsonl")
        }
        :put_back(number) if number <= writer.number and not there.has(number) => {
          write_file("h/closed/t1.{number.zero_pad(6)}.jsonl", "")
          there.push(number)
        }
        else => {}
      }
    }

    expect closed_names() == there.sorted().map(number => "t1.{number.zero_pad(6)}.jsonl")
    expect process.stderr() == deleted(gone).stderr
  })
}
