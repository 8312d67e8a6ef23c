// Helpers for the tests in this folder, which run the real main on a simulated machine.
import io
import sim
import server/scenarios {
  CommandResult, HostProcess, main_host, read_file, read_file_bytes, run_command, start_command,
  wait, write_file,
}
import ../controller { Controller }
import ../history { Place }
import ../samples { in_brief }

// Puts what the controller has written on the machine's disk, in place.
pub fn publish(name: Str, writer: Controller) {
  main_host().edit_disk(disk => disk.files[name] = writer.file)
}

// Returns a ring's history in brief, as in "1/0 gap:3 restart:1>2 2/1".
pub fn history_of(name: Str) -> Text { briefly(read_file("h/{name}.jsonl") else "") }

pub fn briefly(lines: Str) -> Text {
  lines.lines().map(line => in_brief(line) catch e { panic("{line}: {e}") }).join(" ")
}

// Has the controller write this many records at each tick.
pub fn write_steadily(
  name: Str,
  edit writer: Controller,
  records: Int,
  tick: Duration,
  ticks: Int,
) {
  for _ in 0..ticks {
    writer.write(records)
    publish(name, writer)
    wait(tick)
  }
}

// What `history_of` returns if the first run's first records were all copied.
pub fn unbroken(count: Int) -> Text { List.filled_by(count, i => "1/{i}").join(" ") }

pub const copy_once = "follow --history h --once t1"
pub const keep_following = "follow --history h t1"
pub const report_on_t1 = "report --history h t1"
pub const t1_history = Place { folder: "h", name: "t1" }

pub const backward = "it has gone backward: its records are older than the last one copied"
pub const gone_backward = CommandResult { exit_code: 1, stderr: "tidewatch: t1: {backward}\n" }

pub fn copy_from(writer: Controller) {
  publish("t1", writer)
  expect run_command(copy_once) == CommandResult {}
  expect read_file_bytes("t1") == writer.file
}

pub fn copy_in_parts(writer: Controller, options: Str) {
  write_file("t1", writer.file)
  expect run_command("{copy_once} --part-size {options}") == CommandResult {}
}

pub fn closed_names() -> List<Text> {
  main_host()
    .run_function(() => io.list_names("h/closed") catch io.Error { reason: :missing, .. } { [] })
}

// Each part that's there in brief, and then NAME.jsonl.
pub fn files_of(name: Str) -> List<Text> {
  closed_names().map(part => history_of("closed/{part.trim_suffix(".jsonl")}")) + [history_of(name)]
}

// What a command printed. It must have logged nothing.
pub fn printed(outcome: CommandResult, exit_code: Int = 0) -> Text {
  expect outcome.exit_code == exit_code and outcome.stderr == ""
  outcome.stdout
}

// A report's lines, without their indents or the times at which things were noticed.
pub fn lines_in(text: Str) -> List<Text> {
  text.lines().map(line => copy (line.cut_text("Z  ").1 else line.trim()))
}

// What a report gives as copied, lost and restarts.
pub fn totals_in(text: Str) -> List<Text> {
  lines_in(text)
    .filter(line => ["copied", "lost", "restarts"].any(name => line.starts_with(name)))
    .map(line => copy (line.cut_text(": ").1 else panic("it's a total")))
}

pub fn report_lines(exit_code: Int = 0) -> List<Text> {
  lines_in(printed(run_command(report_on_t1), exit_code))
}

pub fn report_totals(exit_code: Int = 0) -> List<Text> {
  totals_in(printed(run_command(report_on_t1), exit_code))
}

// Tries `meddle` before each of the first `count` file operations during `work`. Returns false if
// there may have been more than that.
pub fn meddle_during(count: Int, work: concurrent fn(), meddle: concurrent fn()) -> Bool {
  operation = each(1..=count)
  (_, meddled) = sim.pause_at_file_operation(operation, 1m, work, _ => meddle())
  operation < count or meddled is none
}

// Runs a command to its end, and tries `meddle` before each of its file operations.
pub fn interrupt(
  command: Str,
  meddle: concurrent fn(HostProcess),
  most_operations: Int = 250,
) -> CommandResult {
  process = start_command(command)
  expect meddle_during(most_operations, () => _ = process.wait_for_exit(1m), () => meddle(process))
  CommandResult {
    exit_code: process.wait_for_exit(0s) else panic("it ended"),
    stdout: process.stdout(),
    stderr: process.stderr(),
  }
}
