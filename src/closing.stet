// Closing parts. The one step that counts is the save that replaces NAME.jsonl with a carried line.
// Before it, the parts are only drafts beside the history. After it, their numbers are used up and
// nothing in them is needed again, and only then do they move to `closed`.
part of history

// Each file that's being synced takes a descriptor.
const max_syncs_at_once = 32

// Closes NAME.jsonl with these last lines, and then makes a part of each of `more`. They all share
// one round of syncs, so that a slow disk makes the rounds larger, and doesn't fall ever further
// behind.
fn History.close(edit self, ending: [u8], more: [[u8]]) {
  first: Number = @state.closed.parts + 1
  var carried = Carried {
    parts: @state.closed.parts,
    totals: @state.closed.totals,
    progress: @state.progress,
  }

  @log.add(ending)
  add_part(edit carried, @log.file, ending)
  @log.sync()
  @place.link_as_part(first)

  for lines in more {
    path = parts.path(@place, :closing, carried.parts + 1)
    draft = io.create_new(path, replacing: @place.lines())
    draft.add(concat([carried.line(), lines]))
    add_part(edit carried, io.open(path), lines)
  }

  numbers: List<Number> = List.filled_by(more.size + 1, i => first + i)
  drafts = numbers[1..].map(number => parts.path(@place, :closing, number))
  _ = tasks.map(drafts + [@place.folder], max_syncs_at_once, path => io.sync(path))

  line = carried.line()
  io.save(@place.lines(), line)
  @log = io.open_appender(@place.lines())
  if @log.size != line.size { fail @place.unusable(:changed) }
  @state = State { ..State.after(carried, line.size), reading: @state.reading }
  parts.publish(@place, numbers)
}

// With a second name in place of a move, there's a NAME.jsonl at every moment.
fn Place.link_as_part(self, number: Number) {
  // The part would only be the symbolic link, and its lines would be replaced.
  if file_details.metadata(@lines(), follow: false)?.kind is some(:link) {
    fail io.error(@lines(), :link)
  }

  file_details.make_hard_link(@lines(), parts.path(self, :closing, number))
}

// Takes in a part, of whose lines `progress` has seen all but the `ending`. The totals come from
// the file, so that they're what the report would have said of it, even if it has been damaged.
fn add_part(edit carried: Carried, file: io.File, ending: [u8]) {
  carried.parts += 1
  var bytes_read = 0
  each_line(file, 0, line => {
    carried.totals.add_line(line)
    share_time(edit bytes_read, line)
    true
  })

  // Only each file's last record matters, and that's the last line or just before a replacement.
  var rest = ending
  while rest.find('\n') is some(length) {
    line = rest[..length + 1]
    rest = rest[line.size..]
    if rest.is_empty() or entries.is_replacement(rest) { move_on(edit carried.progress, line) }
    share_time(edit bytes_read, line)
  }

  _ = tasks.sleep(0s)  // There may be thousands of small parts.
}

fn move_on(edit progress: Progress, line: [u8]) {
  // A replacement comes before a record's other events, so this is a record's line.
  some(:record(copied)) = entries.decode(line) else panic("the line is a record's")
  record = copied.record() else panic("the record has a payload")
  _ = progress.admit(copied.file, record) else panic("the record is new")
}

const bytes_per_turn = 16 << 10

// Gives the rings a turn now and then. `yield_now` would keep them waiting for a millisecond for
// each history that's being closed.
fn share_time(edit bytes_read: Int, line: [u8]) {
  bytes_read += line.size
  if bytes_read >= bytes_per_turn {
    bytes_read = 0
    _ = tasks.sleep(0s)
  }
}
