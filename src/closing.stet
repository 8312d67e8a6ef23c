// Closing parts. The one step that counts is the rename that replaces NAME.jsonl with a carried
// line. Before it, the parts are only drafts beside the history. After it, their numbers are used
// up and nothing in them is needed again, and only then do they move to `closed`.
part of history

// Each file that's being synced takes a descriptor.
const max_syncs_at_once = 16

// Closes NAME.jsonl with these last lines, and then makes a part of each of `more`. They all share
// one round of syncs, so that a slow disk makes the rounds larger, and doesn't fall ever further
// behind.
fn History.close(edit self, ending: [u8], more: [[u8]]) {
  // NAME.jsonl is only replaced once its lines are on the disk, and have another name.
  claim before io.rename(_, _, _) {
    io.Appender.sync returned _ and file_details.make_hard_link returned _
  }

  // No part moves to `closed` before NAME.jsonl has been replaced.
  claim before io.rename_new(_, _, _) { io.rename returned _ }

  first: Number = @state.closed.parts + 1
  var carried = Carried {
    parts: @state.closed.parts,
    totals: @state.closed.totals,
    progress: @state.progress,
  }

  @log.add(ending)
  add_part(edit carried, @log.file, ending)
  @log.sync()
  @place.link_as_part(first)

  var drafts = List<Path>()
  for lines in more {
    draft = @place.write_draft(carried, lines)
    add_part(edit carried, io.open(draft), lines)
    drafts.push(draft)
  }

  next = @place.write_draft(carried, [])
  _ = tasks.map(drafts + [next, @place.folder], max_syncs_at_once, path => io.sync(path))
  io.rename(next, @place.lines(), durable: false)
  io.sync(@place.folder)

  // The old lock is held until we have the new one. A second watcher may get that first, but it
  // gives up when it finds the old one on the draft.
  @log = io.open_appender(@place.lines())
  line_size = carried.line().size
  if @log.size != line_size { fail @place.unusable(:changed) }
  @state = State { ..State.after(carried, line_size), reading: @state.reading }
  parts.publish(@place, List.filled_by(more.size + 1, i => first + i))
}

// Writes the file that comes after the parts that are carried over.
fn Place.write_draft(self, carried: Carried, lines: [u8]) -> Path {
  path = parts.path(self, :closing, carried.parts + 1)
  file = io.create_new(path, replacing: @lines())
  file.add(concat([carried.line(), lines]))
  file.close()
  path
}

// Checks the parts that a starting watcher finds, and undoes any closing that hadn't taken effect.
// Returns the drafts of one that had, which still have to move to `closed`.
fn Place.sort_out_parts(self, state: State) -> List<Number> {
  reached = state.closed.parts
  drafts = parts.list(self, :closing)
  unpublished = drafts.filter(number => number <= reached)
  for number in unpublished {
    _lock = io.lock(parts.path(self, :closing, number), 0s) catch io.Error { reason: :busy, .. } {
      fail @unusable(:in_use)
    }
  }

  if parts.list(self, :closed).first_where(number => number > reached) is some(number) {
    fail @not_reached(:closed, number)
  }

  abandoned = drafts.filter(number => number > reached)
  for number in abandoned {
    // An empty history can't have begun a closing, so this may be all that's left of another's
    // part.
    if state.size == 0 { fail @not_reached(:closing, number) }
    io.remove(parts.path(self, :closing, number), durable: false)
  }

  if not abandoned.is_empty() { io.sync(@folder) }
  unpublished
}

fn Place.not_reached(self, stage: parts.Stage, number: Number) -> Unusable {
  Unusable { path: parts.path(self, stage, number).display(), problem: :not_reached }
}

// With a second name in place of a move, there's a NAME.jsonl at every moment.
fn Place.link_as_part(self, number: Number) {
  // The part would only be the symbolic link, and its lines would be replaced.
  if file_details.metadata(@lines(), follow: false)?.kind is some(:link) {
    fail io.error(@lines(), :link)
  }

  file_details.make_hard_link(@lines(), parts.path(self, :closing, number))
}

// Takes in a part, of whose lines `progress` has seen all but the `ending`. The totals come from
// the file, so that they're what the report would have said of it, even if it has been damaged.
fn add_part(edit carried: Carried, file: io.File, ending: [u8]) {
  carried.parts += 1
  each_line(file, 0, line => {
    carried.totals.add(entries.skim(line))
    true
  })

  var lines = Replay.new(carried.progress), rest = ending
  while rest.find('\n') is some(length) {
    lines.add(rest[..length + 1])
    rest = rest[length + 1..]
  }

  carried.progress = lines.finish()
}
