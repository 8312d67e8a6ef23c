// Follows one ring, a step at a time. No step reads more than one span and two more slots.
import ./entries
import ./history
import ./lookout { Lookout }
import ./pace { Need, Pace, Reading }
import ./pass { Collection, Depth, Found, Search }
import ./ring { FileId, Record, Span }
import ./ring_file { RingFile, Unreadable }
import ./sequence { Progress }

// A ring that seems quiet is searched in full at most this often, and for at most 1% of the time.
const full_search_interval = 1s
const full_search_share = 100

type Phase = resting | searching(Search) | collecting(Collection)

pub type Follower {
  path: Path,
  max_wait: Duration,
  pub readonly reading: Reading,
  pub readonly progress: Progress,
  file: RingFile? = none,
  // The open file has lost its name, and this pass is its last.
  is_draining: Bool = false,
  phase: Phase = :resting,
  // A record that this pass found in the place of the last one copied, under the same run number.
  rival: Record? = none,
  // It's none between passes.
  lookout: Lookout? = none,
  // It's none until the ring has been opened.
  pace: Pace? = none,
  due_at: MonotonicTime,
  ready_at: MonotonicTime,
  pass_began_at: MonotonicTime,
  full_search_at: MonotonicTime,
  // How many new records the latest search found.
  backlog: Int = 0,
  // The latest search found that the ring had gone backward. It may still have records to copy.
  has_gone_backward: Bool = false,
  pub readonly passes_ended: Int = 0,
  // What was wrong with the ring in the latest pass.
  pub readonly trouble: Text? = none,
}

pub fn Follower.new(take path: Path, state: history.State, max_wait: Duration) -> Follower {
  now = Clock.monotonic()
  Follower {
    path,
    max_wait,
    reading: state.reading,
    progress: state.progress,
    due_at: now,
    ready_at: now,
    pass_began_at: now,
    full_search_at: now,
  }
}

pub fn Follower.need(self) -> Need {
  unread = match @phase {
    :resting => 0
    // Until the write position has been found once, any slot that we haven't seen may be unread.
    :searching(search) => if @pace?.position is none { search.slots_left() } else { 0 }
    :collecting(collection) => collection.slots_left()
  }

  overrun_at = @pace?.overrun_at(unread) else MonotonicTime.distant_past()
  idle_until = @lookout?.idle_until else MonotonicTime.distant_past()
  Need { due_at: @due_at, ready_at: @ready_at, overrun_at, idle_until }
}

// Returns the lines to add to the history. A ring that can't be read doesn't stop the others, so
// that's only noted in `trouble`.
pub fn Follower.step(edit self) -> Text {
  // The limits in package.stet wouldn't protect a ring that's inside the history folder.
  claim never uses files except [files.read]

  @ready_at = Clock.monotonic()
  @advance() catch Unreadable(e) {
    (@file, @is_draining) = (none, false)
    @end_pass(e.reason)
    ""
  }
}

fn Follower.advance(edit self) -> Text {
  // This can fail, so it comes before the progress moves on.
  @look_out()
  match replace(edit @phase, :resting) {
    :resting => @begin_pass()
    :searching(search) => @search_on(search)
    :collecting(collection) => return @collect_on(collection)
  }

  ""
}

fn Follower.look_out(edit self) {
  edit watch = @lookout else return
  slot = watch.next_slot(@ready_at) else return
  file = @file else panic("a pass has a file")
  watch.accept(file.glance_at(slot)?.stamp, @ready_at)
}

// Each pass opens the ring by its name, to notice a new file or a new header.
fn Follower.begin_pass(edit self) {
  (@pass_began_at, @rival) = (Clock.monotonic(), none)
  file = RingFile.open(@path) catch e {
    if @file is none { fail e }
    return @begin_draining()
  }

  if @file is some(previous) and not previous.is_same_file(file) { return @begin_draining() }

  if @file?.header != file.header {
    @pace = Pace.new(file.header.slot_count, @reading.rate, @pass_began_at)
    (@backlog, @full_search_at) = (0, @pass_began_at)
  }

  @file = file

  // A quick search could stop short of what shows that the ring has gone backward.
  is_full = @has_gone_backward or (@backlog == 0 and @pass_began_at >= @full_search_at)
  @begin_search(if is_full { :full } else { :quick })
}

// A file that has been removed or replaced may still have records that we haven't read.
fn Follower.begin_draining(edit self) {
  @is_draining = true
  @begin_search(:full)
}

fn Follower.begin_search(edit self, depth: Depth) {
  header = @open_file().header
  @lookout = Lookout.new(header, @ready_at)
  @phase = :searching(Search.new(header, @progress.last_in(header.id), depth, @backlog))
}

fn Follower.open_file(self) -> read RingFile { @file else panic("a pass has a file") }

fn Follower.search_on(edit self, take search: Search) {
  search.accept(@open_file().read(search.next_span() else panic("the search hasn't ended")))
  if search.next_span() is not none {
    @phase = :searching(search)
    return
  }

  now = Clock.monotonic()
  edit speed = @pace else panic("a pass has a pace")
  speed.observe(search.newest?.stamp.position else 0, now)
  if search.depth is :full {
    @full_search_at = now + max(full_search_interval, (now - @pass_began_at) * full_search_share)
  }

  (@backlog, @has_gone_backward) = (search.backlog(), search.has_gone_backward())
  if search.collection() is some(collection) {
    @reading = Reading { rate: speed.rate, spare_slots: search.spare_slots() }
    @phase = :collecting(collection)
  } else {
    @finish_reading()
  }
}

fn Follower.collect_on(edit self, take collection: Collection) -> Text {
  slots = @open_file().read(collection.next_span() else panic("the collection hasn't ended"))

  // This is read after the span, so that a reused run's records can't be taken for the old run's.
  // What the pass has read so far may be from before the restart, so it begins again.
  if @read_rival() is some(rival) and rival != @rival {
    @rival = rival
    @begin_search(:full)
    return ""
  }

  (id, now) = (@open_file().header.id, Clock.now())
  var lines = ""
  for found in collection.accept(slots) {
    add_if_new(edit lines, edit @progress, id, found, @rival, now)
  }

  if collection.next_span() is none { @finish_reading() } else { @phase = :collecting(collection) }
  lines
}

fn Follower.read_rival(self) -> Record? {
  header = @open_file().header
  last = try @progress.last_in(header.id)
  slot = header.slot_of(last.position)

  // One read is enough to rule a rival out.
  if not @progress.is_rival(header.id, try @open_file().glance_at(slot)) { return none }

  slots = @open_file().read(Span { first_slot: slot, count: 1 })
  if slots[0] is :whole(record) and @progress.is_rival(header.id, record) { record } else { none }
}

fn add_if_new(
  edit lines: Text,
  edit progress: Progress,
  file: FileId,
  found: Found,
  rival: Record?,
  now: Moment,
) {
  // A record is added once if it's new, and otherwise not at all.
  claim entries.add_record.calls.size <= 1
  claim (entries.add_record called)
    == sequence.is_after(found.record.stamp, old progress.last_in(file))
  claim if entries.add_record called { progress.last_in(file) == found.record.stamp }

  // It has the events that it was admitted with.
  claim before entries.add_record(_, added_file, record, added_events, _) {
    added_file == file
      and record == found.record
      and last Progress.admit returned some(given)
      and given == added_events
  }

  events = progress.admit(file, found.record, survivor: found.previous, rival: rival) else return
  entries.add_record(edit lines, file, found.record, events, now)
}

fn Follower.finish_reading(edit self) {
  @end_pass(if @has_gone_backward { pass.backward_message } else { none })
}

fn Follower.end_pass(edit self, take trouble: Text?) {
  @lookout = none
  if @is_draining {
    (@file, @is_draining) = (none, false)
    return
  }

  @passes_ended += 1
  @due_at = if @file is not none and @pace is some(speed) {
    speed.next_look_at(@max_wait)
  } else {
    Clock.monotonic() + @max_wait
  }

  @ready_at = @due_at
  @trouble = trouble
}
