// Follows one ring, a step at a time. No step reads more than one span and two more slots.
import ./entries
import ./history
import ./lookout { Lookout }
import ./pace { Need, Pace, Rate, Reading }
import ./pass { Collection, Depth, Found, Search, backward_message }
import ./ring { FileId, Record, Span }
import ./ring_file { RingFile, Unreadable }
import ./sequence { Progress }

// A ring that seems quiet is searched in full at most this often, and for at most 1% of the time.
const full_search_interval = 1s
const full_search_share = 100

// What's known of a ring for as long as it's the same file, with the same header.
type OpenRing {
  file: RingFile,
  pace: Pace,
  full_search_at: MonotonicTime,
  // How many new records the latest search found.
  backlog: Int = 0,
  // That's the latest search's verdict. The ring may still have records to copy.
  has_gone_backward: Bool = false,
}

// What lasts from the beginning of a pass to its end.
type Pass {
  ring: OpenRing,
  began_at: MonotonicTime,
  lookout: Lookout,
  // The file has lost its name, and this pass is its last.
  is_draining: Bool,
  // A record that was found in the place of the last one copied, under the same run number.
  rival: Record? = none,
}

type Phase =
  | closed(overrun_at: MonotonicTime)  // It stays as urgent as it was when it was last open.
  | resting(OpenRing)
  | searching(Pass, Search)
  | collecting(Pass, Collection)

pub type Follower {
  path: Path,
  max_wait: Duration,
  pub readonly reading: Reading,
  pub readonly progress: Progress,
  phase: Phase = :closed(MonotonicTime.distant_past()),
  due_at: MonotonicTime,
  ready_at: MonotonicTime,
  pub readonly passes_ended: Int = 0,
  // What was wrong with the ring in the latest pass.
  pub readonly trouble: Text? = none,
}

pub fn Follower.new(take path: Path, state: history.State, max_wait: Duration) -> Follower {
  now = Clock.monotonic()
  Follower {
    path,
    max_wait,
    reading: state.reading,
    progress: state.progress,
    due_at: now,
    ready_at: now,
  }
}

pub fn Follower.need(self) -> Need {
  unread = match @phase {
    :closed(_) | :resting(_) => 0
    // Until the write position has been found once, any slot that we haven't seen may be unread.
    :searching(pass, search) => if pass.ring.pace.position is none {
      search.slots_left()
    } else {
      0
    }
    :collecting(_, collection) => collection.slots_left()
  }

  idle_until = match @phase {
    :closed(_) | :resting(_) => MonotonicTime.distant_past()
    :searching(pass, _) | :collecting(pass, _) => pass.lookout.idle_until
  }

  Need { due_at: @due_at, ready_at: @ready_at, overrun_at: @phase.overrun_at(unread), idle_until }
}

fn Phase.overrun_at(self, unread: Int) -> MonotonicTime {
  match self {
    :closed(overrun_at) => overrun_at
    :resting(ring) => ring.pace.overrun_at(unread)
    :searching(pass, _) | :collecting(pass, _) => pass.ring.pace.overrun_at(unread)
  }
}

// Returns the lines to add to the history. A ring that can't be read doesn't stop the others, so
// that's only noted in `trouble`.
pub fn Follower.step(edit self) -> Text {
  // The limits in package.stet wouldn't protect a ring that's inside the history folder.
  claim never uses files except [files.read]

  @ready_at = Clock.monotonic()
  @advance() catch Unreadable(e) {
    @end_pass(e.reason, next_at: Clock.monotonic() + @max_wait)
    ""
  }
}

fn Follower.advance(edit self) -> Text {
  // The ring is left closed unless the step gets as far as setting the next phase.
  closed = Phase.closed(@phase.overrun_at(unread: 0))
  match replace(edit @phase, closed) {
    :closed(_) => @begin_pass(none)
    :resting(ring) => @begin_pass(ring)
    :searching(pass, search) => @search_on(pass, search)
    :collecting(pass, collection) => return @collect_on(pass, collection)
  }

  ""
}

fn Follower.begin_pass(edit self, take previous: OpenRing?) {
  began_at = Clock.monotonic()
  (ring, is_draining) = @open(previous, began_at)

  // A quick search could stop short of a file's last records, or of what shows that it has gone
  // backward.
  is_full =
    is_draining or ring.has_gone_backward or (ring.backlog == 0 and began_at >= ring.full_search_at)
  lookout = Lookout.new(ring.file.header, @ready_at)
  @begin_search(Pass { ring, began_at, lookout, is_draining }, if is_full { :full } else { :quick })
}

// Each pass opens the ring by its name, to notice a new file or a new header. But a file that has
// lost that name may still have records that we haven't read, so this returns that one, and true.
fn Follower.open(self, take previous: OpenRing?, now: MonotonicTime) -> (OpenRing, Bool) {
  rate = @reading.rate
  var ring = take previous else return (OpenRing.new(RingFile.open(@path), rate, now), false)
  file = RingFile.open(@path) catch Unreadable(_) { return (ring, true) }
  if not ring.file.is_same_file(file) { return (ring, true) }
  if ring.file.header != file.header { return (OpenRing.new(file, rate, now), false) }

  ring.file = file
  (ring, false)
}

fn OpenRing.new(take file: RingFile, rate: Rate, now: MonotonicTime) -> OpenRing {
  OpenRing { pace: Pace.new(file.header.slot_count, rate, now), file, full_search_at: now }
}

fn Follower.begin_search(edit self, take pass: Pass, depth: Depth) {
  header = pass.ring.file.header
  search = Search.new(header, @progress.last_in(header.id), depth, pass.ring.backlog)
  @phase = :searching(pass, search)
}

fn Pass.look_out(edit self, now: MonotonicTime) {
  slot = @lookout.next_slot(now) else return
  @lookout.accept(@ring.file.glance_at(slot)?.stamp, now)
}

fn Follower.search_on(edit self, take pass: Pass, take search: Search) {
  pass.look_out(@ready_at)
  search.accept(pass.ring.file.read(search.next_span() else panic("the search hasn't ended")))
  if search.next_span() is not none {
    @phase = :searching(pass, search)
    return
  }

  pass.ring.learn_from(search, pass.began_at)
  collection = search.collection() else return @finish_reading(pass)
  @reading = Reading { rate: pass.ring.pace.rate, spare_slots: search.spare_slots() }
  @phase = :collecting(pass, collection)
}

// Takes in a search that has just ended.
fn OpenRing.learn_from(edit self, search: Search, began_at: MonotonicTime) {
  now = Clock.monotonic()
  @pace.observe(search.newest?.stamp.position else 0, now)
  if search.depth is :full {
    @full_search_at = now + max(full_search_interval, (now - began_at) * full_search_share)
  }

  (@backlog, @has_gone_backward) = (search.backlog(), search.has_gone_backward())
}

// Any read can fail, so they all come before the progress moves on.
fn Follower.collect_on(edit self, take pass: Pass, take collection: Collection) -> Text {
  pass.look_out(@ready_at)
  slots = pass.ring.file.read(collection.next_span() else panic("the collection hasn't ended"))

  // This is read after the span, so that a reused run's records can't be taken for the old run's.
  // What the pass has read so far may be from before the restart, so it begins again.
  if @read_rival(pass.ring.file) is some(rival) and rival != pass.rival {
    pass.rival = rival
    pass.lookout = Lookout.new(pass.ring.file.header, @ready_at)
    @begin_search(pass, :full)
    return ""
  }

  (id, now) = (pass.ring.file.header.id, Clock.now())
  var lines = ""
  for found in collection.accept(slots) {
    add_if_new(edit lines, edit @progress, id, found, pass.rival, now)
  }

  if collection.next_span() is none {
    @finish_reading(pass)
  } else {
    @phase = :collecting(pass, collection)
  }

  lines
}

fn Follower.read_rival(self, file: RingFile) -> Record? {
  header = file.header
  last = try @progress.last_in(header.id)
  slot = header.slot_of(last.position)

  // One read is enough to rule a rival out.
  if not @progress.is_rival(header.id, try file.glance_at(slot)) { return none }

  slots = file.read(Span { first_slot: slot, count: 1 })
  if slots[0] is :whole(record) and @progress.is_rival(header.id, record) { record } else { none }
}

fn add_if_new(
  edit lines: Text,
  edit progress: Progress,
  file: FileId,
  found: Found,
  rival: Record?,
  now: Moment,
) {
  // A record is added once if it's new, and otherwise not at all.
  claim entries.add_record.calls.size <= 1
  claim (entries.add_record called)
    == sequence.is_after(found.record.stamp, old progress.last_in(file))
  claim if entries.add_record called { progress.last_in(file) == found.record.stamp }

  // It has the events that it was admitted with.
  claim before entries.add_record(_, added_file, record, added_events, _) {
    added_file == file
      and record == found.record
      and last Progress.admit returned some(given)
      and given == added_events
  }

  events = progress.admit(file, found.record, survivor: found.previous, rival: rival) else return
  entries.add_record(edit lines, file, found.record, events, now)
}

fn Follower.finish_reading(edit self, take pass: Pass) {
  // That file is done with, and the next step opens whatever has the name now.
  if pass.is_draining { return }

  trouble = if pass.ring.has_gone_backward { backward_message } else { none }
  @end_pass(trouble, next_at: pass.ring.pace.next_look_at(@max_wait))
  @phase = :resting(take pass.ring)
}

fn Follower.end_pass(edit self, take trouble: Text?, next_at: MonotonicTime) {
  @passes_ended += 1
  (@due_at, @ready_at) = (next_at, next_at)
  @trouble = trouble
}
