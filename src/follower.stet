// Follows one ring, a step at a time. No step reads more than one span.
import system
import ./entries
import ./pass { Collection, Search }
import ./ring_file { RingFile, Unreadable }
import ./sequence { Progress }

type Phase = resting | searching(Search) | collecting(Collection)

pub type Follower {
  path: Path,
  pub readonly progress: Progress,
  file: RingFile? = none,
  phase: Phase = :resting,
  pub readonly has_ended_a_pass: Bool = false,
  // What was wrong with the ring in the latest pass.
  pub readonly trouble: Text? = none,
}

pub fn Follower.new(take path: Path, take progress: Progress) -> Follower {
  Follower { path, progress }
}

// Returns the lines to add to the history. A ring that can't be read doesn't stop the others, so
// that's only logged.
pub fn Follower.step(edit self) -> Text {
  @advance() catch Unreadable(e) {
    @end_pass(e.reason)
    ""
  }
}

fn Follower.advance(edit self) -> Text {
  match replace(edit @phase, :resting) {
    :resting => @begin_pass()
    :searching(search) => @search_on(search)
    :collecting(collection) => return @collect_on(collection)
  }

  ""
}

fn Follower.begin_pass(edit self) {
  file = RingFile.open(@path)
  @phase = :searching(Search.new(file.header, @progress.last_in(file.header.id), :full))
  @file = file
}

fn Follower.open_file(self) -> read RingFile { @file else panic("a pass has a file") }

fn Follower.search_on(edit self, take search: Search) {
  search.accept(@open_file().read(search.next_span() else panic("the search hasn't ended")))
  if search.next_span() is not none {
    @phase = :searching(search)
  } else if search.collection() is some(collection) {
    @phase = :collecting(collection)
  } else {
    @end_pass(if search.is_behind() { pass.behind_message } else { none })
  }
}

fn Follower.collect_on(edit self, take collection: Collection) -> Text {
  slots = @open_file().read(collection.next_span() else panic("the collection hasn't ended"))
  (id, now) = (@open_file().header.id, Clock.now())
  var lines = ""
  for record in collection.accept(slots) {
    events = @progress.admit(id, record.stamp) else continue
    entries.add_record(edit lines, id, record, events, now)
  }

  if collection.next_span() is none { @end_pass(none) } else { @phase = :collecting(collection) }
  lines
}

// Logs trouble when it begins or ends, and not at each pass.
fn Follower.end_pass(edit self, take trouble: Text?) {
  @has_ended_a_pass = true
  if trouble == @trouble { return }

  news = system.unquoted_line(trouble else "it's being followed again")
  Log.line("tidewatch: {@path.display()}: {news}")
  @trouble = trouble
}
