// Writes the histories on a thread of its own. A sync can take longer than a small ring takes to
// wrap, so the reading carries on meanwhile, and leaves its lines in the Outbox.
import tasks
import ./history { History }
import ./pace { Reading }
import ./parts { Keep }
import ./pruner { Pruner }
import ./sequence { Progress }

const write_interval = 50ms
const sync_interval = 1s

// If the disk falls this far behind, the rings that have their share of that wait for it. What they
// lose meanwhile is reported like any other gap.
const max_pending_bytes = 64 << 20

// A closing mostly waits for the disk, so several go on at once. Each has some files open.
const max_closings_at_once = 8

// Lines for one history, and the progress that they bring it to.
pub data Batch { lines: Text, progress: Progress, reading: Reading }

pub locked port Outbox = Pending { put, has_room, close, take_all }

// The batches are keyed by their ring's place on the command line.
pub type Pending { batches: Map<Int, Batch> = Map(), size: Int = 0, is_closed: Bool = false }

pub fn Pending.new() -> Pending { Pending {} }

fn Pending.put(edit self, ring: Int, take batch: Batch) {
  @size += batch.lines.size
  edit pending = @batches.get(ring) else {
    @batches[ring] = batch
    return
  }

  pending.lines.add(batch.lines)
  (pending.progress, pending.reading) = (batch.progress, batch.reading)
}

fn Pending.size_of(self, ring: Int) -> Size { @batches.get(ring)?.lines.size else 0 }

// No ring can take another's share, so the total may come to about twice the limit. An idle ring
// loses nothing by waiting, and so leaves half of it to the others.
fn Pending.has_room(self, ring: Int, ring_count: Int, is_idle: Bool) -> Bool {
  require ring_count >= 1

  if is_idle { return @size < max_pending_bytes / 2 }
  @size < max_pending_bytes or @size_of(ring) < max_pending_bytes / ring_count
}

fn Pending.close(edit self) { @is_closed = true }

// Also returns whether these are the last.
fn Pending.take_all(edit self) -> (Map<Int, Batch>, Bool) {
  @size = 0
  (replace(edit @batches, Map()), @is_closed)
}

// Returns once the Outbox is closed and all that was in it is on the disk. A cancel doesn't stop
// it, since the rings may no longer have those records.
pub fn run(edit histories: List<History>, keep: Keep?) {
  tasks.uncanceled(forever, () => {
    var old_parts = Pruner.new(keep)
    old_parts.prune(histories)
    tasks.each(edit histories, max_closings_at_once, (_, edit each) => each.apply_policy())
    var synced_at = Clock.monotonic()
    loop {
      _ = tasks.sleep(write_interval)
      (batches, are_last) = Outbox.take_all()
      tasks.each(edit histories, max_closings_at_once, (ring, edit each) => {
        if batches.get(ring) is some(batch) { each.add(batch.lines, batch.progress, batch.reading) }
      })

      if are_last or Clock.monotonic() - synced_at >= sync_interval {
        synced_at = Clock.monotonic()
        for edit each in histories {
          if each.has_unsynced_lines() { each.sync() }
        }
      }

      if are_last or old_parts.has_rested() { old_parts.prune(histories) }
      if are_last { return }
    }
  })
}
