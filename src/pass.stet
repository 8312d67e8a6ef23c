// One pass over a ring: a Search for the newest record, and then a Collection of the records up to
// it. Both go a span at a time, so that a more urgent ring can be read in between.
//
// The search has to end before the collection begins. Every record up to the newest had been
// written by then, so one that the collection can't read is lost for good. Reading just once, we
// could see a slot before the controller got to it and the next slot after, and report a gap that
// isn't there.
import ./ring { Header, Position, Record, Slot, Span, Stamp }
import ./sequence { is_after }

// Spans start small, since most passes find only a few new records, and grow to this many bytes.
const first_span_slots = 8
const max_span_bytes = 65_536

// A trip round the ring, or part of the way.
type Walk { header: Header, next_slot: Int, slots_left: Int, first_span: Int, span_slots: Int }

// A walk over this many positions, or as many as the ring holds, that ends at `end`. Its spans
// start as this one's did.
fn Walk.ending_at(self, end: Position, positions: Int) -> Walk {
  slots_left = min(positions, @header.slot_count)
  Walk {
    ..self,
    next_slot: (end - slots_left) % @header.slot_count,
    slots_left,
    span_slots: @first_span,
  }
}

fn Walk.next_span(self) -> Span? {
  // No one step can keep the other rings waiting for long.
  claim if result is some(span) { span.count * @header.slot_size <= 65_536 }

  if @slots_left == 0 { return none }
  wanted = min(@span_slots, max_span_bytes / @header.slot_size)
  count = min(wanted, min(@slots_left, @header.slot_count - @next_slot))
  Span { first_slot: @next_slot, count }
}

fn Walk.advance(edit self, count: Int) {
  @next_slot = (@next_slot + count) % @header.slot_count
  @slots_left -= count
  if count == @span_slots { @span_slots *= 2 }
}

// A quick search stops where the records stop getting newer. A stale or wiped slot can look just
// like that place, so a full one reads every slot.
pub type Depth = quick | full

pub type Search {
  walk: Walk,
  pub readonly depth: Depth,
  // The last record that was copied, where the search starts.
  last: Stamp?,
  is_last_in_place: Bool = false,
  // The lowest position that's been seen of a record that hasn't been copied.
  first_uncopied: Position? = none,
  pub readonly newest: Record? = none,
  // The record with the highest position. It's the newest, unless a run number went down.
  furthest: Stamp? = none,
}

// Each read waits for another thread, which is slow on a busy machine. So the first span has plenty
// of room for the new records that are `expected`.
pub fn Search.new(header: Header, last: Stamp?, depth: Depth, expected: Int = 0) -> Search {
  next_slot = if last is some(stamp) { header.slot_of(stamp.position) } else { 0 }
  (slots_left, first_span) = (header.slot_count, max(2 * expected, first_span_slots))
  Search {
    walk: Walk { header, next_slot, slots_left, first_span, span_slots: first_span },
    depth,
    last,
  }
}

// Returns none once the search has ended.
pub fn Search.next_span(self) -> Span? { @walk.next_span() }

pub fn Search.slots_left(self) -> Int { @walk.slots_left }

// Takes the slots that `next_span` asked for.
pub fn Search.accept(edit self, take slots: List<Slot>) {
  // The newest record is one that was read whole. A full search passes over none that's newer.
  claim @newest == old @newest or (@newest is some(record) and (old slots).has(:whole(record)))
  claim if old @newest is some(earlier) { not is_after(earlier.stamp, @newest?.stamp) }
  claim if @depth is :full {
    @slots_left() == old @slots_left() - (old slots).size and every slot in old slots {
      if slot is :whole(record) { not is_after(record.stamp, @newest?.stamp) }
    }
  }

  // The same goes for the furthest.
  claim @furthest == old @furthest
    or (old slots).any(slot => slot is :whole(record) and record.stamp == @furthest)
  claim (@furthest?.position else 0) >= ((old @furthest)?.position else 0)
  claim if @depth is :full {
    every slot in old slots {
      if slot is :whole(record) { record.stamp.position <= (@furthest?.position else 0) }
    }
  }

  @walk.advance(slots.size)
  for slot in take slots {
    if slot is :whole(record) {
      position = record.stamp.position
      if position > (@furthest?.position else 0) { @furthest = record.stamp }
      if is_after(record.stamp, @last) {
        @first_uncopied = min(position, @first_uncopied else position)
      }
    }

    match take slot {
      // This may be the record that's being written, or damage with newer records beyond it.
      :broken => {}
      :whole(record) if is_after(record.stamp, @newest?.stamp) => {
        if record.stamp == @last { @is_last_in_place = true }
        @newest = record
      }
      :whole(_) | :blank => if @depth is :quick and @has_seen_enough() {
        @walk.slots_left = 0
        return
      }
    }
  }
}

// After lost writes, the margin depends on new records that come before where the search began.
fn Search.has_seen_enough(self) -> Bool {
  not @has_gone_backward() and not (@may_have_lost_writes() and @spare_slots() > 0)
}

// Whether a later run may have begun before the last record that was copied, and not just after it.
fn Search.may_have_lost_writes(self) -> Bool {
  (some(last), some(newest)) = (@last, @newest?.stamp) else return false
  last.run < newest.run and (not @is_last_in_place or newest.position <= last.position)
}

pub const backward_message = "it has gone backward: its records are older than the last one copied"

// Whether everything found so far is older than the last record that was copied, or the furthest is
// of a lower run than another. If that's still so at the end, the file has gone backward.
pub fn Search.has_gone_backward(self) -> Bool {
  (@last is some(last) and is_after(last, @newest?.stamp))
    or (@furthest is some(furthest) and @newest is some(newest) and furthest.run < newest.stamp.run)
}

// How many records have been written since the last one that was copied, including any that have
// been overwritten already.
pub fn Search.backlog(self) -> Int {
  newest = @newest?.stamp else return 0
  if not is_after(newest, @last) { return 0 }

  distance = newest.position - (@last?.position else 0)
  if not @may_have_lost_writes() { return distance }

  // The positions may have been used twice, and then the other two counts are nearer.
  seen = newest.position - (@first_uncopied else panic("the newest hasn't been copied")) + 1
  max(distance, max(seen, Int(newest.sequence) + 1))
}

// How many more records fit before one that hasn't been copied is overwritten.
pub fn Search.spare_slots(self) -> Size { max(@walk.header.slot_count - @backlog(), 0) }

pub type Collection {
  walk: Walk,
  newest: Record,
  // The record that has to be in the first slot, for the slots before that to be left out.
  anchor: Stamp? = none,
  previous: Stamp? = none,
}

// A record, and the one that the collection read before it. That one was still in the file after
// this one had been written, so a restart between the two didn't lose it.
pub data Found { record: Record, previous: Stamp? }

// Returns none if the search found nothing new.
pub fn Search.collection(self) -> Collection? {
  newest = try @newest
  if not is_after(newest.stamp, @last) { return none }

  // Unless the last record is still there, the new ones could begin anywhere.
  end = newest.stamp.position
  distance = end - (@last?.position else 0)
  if not @is_last_in_place or distance <= 0 {
    return Collection { walk: @walk.ending_at(end, end), newest }
  }

  if @last?.run == newest.stamp.run {
    return Collection { walk: @walk.ending_at(end, distance), newest }
  }

  // The restart may have come after the search saw the last record, and lost it. So look again.
  Collection { walk: @walk.ending_at(end, distance + 1), newest, anchor: @last }
}

// Returns none once the collection has ended.
pub fn Collection.next_span(self) -> Span? { @walk.next_span() }

pub fn Collection.slots_left(self) -> Int { @walk.slots_left }

// Takes the slots that `next_span` asked for, and returns their records, oldest first. Some may
// have been copied before, which is for `Progress.admit` to say.
pub fn Collection.accept(edit self, take slots: List<Slot>) -> List<Found> {
  // Only records that were read whole come out, and none that's newer than the search found.
  claim every found in result {
    found.record == @newest
      or ((old slots).has(:whole(found.record)) and is_after(@newest.stamp, found.record.stamp))
  }

  // None of the others is left out, unless the collection begins again, round the whole ring.
  claim if old @anchor is some(last)
      and not ((old slots)[0] is :whole(first) and first.stamp == last) {
    @slots_left() == min(@newest.stamp.position, @walk.header.slot_count) and @anchor is none
  } else {
    every slot in old slots {
      if slot is :whole(record) and is_after(@newest.stamp, record.stamp) {
        result.any(found => found.record == record)
      }
    }
  }

  claim @newest == old @newest
  claim if @slots_left() == 0 { result.last()?.record == @newest }

  if @anchor.take() is some(last) and not (slots[0] is :whole(first) and first.stamp == last) {
    end = @newest.stamp.position
    @walk = @walk.ending_at(end, end)
    return []
  }

  @walk.advance(slots.size)

  // A record that's newer than the search found has to wait for the next pass. Copying it now would
  // skip all those in between.
  var records = List<Found>()
  for slot in take slots {
    if take slot is :whole(record) and is_after(@newest.stamp, record.stamp) {
      previous = replace(edit @previous, record.stamp)
      records.push(Found { record, previous })
    }
  }

  // The search read this one whole. Using that copy means that even a controller that outruns us
  // can't stop a pass from ending in a record, and so from reporting what was lost before it.
  if @walk.slots_left == 0 { records.push(Found { record: @newest, previous: @previous }) }
  records
}
