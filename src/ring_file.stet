// Reads a ring while its controller writes it. It takes no lock, since a controller can't wait.
import io
import ./ring { BadRing, Header, Record, Slot, Span }

// Why a ring can't be read just now.
pub data Unreadable { reason: Text }

pub type RingFile { file: io.File, stat: io.Stat, pub readonly header: Header }

fn or_unreadable<T>(work: fn() -> T fails io.Error | BadRing) -> T {
  work() catch e {
    fail Unreadable {
      reason: match e {
        io.Error(error) => "{error.reason}"
        BadRing(problem) => problem.message
      },
    }
  }
}

// `io.open` gives up on a lease after a minute, and the system may be set to allow longer.
fn open_patiently(path: Path) -> io.File {
  loop {
    began_at = Clock.monotonic()
    return io.open(path) catch e {
      if e.reason is :busy and Clock.monotonic() - began_at >= 1s { continue }
      fail e
    }
  }
}

pub fn RingFile.open(path: Path) -> RingFile {
  or_unreadable(() => {
    file = open_patiently(path)
    stat = file.stat()
    if stat.kind is not :file { fail BadRing.not_a_file }

    header = Header.decode(file.read_exact(0, ring.header_size) else fail BadRing.not_a_ring)
    if stat.size < header.file_size() { fail BadRing.too_short }
    RingFile { file, stat, header }
  })
}

pub fn RingFile.is_same_file(self, other: RingFile) -> Bool { @stat.is_same_file(other.stat) }

pub fn RingFile.read(self, span: Span) -> List<Slot> {
  // What's decoded is two separate reads, both of the span's own bytes.
  claim before io.File.read_exact(_, at, length) {
    at == @header.offset_of(span.first_slot) and length == span.count * @header.slot_size
  }

  claim before Header.decode_span(_, _, first, second) {
    io.File.read_exact.calls.size == 2
      and (last io.File.read_exact returned some(latest) and latest == second)
      and every io.File.read_exact(_, _, _) returned found { found == first or found == second }
  }

  (start, size) = (@header.offset_of(span.first_slot), span.count * @header.slot_size)
  or_unreadable(() => {
    bytes = @file.read_exact(start, size) else fail BadRing.too_short
    reread = @file.read_exact(start, size) else fail BadRing.too_short
    @header.decode_span(span, bytes, reread)
  })
}

// This reads just once, so nothing that it finds may reach a history.
pub fn RingFile.glance_at(self, slot: Int) -> Record? {
  or_unreadable(() => {
    start = @header.offset_of(slot)
    bytes = @file.read_exact(start, @header.slot_size) else fail BadRing.too_short
    if @header.decode_slot(slot, bytes, bytes) is :whole(record) { record } else { none }
  })
}
