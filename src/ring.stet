// The layout of a controller's file, or ring: a header, and then slots that are overwritten in a
// circle. README.md has the same layout as a table.
import crc
import json { Json }

pub const header_size = 24
const magic = "TIDELOG1"

// A slot has its position at both ends, in this many bytes.
const end_size = 8
const payload_start = 16
const trailer_size = 4 + end_size

// Chosen at random each time that a file is formatted.
pub type FileId = u32

pub type SlotSize = Int where 32 <= it <= 65_536
pub type SlotCount = Int where 2 <= it < 1 << 32

// The first record that's ever written to a file has position 1. It stays below 2^53 so that any
// reader of JSON gets it exactly.
pub type Position = Int where 1 <= it < 1 << 53

pub data Header { id: FileId, slot_size: SlotSize, slot_count: SlotCount }

// What identifies a record. `run` rises at each restart of the controller, when `sequence` goes
// back to 0. `position` carries on through restarts and doesn't wrap.
pub data Stamp is Json { run: u32, sequence: u16, position: Position }

pub data Record { stamp: Stamp, payload: List<u8> }

pub type Slot =
  | whole(Record)
  | blank   // It has never been written.
  | broken  // It's half written or damaged.

// Slots that are side by side in the file.
pub data Span { first_slot: Int, count: Int }

pub table BadRing | message: Str {
  not_a_file      | "it isn't a regular file"
  not_a_ring      | "it isn't a circular log"
  damaged_header  | "its header is damaged"
  bad_dimensions  | "its header's slot size or slot count is out of range"
  too_short       | "it's shorter than its header says"
}

pub fn Header.decode(bytes: [u8]) -> Header {
  if bytes.size != header_size or not bytes.starts_with(magic) { fail BadRing.not_a_ring }
  if u32_at(bytes, 20) != crc.crc32(0, bytes[..20]) { fail BadRing.damaged_header }
  Header {
    id: u32_at(bytes, 8),
    slot_size: SlotSize.of(u32_at(bytes, 12)) else fail BadRing.bad_dimensions,
    slot_count: SlotCount.of(u32_at(bytes, 16)) else fail BadRing.bad_dimensions,
  }
}

pub fn Header.slot_of(self, position: Position) -> Int { (position - 1) % @slot_count }

pub fn Header.offset_of(self, slot: Int) -> Int { header_size + slot * @slot_size }

pub fn Header.file_size(self) -> Int { @offset_of(@slot_count) }

pub fn Header.decode_span(self, span: Span, bytes: [u8], reread: [u8]) -> List<Slot> {
  require bytes.size == reread.size == span.count * @slot_size

  // Each slot is decoded from its own part of each read.
  claim result.size == span.count
  claim every i in 0..span.count {
    result[i] == @decode_slot(
      span.first_slot + i,
      bytes[i * @slot_size..(i + 1) * @slot_size],
      reread[i * @slot_size..(i + 1) * @slot_size],
    )
  }

  List.filled_by(span.count, i => {
    (start, end) = (i * @slot_size, (i + 1) * @slot_size)
    @decode_slot(span.first_slot + i, bytes[start..end], reread[start..end])
  })
}

// Decodes a slot from two reads of it, where the second began after the first had ended. A write
// that's under way makes the reads differ, and one that has stalled makes the slot's ends differ.
// The checksum is for damage, and for a controller that doesn't write from front to back.
pub fn Header.decode_slot(self, slot: Int, bytes: [u8], reread: [u8]) -> Slot {
  require bytes.size == @slot_size

  claim if result is :whole(_) { bytes == reread and has_matching_ends(bytes) }

  // A steady slot gives the record that it holds, and nothing else gives one.
  claim every record: Record {
    (result == :whole(record)) == (bytes == reread and holds(self, slot, bytes, record))
  }

  if bytes != reread or not has_matching_ends(bytes) { return :broken }
  if bytes.all(byte => byte == 0) { return :blank }

  position = Position.of(bytes.le64(0) else panic("a slot has a position")) else return :broken
  if @slot_of(position) != slot { return :broken }

  trailer_start = bytes.size - trailer_size
  payload_end = payload_start + Int(u16_at(bytes, 14))
  if payload_end > trailer_start { return :broken }

  // Starting from the id rules out a record that's left from before the file was last formatted.
  if u32_at(bytes, trailer_start) != crc.crc32(@id, bytes[..payload_end]) { return :broken }

  stamp = Stamp { run: u32_at(bytes, 8), sequence: u16_at(bytes, 12), position }
  :whole(Record { stamp, payload: bytes[payload_start..payload_end] })
}

// README.md's layout of a slot.
spec fn holds(header: Header, slot: Int, bytes: [u8], record: Record) -> Bool {
  (stamp, end) = (record.stamp, 16 + record.payload.size)
  end <= bytes.size - 12
    and (stamp.position - 1) % header.slot_count == slot
    and bytes.le64(0) == u64(stamp.position)
    and bytes.le32(8) == stamp.run
    and bytes.le16(12) == stamp.sequence
    and (bytes.le16(14) is some(size) and size == record.payload.size)
    and bytes[16..end] == record.payload[..]
    and bytes.le32(bytes.size - 12) == crc.crc32(header.id, bytes[..end])
    and bytes[bytes.size - 8..] == bytes[..8]
}

fn has_matching_ends(bytes: [u8]) -> Bool {
  bytes.size >= 2 * end_size and bytes[..end_size] == bytes[bytes.size - end_size..]
}

// However far a front-to-back overwrite has got, the slot is only accepted if it's all of the old
// record or all of the new one. This doesn't depend on the checksum.
pub proof fn a_mixture_is_never_whole(
  header: Header,
  slot: Int,
  before: [u8],
  after: [u8],
  written: Size,
  seen: [u8],
) {
  require before.size == after.size == seen.size == header.slot_size
  require has_matching_ends(before) and has_matching_ends(after)
  require before[..end_size] != after[..end_size]
  require every i in 0..seen.size {
    seen[i] == if i < written { after[i] } else { before[i] }
  }

  claim if header.decode_slot(slot, seen, seen) is :whole(_) { seen == before or seen == after }
}

fn u16_at(bytes: [u8], at: Int) -> u16 { bytes.le16(at) else panic("the size was checked") }

fn u32_at(bytes: [u8], at: Int) -> u32 { bytes.le32(at) else panic("the size was checked") }
