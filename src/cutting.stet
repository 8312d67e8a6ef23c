// Decides where a history's lines are cut into parts.
import ./entries

pub type PartSize = Int where it >= 1

// Reads a number of bytes, such as 4096, or 64M for that many times 1,024 squared.
pub fn parse_size(text: Str) -> PartSize? {
  unit = match try text.bytes.last() {
    'K' => 1 << 10
    'M' => 1 << 20
    'G' => 1 << 30
    else => 1
  }

  digits = if unit == 1 { text.bytes } else { text.bytes[..text.size - 1] }
  PartSize.of(try (try digits.parse_digits(10)).checked_mul(unit))
}

// Returns the lines of each part that these fill, and then those that are left over. The first part
// has `filled` bytes already.
pub fn cut(lines: [u8], filled: Size, size: PartSize) -> (List<[u8]>, [u8]) {
  var full = List<[u8]>(), rest = lines, room = size - filled
  while end_of_part(rest, room) is some(end) {
    full.push(rest[..end])
    (rest, room) = (rest[end..], size)
  }

  (full, rest)
}

// A part ends with a record, which keeps that record's events in the same part.
fn end_of_part(lines: [u8], room: Int) -> Size? {
  // The part has reached its size, and its last line is a record's.
  claim if result is some(end) {
    room <= end <= lines.size and any start in 0..end { is_record_line(lines, start, end) }
  }

  // No earlier record had brought it there.
  claim every start: Size, end: Size {
    if is_record_line(lines, start, end) and end >= room { result is some(found) and found <= end }
  }

  if lines.size < room { return none }

  var start = 0
  while lines[start..].find('\n') is some(length) {
    invariant start == 0 or lines[start - 1] == '\n'

    end = start + length + 1
    if end >= room and entries.is_record(lines[start..end]) { return end }
    start = end
  }

  none
}

spec fn is_record_line(lines: [u8], start: Int, end: Int) -> Bool {
  0 <= start < end <= lines.size
    and (start == 0 or lines[start - 1] == '\n')
    and lines[end - 1] == '\n'
    and (every i in start..end - 1 { lines[i] != '\n' })
    and entries.is_record(lines[start..end])
}
