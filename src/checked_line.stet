// A JSON object on a line of its own, whose last member is a checksum of all that comes before.
import crc
import json { Json }

pub fn add<T: Json>(edit lines: Text, object: T) {
  start = lines.size
  json.encode_to(object, edit lines)
  _ = lines.pop()  // The ending closes the object instead.
  lines.add(ending_for(lines.bytes[start..]))
}

const ending_size = ending_for([]).size

fn ending_for(body: [u8]) -> Text { ",\"check\":\"{crc.crc32(0, body).hex(8)}\"}\n" }

// Whether a line, with its newline, is as it was written.
pub fn is_intact(line: [u8]) -> Bool {
  line.size >= ending_size and line.ends_with(ending_for(line[..line.size - ending_size]))
}
