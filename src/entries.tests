import ./sequence { Label }

const stamp = Stamp { run: 2, sequence: 5, position: 31 }
const no_events = Events { replacement: none, gap: none, restarts: [] }

fn lines_for(payload: [u8], events: Events = no_events) -> Text {
  var lines = ""
  add_record(edit lines, 7, Record { stamp, payload }, events, Moment.epoch())
  lines
}

test "a record's events come before it" {
  (after, before) = (Label { run: 1, sequence: 9 }, Label { run: 2, sequence: 5 })
  events = Events {
    replacement: none,
    gap: Gap { after, before, count: 20, is_exact: true },
    restarts: [Restart { from_run: 1, to_run: 2 }],
  }

  expect lines_for("rpm=14", events).lines().map(line => copy line.cut_text(`,"check"`).0) == [
    `{"type":"gap","noticed":"1970-01-01T00:00:00.000Z","after":{"run":1,"sequence":9},`
      + `"before":{"run":2,"sequence":5},"count":20,"is_exact":true`,
    `{"type":"restart","noticed":"1970-01-01T00:00:00.000Z","from_run":1,"to_run":2`,
    `{"type":"record","file":7,"run":2,"sequence":5,"position":31,"text":"rpm=14"`,
  ]
}

test "any payload takes one line, and reads back" (payload: List<u8>) {
  line = lines_for(payload)
  expect line.count("\n") == 1
  some(:record(copied)) = decode(line) else panic("the line wasn't a record")
  expect copied.record() == Record { stamp, payload }
  expect if copied.hex is some(digits) {
    codec.from_hex(digits) == payload
  } else {
    copied.text?.bytes == payload[..]
  }
}

test "a line that's cut short or changed anywhere is refused" {
  var line = lines_for("rpm=14").into_bytes()
  at = each(0..line.size)
  expect decode(line[..at]) is none
  line[at] ^= 1
  expect decode(line) is none
}
