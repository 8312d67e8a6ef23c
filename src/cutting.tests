expect ["1", "297", "2K", "3M", "4G"].filter_map(text => parse_size(text))
  == [1, 297, 2048, 3_145_728, 4_294_967_296]

type Line { is_record: Bool, padding: u8 }

fn Line.text(self) -> Text {
  kind = if @is_record { "record" } else { "gap" }
  `{"type":"` + kind + `",` + "x".repeat(@padding) + "\n"
}

// Adds the lines one at a time, and returns each part and then what's left.
fn slowly_cut(lines: [Line], filled: Int, size: Int) -> List<Text> {
  var files: List<Text> = [], current = "", total = filled
  for line in lines {
    current.add(line.text())
    total += line.text().size
    if line.is_record and total >= size {
      files.push(current)
      (current, total) = ("", 0)
    }
  }

  files + [current]
}

fn check_cut(lines: [Line], filled: Size, size: PartSize) {
  text = lines.map(line => line.text()).join("")
  (full, rest) = cut(text.bytes, filled, size)
  expect full.map(part => part.utf8_lossy()) + [rest.utf8_lossy()]
    == slowly_cut(lines, filled, size)
}

test "lines are cut as if they were added one at a time" (lines: List<Line>, filled: u8, more: u8) {
  check_cut(lines, filled, Int(filled) + more + 1)
}

test "a part is closed by the very byte that fills it" {
  (record, gap) = (Line { is_record: true, padding: 1 }, Line { is_record: false, padding: 1 })
  check_cut([record, gap, gap, record, record, gap, record], each(0, 1), each(2..=130))
}
