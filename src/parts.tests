import file_details
import system { FakeDisk }

with Fs, Disk, FileInfo, FileControl = FakeDisk.new()

const north = Place { folder: "h", name: "north" }

test "a part is known by its name" (ring: Text, stage: Stage, number: Number) {
  expect stage.number_in(stage.file_name(ring, number), ring) == number
}

test "only the ring's own parts are listed, in the order of their numbers" {
  expect list(north, :closed).is_empty()
  for name in [
    "north.1000000.jsonl",
    "north.999999.jsonl",
    "north.000002.jsonl",
    "north.000001.jsonl.gz",
    "north.000001.000003.jsonl",
    "north.000000.jsonl",
    "north.0000004.jsonl",
    "north.5.jsonl",
    "north.+00006.jsonl",
    "north.jsonl",
    "northeast.000007.jsonl",
    "south.000008.jsonl",
  ] {
    Fs.files["h/closed/{name}"] = []
  }

  expect list(north, :closed) == [2, 999_999, 1_000_000]
  expect list(Place { folder: "h", name: "north.000001" }, :closed) == [3]
}

test "a ring whose name isn't UTF-8 finds its parts" {
  place = Place { folder: "h", name: system.decode_file_name([0xff, 'n']) }
  io.make_folders("h/closed")
  io.save(path(place, :closed, 7), "")
  expect list(place, :closed) == [7]
}

test "a part that a crash left with both names is only kept in closed" {
  io.make_folders("h/closed")
  io.save(path(north, :closing, 1), "lines")
  file_details.make_hard_link(path(north, :closing, 1), path(north, :closed, 1))
  publish(north, [1])
  expect list(north, :closing).is_empty() and io.read_text(path(north, :closed, 1)) == "lines"
}
