import system { FakeDisk }
import ./controller { Controller }
import ./sequence { Progress }

with Fs, Disk, FileInfo, FileControl = FakeDisk.new(), Outbox = Pending.new()

fn follower_of(name: Str, slot_count: Int, records: Int, rate: pace.Rate = 0.0) -> Follower {
  var writer = Controller.new(slot_count)
  writer.write(records)
  Fs.files[name] = writer.file
  reading = pace.Reading { rate }
  Follower.new("./{name}", history.State { size: 0, progress: Progress.new(), reading }, 250ms)
}

test "the rings are read in the order that they'd be overrun" {
  followers: List<Follower> = [
    follower_of("a", 900, 30),
    follower_of("b", 20, 5),
    follower_of("c", 100, 50),
  ]
  expect read_rings(followers, is_once: true)
  expect Outbox.take_all().0.keys() == [1, 2, 0]
}

test "a small ring that's full is read before a smaller one that has room" {
  followers: List<Follower> = [follower_of("a", 20, 1), follower_of("b", 24, 24)]
  expect read_rings(followers, is_once: true)
  expect Outbox.take_all().0.keys() == [1, 0]
}

test "a large ring that was filling fast is read before a small, slow one" {
  followers: List<Follower> = [follower_of("a", 20, 5, 1.0), follower_of("b", 900, 30, 500.0)]
  expect read_rings(followers, is_once: true)
  expect Outbox.take_all().0.keys() == [1, 0]
}

test "reading waits while the outbox is full, and then carries on" {
  backlog = "x".repeat(64 << 20)
  Outbox.put(9, Batch { lines: backlog, progress: Progress.new(), reading: pace.Reading {} })
  (_, waiting) = tasks.all(
    () => read_rings([follower_of("a", 20, 5)], is_once: true),
    () => {
      _ = tasks.sleep(1s)
      Outbox.take_all().0.keys()
    },
  )

  expect waiting == [9] and Outbox.take_all().0.keys() == [0]
}
