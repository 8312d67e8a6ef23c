import clock { FakeClock }
import system { FakeDisk }

test "a slow listing is followed by a rest nine times as long, up to a second"
    with Fs, Disk, FileInfo, FileControl = FakeDisk.new() {
  histories: List<History> = [History.open(Place { folder: ".", name: "t1" })]
  (step, rest) = each((10, 90ms), (500, 1s))
  with Clock = FakeClock { step } {
    var pruner = Pruner.new(1)
    pruner.prune(histories)
    expect pruner.rested_at - Clock.monotonic() + 1ms * step == rest
  }
}
