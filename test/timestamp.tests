// Measures timestamps of a caller's own type.
import disorder { Share, TimeMeter, Timestamp }
import sim
import tasks
import ./model { SmallSize }
import ./stamps { FrameCount, Timecode }

test "a late Timecode is reported in the caller's own types" {
  var meter = TimeMeter<Timecode>.new()
  meter.add(Timecode { second: 2, frame: 0 })
  expect meter.add(Timecode { second: 0, frame: 2 }) == FrameCount(4)
  expect meter.suggest(1).delay == FrameCount(4)
  expect meter.most_late().map(late => late.behind.key) == [Timecode { second: 2, frame: 0 }]
  expect meter.report(1).contains("delay: 4, which catches 2 of 2 items")
}

test "Timecodes are measured as their ticks are" (
  codes: List<Timecode>,
  window: SmallSize,
  resolution: SmallSize,
  share: Share,
) {
  var own = TimeMeter<Timecode>.new(window, resolution: FrameCount(resolution))
  var ints = TimeMeter<Int>.new(window, resolution: u64(resolution))
  for code in codes { expect Int(own.add(code)) == Int(ints.add(code.ticks())) }

  (found, wanted) = (own.suggest(share), ints.suggest(share))
  expect Int(found.delay) == Int(wanted.delay) and found.caught == wanted.caught
  expect found.capacity == wanted.capacity and found.items == codes.size and found.share == share
  expect own.profile() == ints.profile()
  expect own.most_late().map(late => (late.item.position, late.behind.position))
    == ints.most_late().map(late => (late.item.position, late.behind.position))
}

test "a source's delays are in the caller's own type" {
  var meter = TimeMeter<Timecode>.new()
  for (source, second) in [("a", 4), ("b", 2), ("b", 1)] {
    meter.add(Timecode { second, frame: 0 }, source: source)
  }

  found = meter.by_source(1)
  expect found.rows[0].needed == FrameCount(9) and found.rows[0].alone == FrameCount(3)
  expect found.fair.delay == FrameCount(9) and found.split.delay == FrameCount(3)
}

fn accepts<T: Timestamp>(resolution: T.Span) -> Bool {
  tasks.isolated(() => { _ = TimeMeter<T>.new(resolution: resolution) }) catch _ { return false }
  true
}

test "a negative resolution is refused" {
  sim.allow_panics(2)
  expect accepts<Timecode>(0) and not accepts<Timecode>(-1)
  expect accepts<Moment>(0s) and not accepts<Moment>(-1us)
}
