// Gives meters resolutions that may not be a whole number of their timestamps' ticks.
import disorder { Share, TimeMeter, Timestamp }

data Frame { number: u16 }
Frame is Ordered

Frame is Timestamp {
  fn ticks(self) -> Int { @number }
  fn span_of(ticks: u64) -> Duration { 40ms * Int(ticks) }
  fn ticks_in(span: Duration) -> u64 { u64(span / 40ms) }
}

fn meter_of_frames(numbers: [u16], resolution: Duration) -> TimeMeter<Frame> {
  var meter = TimeMeter<Frame>.new(resolution: resolution)
  for number in numbers { meter.add(Frame { number }) }
  meter
}

// Returns the three delays, and then each source's needed and alone.
fn waits<T: Timestamp>(meter: TimeMeter<T>, share: Share) -> List<T.Span> {
  found = meter.by_source(share)
  var all: List<T.Span> = [meter.suggest(share).delay, found.fair.delay, found.split.delay]
  for row in found.rows.sorted_by(row => row.name[..]) { all += [row.needed, row.alone] }
  all
}

test "a resolution doesn't lengthen a wait past its next multiple" {
  meter = meter_of_frames([100, 75, 0, 101], each(30ms, 40ms, 100ms, 200ms, 500ms))
  expect waits(meter, 0.75) == [1s, 1s, 1s, 1s, 1s] and meter.suggest(0.75).caught == 3
  expect meter.report(0.75, unit: 500ms).contains("delay: 2, which catches 3 of 4 items")
}

test "a resolution of whole ticks rounds up, and any other leaves delays exact" {
  (resolution, delay) = each((0s, 120ms), (200ms, 200ms), (500ms, 120ms))
  most = meter_of_frames([100, 97, 0, 101], resolution).suggest(0.75)
  expect most.delay == delay and most.caught == 3

  all = meter_of_frames([100, 97, 0, 101], 700ms).suggest(1)
  expect all.delay == 4s and all.caught == 4
}
