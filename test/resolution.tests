// Gives meters resolutions that may not be a whole number of their timestamps' ticks.
import disorder { Share, TimeMeter, Timestamp }
import ./feeds { SmallSource, meter_of, meter_of_times, share_of }
import ./model { Arrival, Percent }
import ./stamps { BegunFrame, FloatFrame, Frame, Thirtieth }

fn meter_of_frames(numbers: [u16], resolution: Duration) -> TimeMeter<Frame> {
  meter_of_times(numbers.map(number => Frame { number }), resolution)
}

// Returns the three delays, and then each source's needed and alone.
fn waits<T: Timestamp>(meter: TimeMeter<T>, share: Share) -> List<T.Span> {
  found = meter.by_source(share)
  var all: List<T.Span> = [meter.suggest(share).delay, found.fair.delay, found.split.delay]
  for row in found.rows.sorted_by(row => row.name[..]) { all += [row.needed, row.alone] }
  all
}

test "a resolution doesn't lengthen a wait past its next multiple" {
  meter = meter_of_frames([100, 75, 0, 101], each(30ms, 40ms, 100ms, 200ms, 500ms))
  expect waits(meter, 0.75) == [1s, 1s, 1s, 1s, 1s] and meter.suggest(0.75).caught == 3
  expect meter.report(0.75, unit: 500ms).contains("delay: 2, which catches 3 of 4 items")
}

test "a resolution of whole ticks rounds up, and any other leaves delays exact" {
  (resolution, delay) = each((0s, 120ms), (200ms, 200ms), (500ms, 120ms))
  most = meter_of_frames([100, 97, 0, 101], resolution).suggest(0.75)
  expect most.delay == delay and most.caught == 3

  all = meter_of_frames([100, 97, 0, 101], 700ms).suggest(1)
  expect all.delay == 4s and all.caught == 4
}

fn waits_in_ms<T: Timestamp>(
  items: [(SmallSource, u8)],
  share: Share,
  resolution: T.Span,
  frame: fn(u8) -> T,
) -> List<u64> {
  var meter = TimeMeter<T>.new(resolution: resolution)
  for (source, number) in items { meter.add(frame(number), source: source.text) }
  waits(meter, share).map(wait => 40 * T.ticks_in(wait))
}

// Any resolution is whole for Ints, so a meter of milliseconds gives both bounds.
fn compare_with_milliseconds(items: [(SmallSource, u8)], share: Share, ms: Int) {
  feed = items.map(((source, number)) => Arrival { source: source.text, time: 40 * Int(number) })
  exact = waits(meter_of(feed), share)
  rounded = waits(meter_of(feed, resolution: u64(ms)), share)
  kinds = [
    waits_in_ms<Frame>(items, share, 1ms * ms, number => Frame { number }),
    waits_in_ms<BegunFrame>(items, share, u64(ms), number => BegunFrame { number }),
    waits_in_ms<FloatFrame>(items, share, F64(ms) / 1000.0, number => FloatFrame { number }),
  ]

  for found in kinds {
    for at, wait in found { expect exact[at] <= wait <= rounded[at] }
    if ms % 40 == 0 { expect found == rounded }
  }
}

test "each wait is from its exact value up to the resolution's next multiple" (
  items: List<(SmallSource, u8)>,
  percent: Percent,
  quarter_frames: u8,
) {
  compare_with_milliseconds(items, share_of(percent), 10 * Int(quarter_frames))
}

test "whole ticks are whole even if their float is a hair off, or no timestamps are that far apart" {
  items: List<(SmallSource, u8)> = [(:lower, 100), (:lower, 97), (:lower, 0), (:lower, 101)]
  compare_with_milliseconds(items, 0.75, each(1400, 40 * 256, 3_600_000))
}

fn meter_of_thirtieths(numbers: [u8], resolution: Duration) -> TimeMeter<Thirtieth> {
  meter_of_times(numbers.map(number => Thirtieth { number }), resolution)
}

test "a resolution can be whole ticks even if one tick's span is rounded" {
  (resolution, delay) = each((500ms, 500ms), (250ms, 100ms))
  meter = meter_of_thirtieths([100, 97, 0, 101], resolution)
  expect meter.suggest(0.75).delay == delay
}

test "a rounded span stands for its ticks, though their multiples drift from its own" {
  meter = meter_of_thirtieths([100, 97, 0, 101], 66666us)
  most = meter.suggest(0.75)
  expect most.delay == 133333us and most.caught == 3 and most.items == 4
}

test "the longest Duration is a resolution like any other" {
  var meter = TimeMeter<Moment>.new(resolution: Duration.from_seconds(Int.max_value()))
  for seconds in [100, 97, 0, 101] { meter.add(Moment.from_seconds(seconds)) }
  expect meter.suggest(0.75).delay == 100s
}
