// Makes the feeds, meters and shares that the tests have in common.
import disorder { Fraction, Share, TimeMeter, Timestamp }
import ./model { Arrival, Percent, SmallKey }

pub const fast_clock = "a:10 b:110 a:11 b:111 a:12 b:112"
pub const slow_source = "a:10 a:20 a:30 b:5 a:40 a:50 a:48 a:60 b:52 a:70"
pub const ties = "b:10 a:10 c:7 b:9 :10"

// Reads items that are written source:timestamp.
pub fn read_feed(text: Str) -> List<Arrival> {
  text.words().map(word => {
    (source, time) = word.cut(':')
    Arrival { source, time: (time else "").to_int() else panic("{word} has no timestamp") }
  })
}

// With so few sources, generated feeds use each of them many times.
pub table SmallSource | text: Str {
  unnamed             | ""
  lower               | "a"
  upper               | "A"
  padded              | "a "
}

pub fn small_feed(items: [(SmallSource, SmallKey)]) -> List<Arrival> {
  items.map(((source, time)) => Arrival { source: source.text, time })
}

pub fn wide_feed(items: [(SmallSource, Int)]) -> List<Arrival> {
  items.map(((source, time)) => Arrival { source: source.text, time })
}

pub fn meter_of(
  feed: [Arrival],
  window: Size = 10_000,
  examples: Size = 5,
  resolution: u64 = 0,
) -> TimeMeter<Int> {
  var meter = TimeMeter<Int>.new(window, examples, resolution)
  for item in feed { meter.add(item.time, source: item.source) }
  meter
}

pub fn meter_of_times<T: Timestamp>(times: [T], resolution: T.Span = 0) -> TimeMeter<T> {
  var meter = TimeMeter<T>.new(resolution: resolution)
  for time in times { meter.add(time) }
  meter
}

pub fn share_of(percent: Percent) -> Share { Fraction.units(percent * 10_000_000) }
