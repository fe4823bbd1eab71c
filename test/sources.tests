import disorder { BySource, TimeMeter }
import ./feeds {
  SmallSource, fast_clock, meter_of, read_feed, share_of, slow_source, small_feed, ties, wide_feed,
}
import ./model { Arrival, Percent, Row, SmallKey, SmallSize }

fn rows(found: BySource<Int>) -> List<Row> {
  found.rows.map(row => (row.name, row.items, row.lost, row.needed, row.alone, row.ahead_of))
}

fn fair(found: BySource<Int>) -> (u64, Int) { (found.fair.delay, found.fair.caught) }
fn split(found: BySource<Int>) -> (u64, Int) { (found.split.delay, found.split.caught) }

test "a fast clock makes the other source late" {
  meter = meter_of(read_feed(fast_clock))
  found = meter.by_source(1)
  expect meter.suggest(1).delay == 99
  expect rows(found) == [("a", 3, 0, 99, 0, 0), ("b", 3, 0, 0, 0, 2)]
  expect fair(found) == (99, 6) and split(found) == (0, 6)
}

test "a fast clock's delays are Durations if its timestamps are Moments" {
  var meter = TimeMeter<Moment>.new()
  for item in read_feed(fast_clock) {
    meter.add(Moment.from_seconds(item.time), source: item.source)
  }

  found = meter.by_source(1)
  expect meter.suggest(1).delay == 99s
  expect found.rows.map(row => (row.name, row.items, row.lost, row.needed, row.alone, row.ahead_of))
    == [("a", 3, 0, 99s, 0s, 0), ("b", 3, 0, 0s, 0s, 2)]
  expect found.fair.delay == 99s and found.fair.caught == 6
  expect found.split.delay == 0s and found.split.caught == 6
}

test "the feed's delay loses a small, slow source, whatever the window" {
  meter = meter_of(read_feed(slow_source), window: each(0, 10_000))
  most = meter.by_source(0.8)
  expect meter.suggest(0.8).delay == 2 and meter.suggest(0.8).caught == 8
  expect rows(most) == [("b", 2, 2, 25, 0, 0), ("a", 8, 0, 0, 0, 2)]
  expect fair(most) == (25, 10) and split(most) == (0, 9)

  half = meter.by_source(0.5)
  expect meter.suggest(0.5).delay == 0
  expect rows(half) == [("b", 2, 2, 8, 0, 0), ("a", 8, 1, 0, 0, 2)]
  expect fair(half) == (8, 9)
}

test "a resolution rounds each delay up, as far as its own worst lateness" {
  meter = meter_of(read_feed(slow_source), resolution: 10)
  found = meter.by_source(1)
  expect meter.suggest(1).delay == 25
  expect rows(found) == [("b", 2, 0, 25, 0, 0), ("a", 8, 0, 10, 2, 2)]
  expect fair(found) == (25, 10) and split(found) == (2, 10)

  expect meter.suggest(0.8).delay == 10
  expect meter.by_source(0.8).rows.first_where(row => row.name == "b")?.lost == 1
}

test "a tie isn't late, and doesn't take the lead" {
  found = meter_of(read_feed(ties)).by_source(1)
  expect rows(found)
    == [("c", 1, 0, 3, 0, 0), ("b", 2, 0, 1, 1, 1), ("a", 1, 0, 0, 0, 0), ("", 1, 0, 0, 0, 0)]
  expect fair(found) == (3, 5) and split(found) == (1, 5)
}

test "items that name no source share a row, whatever their labels" {
  var meter = TimeMeter<Int>.new()
  empty = meter.by_source(0.75)
  expect empty.rows.is_empty() and fair(empty) == (0, 0) and split(empty) == (0, 0)

  for time in [10, 20, 17, 11] { meter.add(time, "item {time}") }
  found = meter.by_source(0.75)
  expect rows(found) == [("", 4, 1, 3, 3, 0)]
  expect fair(found) == (3, 3) and split(found) == (3, 3)
}

test "a second source can join after the first has been late by a thousand different amounts" {
  opening = List.filled_by(1000, at => Arrival { source: "a", time: 1000 - at })
  meter = meter_of(opening + read_feed("b:2000 a:1500"))
  found = meter.by_source(0.5)
  expect meter.suggest(0.5).delay == 499 and meter.suggest(0.5).caught == 501
  expect found.items == 1002 and fair(found) == (500, 503) and split(found) == (498, 501)
  expect rows(found) == [("a", 1001, 501, 500, 499, 0), ("b", 1, 0, 0, 0, 1)]
}

test "sources may be any distance apart" {
  (first, last) = (Int.min_value(), Int.max_value())
  resolution: u64 = each(1, 2, 1 << 63, u64.max_value())
  meter = meter_of(read_feed("a:{first} b:{last} a:{first} b:{first}"), resolution: resolution)
  far = u64.max_value()
  expect rows(meter.by_source(1)) == [("a", 2, 0, far, 0, 0), ("b", 2, 0, far, far, 1)]
  expect fair(meter.by_source(1)) == (far, 4) and split(meter.by_source(1)) == (far, 4)
}

fn compare_with_model(feed: [Arrival], percent: Percent, window: Size, step: u64) {
  meter = meter_of(feed, window, resolution: step)
  found = meter.by_source(share_of(percent))
  expect found.share == share_of(percent) and found.items == feed.size
  expect rows(found) == model.rows(feed, percent, step)
  expect fair(found) == model.fair(feed, percent, step)
  expect split(found) == model.split(feed, percent, step)
  expect found.most_ahead.map(row => (row.name, row.ahead_of)) == model.most_ahead(feed)
  if found.most_ahead is some(row) { expect found.rows.has(row) }

  expect found.rows.sum(row => row.items) == feed.size
  expect found.rows.sum(row => row.lost) == feed.size - meter.suggest(share_of(percent)).caught
}

test "the findings agree with the model" (items: List<(SmallSource, Int)>, percent: Percent) {
  compare_with_model(wide_feed(items), percent, 1, 1)
}

test "they agree with ties, steps and any window" (
  items: List<(SmallSource, SmallKey)>,
  percent: Percent,
  window: SmallSize,
  extra: SmallSize,
) {
  compare_with_model(small_feed(items), percent, window, u64(1 + extra))
}

test "they agree if one source has the feed to itself at first" (
  source: SmallSource,
  opening: List<SmallKey>,
  rest: List<(SmallSource, SmallKey)>,
  percent: Percent,
  extra: SmallSize,
) {
  feed = small_feed(opening.map(time => (source, time)) + rest)
  compare_with_model(feed[..opening.size], percent, 1, u64(1 + extra))
  compare_with_model(feed, percent, 1, u64(1 + extra))
}

test "they agree for any names" (feed: List<Arrival>, percent: Percent) {
  compare_with_model(feed, percent, 1, 1)
}

test "in real buffers, the fair and split delays are enough, and a step less isn't" (
  items: List<(SmallSource, SmallKey)>,
  percent: Percent,
  extra: SmallSize,
) {
  (feed, step) = (small_feed(items), u64(1 + extra))
  meter = meter_of(feed, resolution: step)
  found = meter.by_source(share_of(percent))
  expect found.split.delay <= meter.suggest(share_of(percent)).delay <= found.fair.delay

  expect model.catches_every_source(feed, found.fair.delay, percent)
  expect model.admitted_with_delay(feed, found.fair.delay).size == found.fair.caught
  if found.fair.delay > 0 {
    expect not model.catches_every_source(feed, (found.fair.delay - 1).round_down(step), percent)
  }

  expect model.caught_when_split(feed, found.split.delay) == found.split.caught
  expect model.is_enough(found.split.caught, percent, feed.size)
  if found.split.delay > 0 {
    expect not model.split_buffers_catch(feed, (found.split.delay - 1).round_down(step), percent)
  }
}

test "sources change no other answer" (
  items: List<(SmallSource, SmallKey)>,
  percent: Percent,
  window: SmallSize,
  resolution: SmallSize,
) {
  var named = TimeMeter<Int>.new(window, resolution: u64(resolution))
  var plain = TimeMeter<Int>.new(window, resolution: u64(resolution))
  for (source, time) in items {
    expect named.add(time, "id", source.text) == plain.add(time, "id")
  }

  expect named.suggest(share_of(percent)) == plain.suggest(share_of(percent))
  expect named.profile() == plain.profile()
  expect named.most_late() == plain.most_late() and named.most_displaced() == plain.most_displaced()
}

// The rest of these are what README.md's hints on reading rows rest on.
test "a resolution can set needed far above alone, for a source that only trails itself" {
  meter = meter_of(read_feed("a:10000 a:9999 b:20000 b:15000"), resolution: 1000)
  expect meter.report(1).contains("from a: 2 items, lost 0, needed 1000, alone 1,")
}

test "needed is only a whole resolution above alone if other sources add to it" (
  items: List<(SmallSource, SmallKey)>,
  percent: Percent,
  extra: SmallSize,
) {
  (feed, step) = (small_feed(items), u64(1 + extra))
  for row in meter_of(feed, resolution: step).by_source(share_of(percent)).rows {
    (_, _, _, needed, alone, _) =
      try model.rows(feed, percent, 1).first_where(exact => exact.0 == row.name)
    expect row.needed < row.alone + step or needed > alone
  }
}

// Ten sources take turns, and only the last one's clock is wrong.
fn with_wrong_clock(reading: fn(Int) -> Int) -> BySource<Int> {
  feed = List.filled_by(100, at => Arrival {
    source: "{at % 10}",
    time: if at % 10 == 9 { reading(at) } else { at },
  })

  meter_of(feed).by_source(1)
}

fn names_behind(found: BySource<Int>) -> List<Text> {
  found.rows.filter(row => row.needed > row.alone).map(row => row.name)
}

test "a slow or stuck clock puts only its own source behind, and a good one most ahead" {
  found = each(with_wrong_clock(_ => 0), with_wrong_clock(time => time - 1000))
  expect names_behind(found) == ["9"] and found.most_ahead?.name == "8"
}

test "a fast clock puts all the other sources behind" {
  found = with_wrong_clock(time => time + 1000)
  expect names_behind(found).size == 9 and found.most_ahead?.name == "9"
}
