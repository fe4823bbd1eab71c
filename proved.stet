// Laws about whole streams, stated on functions that use the meters as a caller would. This file is
// only here for its proofs.
import big { Nat }
import ./key_meter { Displaced, KeyMeter, known_displacements }
import ./measures/arrivals { Arrival, latenesses_from, own_latenesses, times_from, times_of }
import ./measures/count { Count }
import ./measures/findings
import ./measures/lateness { caught_by, lateness_of, latenesses }
import ./measures/profile { Displacements, Profile, displaced_up_to, displacements }
import ./measures/runs { Order, RunCounts, never_falls, never_rises }
import ./measures/share { Share, makes_up }
import ./measures/spread { within }
import ./measures/window { greater_keys }
import ./results { BySource, Late, Suggestion }
import ./spans
import ./time_meter { TimeMeter }
import ./timestamp { Timestamp }
import ./units { Rounding, is_rounded }

pub data Answers<T: Timestamp> {
  suggestion: Suggestion<T>,
  profile: Profile,
  most_late: List<Late<T>>,
  most_displaced: List<Displaced<T>>,
}

// The meter claims `is_delay_for`, which speaks of latenesses. This is the same rule in terms of
// timestamps alone, so it doesn't rest on how those are defined. The next two laws follow from it.
fn suggest<T: Timestamp>(meter: TimeMeter<T>, share: Share) -> Suggestion<T> {
  spec times = meter.ticks_seen()
  spec delay = T.ticks_in(result.delay)

  // The delay is enough, and no smaller multiple of the step is.
  claim if meter.is_valid() { result.caught == caught_by(times, delay) }
  claim makes_up(result.caught, share, times.size)
  claim every steps: u64 {
    if meter.is_valid() and steps * meter.step() < delay {
      not makes_up(caught_by(times, steps * meter.step()), share, times.size)
    }
  }

  // However long the step, nobody waits longer than the latest item needed.
  claim if meter.is_valid() and delay > 0 { caught_by(times, delay - 1) < times.size }

  // Only a delay that catches every item stops short of a multiple of the step.
  claim if meter.is_valid() and result.caught < times.size { delay % meter.step() == 0 }

  meter.suggest(share)
}

pub fn delay_for_ints(times: [Int], share: Share, window: Size) -> u64 {
  claim makes_up(caught_by(times, result), share, times.size)
  claim every shorter: u64 {
    if shorter < result { not makes_up(caught_by(times, shorter), share, times.size) }
  }

  // These two don't rest on how catching is defined. Someone who asks for every item loses none,
  // and nobody waits for a sorted stream, whatever ties it has.
  claim if share == 1 { none_trails_by_more(times, result) }
  claim if times.is_sorted() { result == 0 }

  var meter = TimeMeter<Int>.new(window)
  for at, time in times {
    invariant meter.is_valid() and meter.ticks_seen() == times[..at] and meter.step() == 1

    meter.add(time)
  }

  delay = suggest(meter, share).delay
  proof all_caught(times, 0)
  delay
}

// Nothing is lost in converting Moments and Durations, or in rounding to a resolution.
pub fn suggest_for_moments(
  times: [Moment],
  share: Share,
  resolution: Duration,
) -> Suggestion<Moment> {
  spec micros = times.map(time => time.micros())
  spec step = max(resolution.micros(), 1)

  require resolution >= 0s
  claim result.caught == caught_by(micros, result.delay.micros())
  claim makes_up(result.caught, share, times.size)
  claim every steps: u64 {
    if steps * step < result.delay.micros() {
      not makes_up(caught_by(micros, steps * step), share, times.size)
    }
  }

  var meter = TimeMeter<Moment>.new(resolution: resolution)
  for time in times { meter.add(time) }
  suggest(meter, share)
}

// A sorted stream has nothing out of order and needs no buffer, whatever its ties and the window.
pub fn measure_sorted(keys: [Int], share: Share, window: Size) -> (Profile, Count) {
  require keys.is_sorted()
  claim succeeds and result.0.out_of_order == 0 and result.1 == :exactly(0)

  // No tie breaks its one rising run, or starts a falling one.
  claim succeeds and result.0.runs.rising.count == min(keys.size, 1)
  claim succeeds and result.0.runs.rising.longest == keys.size and result.0.runs.falling.count == 0

  var meter = KeyMeter<Int>.new(window)
  for at, key in keys {
    invariant meter.is_valid() and meter.seen() == keys[..at]

    meter.add(key)
  }

  proof sorted_has_none_displaced(keys, window)
  proof runs.sorted_is_one_run(keys)
  (meter.profile(), meter.capacity_for(share))
}

// The same goes for a TimeMeter, which also asks for no delay, whatever its resolution.
fn measure_sorted_times<T: Timestamp>(
  times: [T],
  share: Share,
  window: Size,
  examples: Size,
  resolution: T.Span,
) -> Answers<T> {
  require times.is_sorted() and resolution >= 0
  claim result.suggestion.delay == 0 and result.suggestion.capacity == :exactly(0)
  claim result.suggestion.caught == times.size and result.suggestion.items == times.size
  claim result.profile.out_of_order == 0 and result.profile.runs.falls == 0
  claim result.profile.inversions == :exactly(0)
  claim result.profile.greatest_displacement == :exactly(0)
  claim result.most_late.size == 0 and result.most_displaced.size == 0

  meter = meter_of(times, window, examples, resolution)
  proof sorted_has_none_displaced(times, window)
  proof sorted_has_none_late(meter.ticks_seen())
  Answers {
    suggestion: meter.suggest(share),
    profile: meter.profile(),
    most_late: meter.most_late(),
    most_displaced: meter.most_displaced(),
  }
}

// A generic function is only proved for the types that it's called with.
pub fn measure_sorted_ints(
  times: [Int],
  share: Share,
  window: Size,
  examples: Size,
  resolution: u64,
) -> Answers<Int> {
  measure_sorted_times(times, share, window, examples, resolution)
}

pub fn measure_sorted_moments(
  times: [Moment],
  share: Share,
  window: Size,
  examples: Size,
  resolution: Duration,
) -> Answers<Moment> {
  measure_sorted_times(times, share, window, examples, resolution)
}

pub fn order_of(keys: [Int]) -> Order {
  claim succeeds and (result == :sorted) == keys.is_sorted()
  claim succeeds and (result == :reversed) == (never_rises(keys) and not keys.is_sorted())

  var meter = KeyMeter<Int>.new()
  for at, key in keys {
    invariant meter.is_valid() and meter.seen() == keys[..at]

    meter.add(key)
  }

  meter.profile().runs.order()
}

// In any stream, a key that equals the one before it is no fall, and starts no run of either kind.
pub fn repeat_key(edit meter: KeyMeter<Int>, key: Int) {
  spec was = (old meter).profile().runs

  proved require meter.is_valid() and meter.seen().last() == key
  claim succeeds
  claim meter.profile().runs.ties == was.ties + 1 and meter.profile().runs.falls == was.falls
  claim meter.profile().runs.rising.count == was.rising.count
  claim meter.profile().runs.falling == RunCounts { ..was.falling, current: 0 }

  meter.add(key)
}

// These don't rest on how examples are ranked, or on ticks. An example's lateness is the gap
// between the two timestamps that it shows, and no item is later than the first example.
pub fn most_late_ints(
  times: [Int],
  window: Size,
  examples: Size,
  resolution: u64,
) -> List<Late<Int>> {
  claim every late in result { late.lateness == late.behind.key - late.item.key }
  claim if examples > 0 { none_trails_by_more(times, result.first()?.lateness else 0) }

  meter = meter_of(times, window, examples, resolution)
  proof each_lateness(meter.ticks_seen())
  meter.most_late()
}

pub fn most_late_moments(
  times: [Moment],
  window: Size,
  examples: Size,
  resolution: Duration,
) -> List<Late<Moment>> {
  spec micros = times.map(time => time.micros())

  claim every late in result { late.lateness == late.behind.key - late.item.key }
  claim if examples > 0 {
    none_trails_by_more(micros, (result.first()?.lateness else 0s).micros())
  }

  meter = meter_of(times, window, examples, resolution)
  proof each_lateness(meter.ticks_seen())
  meter.most_late()
}

// If the window holds the whole stream, no item is more displaced than the first example.
pub fn most_displaced_ints(keys: [Int], window: Size, examples: Size) -> List<Displaced<Int>> {
  require window >= keys.size and examples > 0
  claim every at, key in keys {
    greater_keys(keys[..at], key) <= (result.first()?.displacement else :exactly(0)).lower_bound()
  }

  proof whole_window_knows_all(keys, window)
  meter_of(keys, window, examples, 0).most_displaced()
}

// The rules on sources, in terms of timestamps alone, and not of latenesses.
pub fn fair_delay_for(stream: [Arrival], share: Share, resolution: u64) -> u64 {
  spec step = max(resolution, 1)

  claim every name: Text { is_fair_to(name, stream, share, result) }
  claim every steps: u64 {
    if steps * step < result {
      any item in stream { not is_fair_to(item.source, stream, share, steps * step) }
    }
  }

  // However large the other sources are, a small one is never shut out.
  claim if share > 0 {
    every item in stream { caught_from(stream, item.source, result) > 0 }
  }

  claim if times_of(stream).is_sorted() { result == 0 }

  found = meter_with_sources(stream, resolution).by_source(share)
  prove every name: Text { is_fair_to(name, stream, share, found.fair.delay) } by {
    arrivals.unseen_has_nothing(stream, name)
  }

  proof if times_of(stream).is_sorted() { sorted_has_none_late(times_of(stream)) }
  prove findings.is_fair_delay(found.fair.delay, stream, share, step)
  prove every steps: u64 {
    if steps * step < found.fair.delay {
      any item in stream { not is_fair_to(item.source, stream, share, steps * step) }
    }
  } by {
    unfair_to_some(stream, share, steps * step)
  }

  found.fair.delay
}

pub fn split_delay_for(stream: [Arrival], share: Share, resolution: u64) -> u64 {
  spec step = max(resolution, 1)

  claim makes_up(caught_when_split(stream, result), share, stream.size)
  claim every steps: u64 {
    if steps * step < result {
      not makes_up(caught_when_split(stream, steps * step), share, stream.size)
    }
  }

  // Nobody waits for sources that are each in order, however far apart their clocks are.
  claim if none_trails_its_source(stream, 0) { result == 0 }
  claim if share == 1 { none_trails_its_source(stream, result) }

  delay = meter_with_sources(stream, resolution).by_source(share).split.delay
  proof all_caught_when_split(stream, 0)
  delay
}

pub fn rows_and_suggestion(
  stream: [Arrival],
  share: Share,
  resolution: u64,
) -> (BySource<Int>, Suggestion<Int>) {
  spec rows = result.0.rows

  claim rows.sum(row => row.items) == stream.size
  claim rows.sum(row => row.lost) == stream.size - caught_by(times_of(stream), result.1.delay)
  claim every row in rows {
    row.lost == row.items - caught_from(stream, row.name, result.1.delay)
  }

  meter = meter_with_sources(stream, resolution)
  (found, suggestion) = (meter.by_source(share), meter.suggest(share))
  spec plain = found.rows.map(row => spans.row_in_ticks(row))
  prove findings.are_losses(plain, stream, suggestion.delay)
  prove every at, row in found.rows {
    row.name == plain[at].name and row.lost == plain[at].lost and row.items == plain[at].items
  }

  prove found.rows.sum(row => row.items) == plain.sum(row => row.items)
  (found, suggestion)
}

fn meter_with_sources(stream: [Arrival], resolution: u64) -> TimeMeter<Int> {
  claim result.is_valid() and result.arrivals() == stream and result.step() == max(resolution, 1)

  var meter = TimeMeter<Int>.new(resolution: resolution)
  for item in stream { meter.add(item.time, source: item.source) }

  meter
}

spec fn is_fair_to(name: Text, stream: [Arrival], share: Share, delay: Int) -> Bool {
  makes_up(caught_from(stream, name, delay), share, stream.count(item => item.source == name))
}

// The number of a source's items that trail no earlier item by more than the delay.
spec fn caught_from(stream: [Arrival], name: Text, delay: Int) -> Int {
  claim if delay >= 0 { result == within(latenesses_from(stream, name), delay) }
  claim latenesses_from(stream, name).size == stream.count(item => item.source == name)

  item = stream.last() else return 0
  before = stream[..stream.size - 1]
  is_caught = every earlier in before { earlier.time - item.time <= delay }
  caught_from(before, name, delay) + Int(item.source == name and is_caught)
}

// The number of items that trail no earlier item from their own source by more than the delay.
spec fn caught_when_split(stream: [Arrival], delay: Int) -> Int {
  claim 0 <= result <= stream.size
  claim if delay >= 0 { result == within(own_latenesses(stream), delay) }

  item = stream.last() else return 0
  before = stream[..stream.size - 1]
  is_caught = every earlier in before {
    earlier.source != item.source or earlier.time - item.time <= delay
  }

  caught_when_split(before, delay) + Int(is_caught)
}

spec fn none_trails_its_source(stream: [Arrival], delay: Int) -> Bool {
  every later in 0..stream.size {
    every earlier in 0..later {
      stream[earlier].source != stream[later].source
        or stream[earlier].time - stream[later].time <= delay
    }
  }
}

proof fn unfair_to_some(stream: [Arrival], share: Share, delay: Int) {
  claim if delay >= 0 and every item in stream { is_fair_to(item.source, stream, share, delay) } {
    findings.is_fair(delay, stream, share)
  }
}

proof fn all_caught_when_split(stream: [Arrival], delay: Int) {
  claim (caught_when_split(stream, delay) == stream.size) == none_trails_its_source(stream, delay)

  if stream.size > 0 { all_caught_when_split(stream[..stream.size - 1], delay) }
}

// Every stream leaves a meter valid, so the claims on its methods apply to all of them.
fn meter_of<T: Timestamp>(
  times: [T],
  window: Size,
  examples: Size,
  resolution: T.Span,
) -> TimeMeter<T> {
  claim result.is_valid() and result.seen() == times
  claim result.window_size() == window and result.example_limit() == examples

  var meter = TimeMeter<T>.new(window, examples, resolution)
  for at, time in times {
    // Each `add` leaves a valid meter that has seen one more item.
    invariant meter.is_valid() and meter.seen() == times[..at]

    meter.add(time)
  }

  meter
}

// A figure is less than one unit away from its span, and is never short of it if it's rounded up.
pub fn units_for_ints(span: u64, unit: u64, rounding: Rounding) -> Nat {
  require unit > 0
  claim is_rounded(result.value(), span, unit, rounding)
  claim span - unit < result.value() * unit < span + unit
  claim if rounding == :up { result.value() * unit >= span }

  units.count<Int>(span, unit, rounding)
}

pub fn units_for_moments(span: Duration, unit: Duration, rounding: Rounding) -> Nat {
  require span >= 0s and unit > 0s
  claim is_rounded(result.value(), span.micros(), unit.micros(), rounding)
  claim (result.value() * unit.micros() - span.micros()).abs() < unit.micros()
  claim if rounding == :up { result.value() * unit.micros() >= span.micros() }

  units.count<Moment>(span, unit, rounding)
}

spec fn none_trails_by_more(times: [Int], delay: Int) -> Bool {
  every later in 0..times.size {
    every earlier in 0..later { times[earlier] - times[later] <= delay }
  }
}

proof fn all_caught(times: [Int], delay: Int) {
  claim (caught_by(times, delay) == times.size) == none_trails_by_more(times, delay)

  if times.size > 0 { all_caught(times[..times.size - 1], delay) }
}

proof fn sorted_has_none_displaced<K: Ordered>(keys: [K], window: Size) {
  require never_falls(keys)
  claim every key in keys { key <= keys[keys.size - 1] }
  claim displaced_up_to(keys, 0) == keys.size
  claim displacements(keys, window) == Displacements {}
  claim every known in known_displacements(keys, window) { known == 0 }

  if keys.size > 0 { sorted_has_none_displaced(keys[..keys.size - 1], window) }
}

proof fn sorted_has_none_late(times: [Int]) {
  require never_falls(times)
  claim every time in times { time <= times[times.size - 1] }
  claim every lateness in latenesses(times) { lateness == 0 }
  claim caught_by(times, 0) == times.size

  if times.size > 0 { sorted_has_none_late(times[..times.size - 1]) }
}

proof fn each_lateness(times: [Int]) {
  claim every at, time in times { latenesses(times)[at] == lateness_of(times[..at], time) }

  if times.size > 0 { each_lateness(times[..times.size - 1]) }
}

proof fn whole_window_knows_all<K: Ordered>(keys: [K], window: Size) {
  require window >= keys.size
  claim every at, key in keys {
    known_displacements(keys, window)[at] == greater_keys(keys[..at], key)
  }

  if keys.size > 0 { whole_window_knows_all(keys[..keys.size - 1], window) }
}
