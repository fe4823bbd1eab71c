import disorder { Share, Suggestion, TimeMeter }
import ./feeds { meter_of_times, share_of }
import ./model { Percent, SmallKey, SmallSize }

// The window is tiny, since a delay mustn't depend on it.
fn suggest(times: [Int], share: Share, resolution: u64 = 0) -> Suggestion<Int> {
  var meter = TimeMeter<Int>.new(window: 1, resolution: resolution)
  for time in times { meter.add(time) }
  meter.suggest(share)
}

expect suggest([], 1)
  == Suggestion<Int> { share: 1, delay: 0, caught: 0, items: 0, capacity: :exactly(0) }

expect suggest([10, 20, 17, 11], 0).delay == 0
expect suggest([10, 20, 17, 11], 0.5).delay == 0
expect suggest([10, 20, 17, 11], 0.75).delay == 3
expect suggest([10, 20, 17, 11], 0.750000001).delay == 9
expect suggest([-5, -7], 1).delay == 2
expect suggest([10, 20, 17, 11], 0.75, resolution: 5).delay == 5
expect suggest([10, 20, 17, 11], 1, resolution: 5).delay == 9

test "timestamps may be any distance apart" {
  resolution: u64 = each(1, 2, 1 << 63, u64.max_value())
  expect suggest([Int.max_value(), Int.min_value()], 1, resolution).delay == u64.max_value()
}

test "a copy of a meter goes on by itself" {
  first = meter_of_times([10, 20, 17])
  var second = copy first
  second.add(11)

  expect first.suggest(1)
    == Suggestion<Int> { share: 1, delay: 3, caught: 3, items: 3, capacity: :exactly(1) }
  expect second.suggest(1)
    == Suggestion<Int> { share: 1, delay: 9, caught: 4, items: 4, capacity: :exactly(2) }
}

test "a timestamp far in the future sets the delay, and takes one place in a buffer" {
  half = meter_of_times([1_000_000_000_000, 1, 2, 3]).suggest(0.5)
  expect half.delay == 999_999_999_997 and half.caught == 2 and half.items == 4
  expect half.capacity == :exactly(1)
}

test "a sorted stream needs no buffer" (times: List<Int>, share: Share) {
  suggestion = suggest((times + times).sorted(), share)
  expect suggestion.delay == 0 and suggestion.capacity == :exactly(0)
  expect suggestion.caught == 2 * times.size
}

test "each item's lateness agrees with the model" (times: List<Int>) {
  var meter = TimeMeter<Int>.new(resolution: 10)
  expect times.map(time => meter.add(time)) == model.latenesses(times)
}

fn would_do(times: [Int], delay: u64, percent: Percent) -> Bool {
  model.is_enough(model.released_with_delay(times, delay).size, percent, times.size)
}

fn try_in_a_real_buffer(times: [Int], percent: Percent, resolution: u64) {
  suggestion = suggest(times, share_of(percent), resolution)
  released = model.released_with_delay(times, suggestion.delay)
  expect released.is_sorted() and released.size == suggestion.caught
  expect would_do(times, suggestion.delay, percent)

  if suggestion.delay > 0 {
    expect suggestion.delay % resolution == 0 or suggestion.delay == model.latenesses(times).max()
    expect not would_do(times, (suggestion.delay - 1).round_down(resolution), percent)
  }
}

test "the delay is enough, and a tick less isn't" (times: List<Int>, percent: Percent) {
  try_in_a_real_buffer(times, percent, 1)
}

test "the same goes for ties and steps" (
  times: List<SmallKey>,
  percent: Percent,
  extra: SmallSize,
) {
  try_in_a_real_buffer(times.map(time => Int(time)), percent, u64(1 + extra))
}

test "Moments get a Duration" {
  var meter = TimeMeter<Moment>.new(resolution: 100ms)
  for ms in [1000, 5000, 4750, 2000] { meter.add(Moment.from_ms(ms)) }
  expect meter.suggest(0.75).delay == 300ms and meter.suggest(1).delay == 3s
}

test "the first and last Moments can be in one stream" {
  var meter = TimeMeter<Moment>.new()
  meter.add(try Moment.checked_from_micros(1 << 59))
  meter.add(try Moment.checked_from_micros(-(1 << 59)))
  expect meter.suggest(1).delay.micros() == 1 << 60
}
