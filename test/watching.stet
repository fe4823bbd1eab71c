// Times feeds that are asked for their settings after every item.
import disorder { Fraction, TimeMeter }
import random

const items = 100_000
const time_limit = 10s

fn watch_known_feed() {
  deadline = Clock.monotonic() + time_limit
  var meter = TimeMeter<Int>.new(), total: u64 = 0
  for at in 0..items {
    meter.add(1000 * at - (7919 * at * at) % 200_003)
    total += meter.suggest(0.99).delay
    if Clock.monotonic() > deadline { panic("too slow: the known feed only reached item {at}") }
  }

  last = meter.suggest(0.99)
  found = (total, last.delay, last.caught)
  if found != (18_526_785_499, 185_390, 99_000) { panic("the known feed's answers are {found}") }
}

// In each of these, hardly any two items are equally late.
type Shape = reversed | shuffled | one_far_ahead | fast_clock

// The share keeps changing, so it doesn't help to remember the last answer.
fn is_in_time(shape: Shape) -> Bool {
  deadline = Clock.monotonic() + time_limit
  var rng = random.new(1), meter = TimeMeter<Int>.new(window: items)
  for at in 0..items {
    time = match shape {
      :reversed => -at
      :shuffled => rng.below(1 << 60)
      :one_far_ahead => if at == 0 { 1 << 60 } else { at }
      :fast_clock => (at % 2) * (1 << 50) + 1000 * at - rng.below(1_000_000)
    }

    meter.add(time, source: if at % 2 == 0 { "even" } else { "odd" })
    share = Fraction.units(rng.below(1_000_000_000))
    if meter.suggest(share).caught < 1 { panic("the delay misses the first item") }
    if at % 10 == 0 and meter.by_source(share).fair.caught < 1 {
      panic("the fair delay misses the first item")
    }

    if Clock.monotonic() > deadline { return false }
  }

  true
}

fn main() -> u8 {
  slow = Shape.all.filter(shape => not is_in_time(shape))
  for shape in slow { Console.print("too slow: {shape}") }
  watch_known_feed()
  if slow.is_empty() { 0 } else { 1 }
}
