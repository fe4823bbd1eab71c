// Times feeds that are asked for their settings after every item.
import disorder { TimeMeter }

const items = 100_000
const time_limit = 10s

fn watch_known_feed() {
  deadline = Clock.monotonic() + time_limit
  var meter = TimeMeter<Int>.new(), total: u64 = 0
  for at in 0..items {
    meter.add(1000 * at - (7919 * at * at) % 200_003)
    total += meter.suggest(0.99).delay
    if Clock.monotonic() > deadline { panic("too slow: the known feed only reached item {at}") }
  }

  last = meter.suggest(0.99)
  found = (total, last.delay, last.caught)
  if found != (18_526_785_499, 185_390, 99_000) { panic("the known feed's answers are {found}") }
}

fn main() { watch_known_feed() }
