// Looks for time that grows much faster than the stream does.
import disorder { TimeMeter }

const items = 300_000

// A run takes a fraction of a second, and one whose work is quadratic takes minutes.
const time_limit = 10s

fn main() {
  deadline = Clock.monotonic() + time_limit
  var meter = TimeMeter<Int>.new(examples: items)
  for at in 0..items {
    meter.add(-at)
    if Clock.monotonic() > deadline { panic("keeping every example is too slow") }
  }
}
