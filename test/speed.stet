// Looks for time that grows much faster than the stream does, with each shape of stream and each
// setting at its extremes.
import disorder { TimeMeter }
import random

const items = 300_000

// A run takes a fraction of a second, and one whose work is quadratic takes minutes.
const time_limit = 10s

type Shape = sorted | equal | reversed | shuffled | one_far_ahead

data Settings { window: Size = 10_000, examples: Size = 5, resolution: u64 = 0, unit: u64 = 0 }

const extremes: List<Settings> = [
  Settings { window: 0, examples: 0 },
  Settings { window: items },
  Settings { examples: items / 3 },
  Settings { examples: items },
  Settings { examples: items, unit: 1 },
  Settings { resolution: u64.max_value() },
]

fn stream_of(shape: Shape) -> List<Int> {
  var rng = random.new(1)
  List.filled_by(items, at => match shape {
    :sorted => at
    :equal => 0
    :reversed => -at
    :shuffled => rng.below(1 << 60)
    :one_far_ahead => if at == 0 { 1 << 60 } else { at }
  })
}

fn is_in_time(times: [Int], settings: Settings) -> Bool {
  deadline = Clock.monotonic() + time_limit
  var meter = TimeMeter<Int>.new(settings.window, settings.examples, settings.resolution)
  for time in times {
    meter.add(time)
    if Clock.monotonic() > deadline { return false }
  }

  not meter.report(0.99, settings.unit).is_empty() and Clock.monotonic() <= deadline
}

fn main() -> u8 {
  var status: u8 = 0
  for shape in Shape.all {
    times = stream_of(shape)
    for settings in extremes {
      if not is_in_time(times, settings) {
        Console.print("too slow: {shape}, with {settings}")
        status = 1
      }
    }
  }

  status
}
