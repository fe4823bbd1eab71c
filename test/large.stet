// Measures long streams whose answers can be worked out by hand.
import disorder { TimeMeter }

const items = 1_000_000
const block = 100_000

fn check<T: Equal + Shown>(name: Str, found: T, wanted: T) {
  if found != wanted { panic("{name} is {found}, and should be {wanted}") }
}

// Each block comes in reverse, so its nth item has a displacement and a lateness of n.
fn measure_reversed_blocks(window: Size) -> TimeMeter<Int> {
  var meter = TimeMeter<Int>.new(window)
  for start in 0..items by block {
    for time in reverse start..start + block { meter.add(time) }
  }

  meter
}

fn main() {
  wide = measure_reversed_blocks(block - 1)
  check("inversions", wide.profile().inversions, :exactly(items * (block - 1) / 2))
  check("falling runs", wide.profile().runs.falling.count, items / block)
  check("delay", wide.suggest(0.99).delay, 98_999)
  check("capacity", wide.suggest(0.99).capacity, :exactly(98_999))

  narrow = measure_reversed_blocks(1000)
  check("items beyond the window", narrow.profile().beyond_window, (block - 1001) * (items / block))
  check("delay with a narrow window", narrow.suggest(0.99).delay, 98_999)
  check("capacity with a narrow window", narrow.suggest(0.99).capacity, :at_least(1001))
}
