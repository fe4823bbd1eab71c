// Measures a made-up feed of sensor readings, and asks how long to wait for the late ones.
import disorder { TimeMeter }
import random

data Reading { sensor: Text, taken: Moment, arrived: Moment }

// A reading is taken every 50ms. Most arrive promptly, but one in 50 has to be sent again.
fn feed() -> List<Reading> {
  var rng = random.new(1)
  readings = List.filled_by(10_000, n => {
    taken = Moment.from_seconds(1_800_000_000) + 50ms * n
    transit =
      Duration.from_ms(if rng.chance(0.02) { rng.between(1000, 8000) } else { rng.below(120) })
    Reading { sensor: "sensor {n % 8}", taken, arrived: taken + transit }
  })

  readings.sorted_by(reading => reading.arrived)
}

fn main() {
  var meter = TimeMeter<Moment>.new(examples: 3)
  for reading in feed() { meter.add(reading.taken, label: reading.sensor) }

  Console.print(meter.report(0.99))
  Console.print("Settling for 95% would cut the delay to {meter.suggest(0.95).delay}.")
}
