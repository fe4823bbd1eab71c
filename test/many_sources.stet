// Times feeds that have very many sources, and checks that their figures add up.
import disorder { TimeMeter }
import random

const time_limit = 10s

// A reading is taken every millisecond, and its timestamp is up to 200ms behind. Timestamps are in
// microseconds, so hardly any two of a source's items are equally late.
fn measure(items: Int, sources: Int) {
  name = "{items} items from {sources} sources"
  start = Clock.monotonic()
  var rng = random.new(1), meter = TimeMeter<Moment>.new()
  for at in 0..items {
    time = Moment.from_seconds(1_800_000_000) + 1ms * at - 1us * rng.below(200_000)
    meter.add(time, source: "sensor {at % sources}")
  }

  report = meter.report(0.99)
  took = Clock.monotonic() - start
  Console.print("{name} took {took}")
  if took > time_limit { panic("{name} are too slow") }
  if not report.contains("left out: {(sources - 5).with_commas()} rows") {
    panic("the report is {report}")
  }

  rows = meter.by_source(0.99).rows
  if rows.sum(row => row.items) != items { panic("the rows of {name} don't have every item") }
  if rows.sum(row => row.lost) != items - meter.suggest(0.99).caught {
    panic("the rows of {name} don't have every loss")
  }
}

fn main() {
  measure(items: 3_000_000, sources: 10_000)
  measure(items: 300_000, sources: 300_000)
}
