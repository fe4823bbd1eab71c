import disorder { KeyMeter, RunCounts, Runs, UnorderedKey }
import ./model { SmallKey }

fn runs_of(keys: [Int]) -> Runs {
  var meter = KeyMeter<Int>.new()
  for key in keys { meter.add(key) }
  meter.profile().runs
}

expect runs_of([]) == Runs {}
expect runs_of([]).order() == :sorted
expect runs_of([7, 7, 7]).order() == :sorted
expect runs_of([3, 3, 2, 1, 1]).order() == :reversed
expect runs_of([1, 3, 2]).order() == :mixed
expect runs_of([3, 3, 2, 1, 4]).order() == :mixed

test "every short stream is sorted, reversed or mixed, as sorting it shows" {
  keys = List.filled_by(each(0..=5), _ => each(0..4))
  order = runs_of(keys).order()
  expect (order == :sorted) == (keys == keys.sorted())
  expect (order == :reversed) == (keys != keys.sorted() and keys.reversed() == keys.sorted())
}

test "a tie lengthens a rising run and ends a falling one" {
  expect runs_of([1, 2, 2, 5, 4, 3, 3, 1]) == Runs {
    rises: 2,
    ties: 2,
    falls: 3,
    rising: RunCounts { count: 4, longest: 4, current: 1 },
    falling: RunCounts { count: 2, longest: 3, current: 2 },
  }
}

test "runs are those found by cutting up the whole stream" (stream: List<SmallKey>) {
  keys = stream.map(key => Int(key))
  rising = model.run_lengths(keys, (a, b) => a <= b)
  falling = model.run_lengths(keys, (a, b) => a > b).filter(length => length > 1)

  runs = runs_of(keys)
  expect (runs.rising.count, runs.rising.longest) == (rising.size, rising.max() else 0)
  expect (runs.falling.count, runs.falling.longest) == (falling.size, falling.max() else 0)
  expect (runs.order() == :sorted) == keys.is_sorted()
}

test "a NaN is refused and changes nothing, even inside a key" {
  var meter = KeyMeter<(Int, F64)>.new()
  meter.add((1, 0.5))
  before = meter.profile()
  expect meter.add((1, 0.0 / 0.0)) fails UnorderedKey {}
  expect meter.profile() == before
}
