import random

test "the smallest limit for n values is the nth in order" (values: List<u64>) {
  var tally = Tally.new()
  for value in values { tally.add(value) }

  expect tally.smallest_limit(0) == 0
  for at, value in values.sorted() { expect tally.smallest_limit(at + 1) == value }
}

type SmallValue = u64 where it <= 24
type SmallLimit = Int where 2 <= it <= 6

fn compare_with_list(tally: Tally, values: [u64]) {
  in_order = values.sorted()
  expect tally.smallest_limit(0) == 0
  for at, value in in_order {
    expect tally.smallest_limit(at + 1) == value
    for limit in [value -% 1, value, value +% 1] {
      expect tally.count_up_to(limit) == in_order.partition_point(other => other <= limit)
    }
  }
}

fn compare_after_each(values: [u64], band_limit: BandLimit) {
  var tally = Tally.new(band_limit)
  for at, value in values {
    tally.add(value)
    compare_with_list(tally, values[..at + 1])
  }
}

test "a tally with bands answers as a plain list does" (values: List<u64>, limit: SmallLimit) {
  compare_after_each(values, limit)
}

test "so it does when values repeat" (values: List<SmallValue>, limit: SmallLimit) {
  compare_after_each(values.map(value => u64(value)), limit)
}

test "bands can be split at either end of the u64s" {
  (low, high) = (List.filled_by(30, at => u64(at)), List.filled_by(30, at => ~u64(at)))
  compare_after_each(each(low + high + low, high + low + high), 2)
}

test "bands stay few and small, in whatever order the values come" {
  var rng = random.new(1), tally = Tally.new(2)
  shape = each(0..4)
  values = List.filled_by(2500, at => u64(match shape {
    0 => at
    1 => (1 << 60) - at
    2 => rng.below(1 << 60)
    else => rng.below(1 << rng.below(61))
  }))

  for value in values { tally.add(value) }
  compare_with_list(tally, values)

  // A question reads every band's total and one band's frequencies, so neither may come near 2,500.
  :banded(bands) = tally.others else panic("so many values are put in bands")
  excerpts = values.map(value => bands.around_limit(value))
  expect excerpts.all(excerpt => excerpt.frequencies.size <= 400)
  expect Set.of(excerpts.map(excerpt => excerpt.below)).size <= 75
}
