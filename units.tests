import ./test/model { SmallSize }

fn both(span: u64, unit: u64) -> (Text, Text) {
  ("{count<Int>(span, unit, :nearest)}", "{count<Int>(span, unit, :up)}")
}

expect both(0, 1000) == ("0", "0") and both(1, 1000) == ("0", "1")
expect both(1499, 1000) == ("1", "2") and both(1500, 1000) == ("2", "2")
expect both(2000, 1000) == ("2", "2")

// An odd unit has no half.
expect both(1, 3) == ("0", "1") and both(2, 3) == ("1", "1")

fn is_as_in_model(span: u64, unit: u64) -> Bool {
  both(span, unit) == ("{model.nearest_units(span, unit)}", "{model.enough_units(span, unit)}")
}

type Unit = u64 where it > 0

test "a count is what plain division gives" (span: u64, unit: Unit, small: SmallSize) {
  expect is_as_in_model(span, unit) and is_as_in_model(span, u64(small) + 1)
}

const edges: List<u64> = [1, 2, 3, (1 << 63) - 1, 1 << 63, (1 << 63) + 1, u64.max_value()]

test "the greatest spans and units don't overflow" {
  expect is_as_in_model(each(edges), each(edges))
}

test "the longest Duration is a unit like any other" {
  longest = Duration.from_seconds(Int.max_value())
  expect "{count<Moment>(longest, longest, :up)}" == "1"
  expect "{count<Moment>(longest / 2, longest, :nearest)}" == "1"
  expect "{count<Moment>(longest / 2 - 1us, longest, :nearest)}" == "0"
}
