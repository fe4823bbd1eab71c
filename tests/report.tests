import disorder { KeyMeter, TimeMeter }

test "an empty stream's report has no examples and asks for no buffer" {
  expect TimeMeter<Moment>.new().report(0.999) == """
    Profile:
      order: sorted
      out of order: 0 of 0 items
      rising runs: 0
      falling runs: 0
      inversions: 0
      greatest displacement: 0
      reached beyond the window: 0 items
      lateness: 50% within 0s, 90% within 0s, 99% within 0s, 100% within 0s
    To catch 99.9%, use either:
      delay: 0s, which catches 0 of 0 items
      capacity: 0 items
    """
}

test "a report on timestamps" {
  var meter = TimeMeter<Int>.new()
  for time in [10, 20, 17] { meter.add(time) }
  meter.add(11, "retry")
  expect meter.report(0.75) == """
    Profile:
      order: mixed
      out of order: 2 of 4 items
      rising runs: 3, the longest of 2 items
      falling runs: 1, the longest of 3 items
      inversions: 3
      greatest displacement: 2
      reached beyond the window: 0 items
      lateness: 50% within 0, 90% within 9, 99% within 9, 100% within 9
    Most late:
      #3 (retry, 11) is 9 behind #1 (20)
      #2 (17) is 3 behind #1 (20)
    Most displaced:
      #3 (retry, 11) belongs before 2 of the earlier items
      #2 (17) belongs before 1 of the earlier items
    To catch 75%, use either:
      delay: 3, which catches 3 of 4 items
      capacity: 1 item
    """
}

test "a report on keys marks every lower bound" {
  var meter = KeyMeter<Text>.new(window: 1, examples: 1)
  for name in ["plum", "pear", "lime", "fig"] { meter.add(name) }
  expect meter.report(1) == """
    Profile:
      order: reversed
      out of order: 3 of 4 items
      rising runs: 4, the longest of 1 item
      falling runs: 1, the longest of 4 items
      inversions: at least 5
      greatest displacement: at least 2
      reached beyond the window: 2 items
    Most displaced:
      #2 (lime) belongs before at least 2 of the earlier items
    To catch 100%:
      capacity: at least 2 items (to be sure, use a larger window)
    """
}

test "a key or a label can't add a line or control a terminal" {
  var meter = KeyMeter<Text>.new()
  meter.add("b")
  meter.add("a\nforged", "{Char(u8(27))}[2J")
  text = meter.report(1)
  expect text.contains("forged") and not text.contains("\nforged") and not text.has(27)
}
