import disorder { Fraction, KeyMeter, Share, TimeMeter }

// In these, the first key is the only one that the others should have come before.
test "a KeyMeter remembers 10,000 keys by default" {
  var meter = KeyMeter<Int>.new()
  meter.add(1)
  for _ in 0..10_000 { expect meter.add(0) == :exactly(1) }
  expect meter.add(0) == :at_least(1)
}

test "a TimeMeter remembers 10,000 keys by default" {
  var meter = TimeMeter<Int>.new()
  meter.add(1)
  for _ in 0..10_001 { meter.add(0) }
  expect meter.profile().beyond_window == 1
}

test "a meter keeps 5 examples of each kind by default" {
  var keys = KeyMeter<Int>.new(), times = TimeMeter<Int>.new()
  for key in reverse 0..10 {
    keys.add(key)
    times.add(key)
  }

  expect keys.most_displaced().size == 5
  expect times.most_displaced().size == 5 and times.most_late().size == 5
}

test "delays are exact by default" {
  var meter = TimeMeter<Moment>.new()
  for after in [1s, 1s - 1us, 0s] { meter.add(Moment.epoch() + after) }
  expect meter.suggest(0.5).delay == 1us
}

fn is_share(text: Str) -> Bool {
  Fraction.read(text) is some(fraction) and Share.of(fraction) is not none
}

test "a share is from 0 to 1, with up to nine places" {
  expect ["0", "0.999999999", "1"].all(text => is_share(text))
  expect not is_share(each("-0.000000001", "1.000000001", "99", "0.9999999999"))
}
