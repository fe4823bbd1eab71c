import disorder { Count, KeyMeter, Share, TimeMeter }
import random
import ./model { SmallKey, SmallSize }

fn displacements(keys: [Int], window: Size) -> List<Count> {
  var meter = KeyMeter<Int>.new(window)
  keys.map(key => meter.add(key))
}

expect displacements([2, 3, 1], 2) == [:exactly(0), :exactly(0), :exactly(2)]
expect displacements([5, 5, 5], 1) == [:exactly(0), :exactly(0), :exactly(0)]
expect displacements([2, 1], 0) == [:exactly(0), :at_least(1)]

test "passing the whole window is exact if no forgotten key is greater" {
  expect displacements([1, 8, 9, 1], 2).last() == :exactly(2)
}

test "a forgotten key that's greater makes a lower bound, even if the window is in order" {
  expect displacements([8, 9, 1, 2, 3], 2).last() == :at_least(1)
}

test "keys can be text" {
  var meter = KeyMeter<Text>.new()
  for name in ["fig", "pear", "plum"] { meter.add(name) }
  expect meter.add("lime") == :exactly(2)
}

fn count_of(number: Int, is_exact: Bool) -> Count {
  if is_exact { :exactly(number) } else { :at_least(number) }
}

fn compare_with_model(keys: [Int], window: Size) {
  truth = model.displacements(keys)
  var meter = KeyMeter<Int>.new(window), bounds = List<Int>(), beyond = 0
  for at, key in keys {
    if model.reaches_beyond(keys, at, window) {
      bound = keys[at - window..at].count(earlier => earlier > key) + 1
      expect meter.add(key) == :at_least(bound) and bound <= truth[at]
      bounds.push(bound)
      beyond += 1
    } else {
      expect meter.add(key) == :exactly(truth[at])
      bounds.push(truth[at])
    }
  }

  profile = meter.profile()
  expect profile.items == keys.size and profile.beyond_window == beyond
  expect profile.out_of_order == truth.count(displacement => displacement > 0)
  expect profile.greatest_displacement == count_of(bounds.max() else 0, beyond == 0)
  expect profile.inversions == count_of(bounds.sum(), beyond == 0)
}

test "displacements agree with the model" (stream: List<SmallKey>, window: SmallSize) {
  compare_with_model(stream.map(key => Int(key)), window)
}

test "they also agree when the window is long enough to need several chunks" {
  var rng = random.new(7)
  spread = each(50, 2500, 1_000_000)
  compare_with_model(List.filled_by(4000, at => at + rng.below(spread)), 2000)
}

test "a TimeMeter measures its keys as a KeyMeter does" (
  times: List<SmallKey>,
  window: SmallSize,
  examples: SmallSize,
  share: Share,
) {
  var time_meter = TimeMeter<Int>.new(window, examples)
  var key_meter = KeyMeter<Int>.new(window, examples)
  for time in times {
    time_meter.add(time)
    key_meter.add(time)
  }

  expect time_meter.profile() == key_meter.profile()
  expect time_meter.most_displaced() == key_meter.most_displaced()
  expect time_meter.suggest(share).capacity == key_meter.capacity_for(share)
}

test "text and floats are measured as Ints in the same order are" (
  keys: List<SmallKey>,
  window: SmallSize,
) {
  var ints = KeyMeter<Int>.new(window), texts = KeyMeter<Text>.new(window)
  var floats = KeyMeter<F64>.new(window)
  for key in keys {
    displacement = ints.add(key)
    expect texts.add("key {key + 4}") == displacement and floats.add(F64(key) / 3.0) == displacement
  }

  expect texts.profile() == ints.profile() and floats.profile() == ints.profile()
}

test "a float's two zeros are a tie" {
  var meter = KeyMeter<F64>.new(window: 1)
  for key in [-F64.infinity(), 0.0, -0.0, 0.0, F64.infinity()] { meter.add(key) }
  expect meter.profile().out_of_order == 0 and meter.profile().runs.ties == 2
}
