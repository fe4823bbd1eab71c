import disorder { Count, KeyMeter, Share }
import ./feeds { share_of }
import ./model { Percent, SmallKey, SmallSize }

fn capacity_for(keys: [Int], share: Share, window: Size = 100) -> Count {
  var meter = KeyMeter<Int>.new(window)
  for key in keys { meter.add(key) }
  meter.capacity_for(share)
}

expect capacity_for([], 1) == :exactly(0)
expect capacity_for([1, 1, 2, 2], 1, window: 0) == :exactly(0)
expect capacity_for([2, 3, 4, 1], 1) == :exactly(3)
expect capacity_for([2, 3, 4, 1], 0.75) == :exactly(0)

// One early item takes one place in the buffer, however long it stays there.
expect capacity_for([9, 1, 2, 3, 4], 1) == :exactly(1)

test "a capacity is a lower bound only if the share depends on items beyond the window" {
  expect capacity_for([3, 2, 4, 5, 1], 0.8, window: 2) == :exactly(1)
  expect capacity_for([3, 2, 4, 5, 1], 1, window: 2) == :at_least(3)
}

fn would_do(keys: [Int], capacity: Int, percent: Percent) -> Bool {
  model.is_enough(model.caught_by_capacity(keys, capacity), percent, keys.size)
}

test "a real buffer needs that capacity" (
  stream: List<SmallKey>,
  percent: Percent,
  window: SmallSize,
) {
  keys = stream.map(key => Int(key))
  capacity = capacity_for(keys, share_of(percent), window)

  for smaller in 0..capacity.lower_bound() { expect not would_do(keys, smaller, percent) }
  match capacity {
    :exactly(items) => expect would_do(keys, items, percent)
    :at_least(_) => expect keys.size > window + 1
  }
}

test "a capacity is exact just when the items that are known to fit make up the share" {
  keys = List.filled_by(5, _ => each(0..4))
  window = each(1..=3)
  truth = model.displacements(keys)
  for percent in [40, 60, 80, 100] {
    capacity = capacity_for(keys, share_of(percent), window)
    known_to_fit = List.filled_by(keys.size, at => at).count(at => {
      truth[at] <= capacity.lower_bound() and not model.reaches_beyond(keys, at, window)
    })

    expect (capacity is :exactly(_)) == model.is_enough(known_to_fit, percent, keys.size)
  }
}
