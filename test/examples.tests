import disorder { Displaced, Item, KeyMeter, Late, TimeMeter }
import ./model { SmallKey, SmallSize }

test "a late example names the first item with the timestamp that it trails" {
  var meter = TimeMeter<Int>.new()
  for (time, label) in [(10, "a"), (50, "b"), (50, "c"), (20, "d")] { meter.add(time, label) }

  item = Item { position: 3, key: 20, label: "d" }
  behind = Item { position: 1, key: 50, label: "b" }
  expect meter.most_late() == [Late<Int> { item, lateness: 30, behind }]
  expect meter.most_displaced() == [Displaced { item, displacement: :exactly(2) }]
}

test "a sorted stream has no examples" (times: List<SmallKey>) {
  var meter = TimeMeter<Int>.new(window: 2)
  for time in times.sorted() { meter.add(time) }
  expect meter.most_late().is_empty() and meter.most_displaced().is_empty()
}

test "the most late are the model's" (stream: List<SmallKey>, examples: SmallSize) {
  times = stream.map(time => Int(time))
  var meter = TimeMeter<Int>.new(window: 2, examples: examples)
  for at, time in times { meter.add(time, "#{at}") }

  latenesses = model.latenesses(times)
  expect meter.most_late().map(late => late.item.position)
    == model.worst_positions(latenesses, examples)
  for late in meter.most_late() {
    at = late.item.position
    expect (late.item.key, late.lateness) == (times[at], latenesses[at])
      and late.item.label == "#{at}"
    expect times[..at].max() == late.behind.key
      and times.find(late.behind.key) == late.behind.position
  }
}

test "the most displaced have the greatest known displacements" (
  keys: List<SmallKey>,
  window: SmallSize,
  examples: SmallSize,
) {
  var meter = KeyMeter<Int>.new(window, examples)
  known = List.filled_by(keys.size, at => meter.add(keys[at], "#{at}"))

  worst = model.worst_positions(known.map(count => u64(count.lower_bound())), examples)
  expect meter.most_displaced() == worst.map(position => Displaced {
    item: Item { position, key: Int(keys[position]), label: "#{position}" },
    displacement: known[position],
  })
}
