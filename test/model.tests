// Slow and obvious versions of what the package measures. They look at the whole stream, and call
// none of the package's code.

// With so few keys, generated streams are full of ties.
pub type SmallKey = Int where -4 <= it <= 4
pub type SmallSize = Int where 0 <= it <= 6
pub type Percent = Int where 0 <= it <= 100

// Cuts a stream wherever two neighbors aren't joined, and returns the lengths of the pieces.
pub fn run_lengths(keys: [Int], are_joined: fn(Int, Int) -> Bool) -> List<Int> {
  var lengths = List<Int>()
  for at, key in keys {
    if at > 0 and are_joined(keys[at - 1], key) {
      lengths[lengths.size - 1] += 1
    } else {
      lengths.push(1)
    }
  }

  lengths
}

pub fn displacements(keys: [Int]) -> List<Int> {
  List.filled_by(keys.size, at => keys[..at].count(earlier => earlier > keys[at]))
}

// Whether an item should have come before one that's more than `window` places back.
pub fn reaches_beyond(keys: [Int], at: Int, window: Int) -> Bool {
  keys[..max(at - window, 0)].any(earlier => earlier > keys[at])
}

// Plays a stream through a real buffer, which releases its smallest key whenever it's over its
// capacity. Returns how many items came out with no greater key before them.
pub fn caught_by_capacity(keys: [Int], capacity: Int) -> Int {
  var held = List<Int>(), released = List<Int>()
  for key in keys {
    held.push(key)
    held.sort()
    if held.size > capacity { released.push(held.remove(0)) }
  }

  displacements(released + held).count(displacement => displacement == 0)
}

pub fn is_enough(caught: Int, percent: Percent, total: Int) -> Bool {
  caught * 100 >= percent * total
}

pub fn latenesses(times: [Int]) -> List<u64> {
  List.filled_by(times.size, at => {
    var worst: i128 = 0
    for earlier in times[..at] { worst = max(worst, i128(earlier) - times[at]) }
    u64(worst)
  })
}

// Plays a stream through a real buffer, whose watermark trails the greatest timestamp by the delay.
// It drops an item that arrives behind the watermark, and releases those that the watermark has
// reached. Returns the items in the order that they came out.
pub fn released_with_delay(times: [Int], delay: u64) -> List<Int> {
  var held = List<Int>(), released = List<Int>(), watermark = i128.min_value()
  for time in times {
    if time < watermark { continue }
    watermark = max(watermark, i128(time) - delay)
    held.push(time)
    held.sort()
    while held.size > 0 and held[0] <= watermark { released.push(held.remove(0)) }
  }

  released + held
}

// Returns the positions of the highest scores above 0, highest first, and earliest first if equal.
pub fn worst_positions(scores: [u64], limit: Size) -> List<Int> {
  positions = List.filled_by(scores.size, at => at).filter(at => scores[at] > 0)
  copy positions.sorted_by(at => (-i128(scores[at]), at)).first_items(limit)
}

// A feed is a list of items, each with its source's name and its timestamp.
pub data Arrival { source: Text, time: Int }

// A source's name, items, lost, needed, alone and ahead of.
pub type Row = (Text, Int, Int, u64, u64, Int)

// In the order that they were first seen.
pub fn sources(feed: [Arrival]) -> List<Text> {
  var names = List<Text>()
  for item in feed { names.push_unique(item.source) }
  names
}

pub fn times_from(feed: [Arrival], name: Str) -> List<Int> {
  feed.filter(item => item.source == name).map(item => item.time)
}

fn worst_of(lates: [u64]) -> u64 { lates.max() else 0 }

fn catches(delay: u64, lates: [u64], percent: Percent) -> Bool {
  is_enough(lates.count(late => late <= delay), percent, lates.size)
}

// The smallest delay that will do is 0 or some item's lateness. It's rounded up to the step, and
// stops at the worst of those.
fn smallest_delay(lates: [u64], step: u64, will_do: fn(u64) -> Bool) -> u64 {
  exact = (lates + [0]).filter(will_do).min() else panic("the worst lateness catches every item")
  u64(min((i128(exact) + step - 1) / step * step, worst_of(lates)))
}

fn delay_for(lates: [u64], percent: Percent, step: u64) -> u64 {
  smallest_delay(lates, step, delay => catches(delay, lates, percent))
}

// How far each of a source's items trails the whole feed.
fn latenesses_from(feed: [Arrival], name: Str) -> List<u64> {
  lates = latenesses(feed.map(item => item.time))
  List.filled_by(feed.size, at => at).filter(at => feed[at].source == name).map(at => lates[at])
}

// The source of the item that this one trails, if it's late.
fn source_ahead_of(feed: [Arrival], at: Int) -> Text? {
  greatest = try feed[..at].map(item => item.time).max()
  if greatest <= feed[at].time { return none }
  (try feed.first_where(item => item.time == greatest)).source
}

fn ahead_of(feed: [Arrival], name: Str) -> Int {
  List
    .filled_by(feed.size, at => at)
    .count(at => feed[at].source != name and source_ahead_of(feed, at) == name)
}

pub fn rows(feed: [Arrival], percent: Percent, step: u64) -> List<Row> {
  all = latenesses(feed.map(item => item.time))
  names = sources(feed)
  unsorted: List<Row> = names.map(name => {
    lates = latenesses_from(feed, name)
    lost = lates.count(late => late > delay_for(all, percent, step))
    needed = smallest_delay(all, step, delay => catches(delay, lates, percent))
    alone = delay_for(latenesses(times_from(feed, name)), percent, step)
    (name, lates.size, lost, needed, alone, ahead_of(feed, name))
  })

  unsorted.sorted_by(row => (-row.2, -i128(row.3), names.find(row.0) else panic("it's a source")))
}

// These two return the delay, and how many of all the items it catches.
pub fn fair(feed: [Arrival], percent: Percent, step: u64) -> (u64, Int) {
  all = latenesses(feed.map(item => item.time))
  by_source = sources(feed).map(name => latenesses_from(feed, name))
  found = smallest_delay(all, step, delay => by_source.all(lates => catches(delay, lates, percent)))
  (found, all.count(late => late <= found))
}

pub fn split(feed: [Arrival], percent: Percent, step: u64) -> (u64, Int) {
  own = sources(feed).flat_map(name => latenesses(times_from(feed, name)))
  found = delay_for(own, percent, step)
  (found, own.count(late => late <= found))
}

// Plays a feed through one real watermark, and returns the items that it lets in.
pub fn admitted_with_delay(feed: [Arrival], delay: u64) -> List<Arrival> {
  var admitted = List<Arrival>(), watermark = i128.min_value()
  for item in feed {
    if item.time < watermark { continue }
    watermark = max(watermark, i128(item.time) - delay)
    admitted.push(item)
  }

  admitted
}

// Plays each source through a real buffer of its own, and returns how many items came out.
pub fn caught_when_split(feed: [Arrival], delay: u64) -> Int {
  sources(feed).sum(name => released_with_delay(times_from(feed, name), delay).size)
}

// These four say whether real buffers with this delay catch the share.
pub fn one_buffer_catches(feed: [Arrival], delay: u64, percent: Percent) -> Bool {
  is_enough(admitted_with_delay(feed, delay).size, percent, feed.size)
}

pub fn catches_source(feed: [Arrival], name: Str, delay: u64, percent: Percent) -> Bool {
  caught = times_from(admitted_with_delay(feed, delay), name).size
  is_enough(caught, percent, times_from(feed, name).size)
}

pub fn catches_every_source(feed: [Arrival], delay: u64, percent: Percent) -> Bool {
  sources(feed).all(name => catches_source(feed, name, delay, percent))
}

pub fn split_buffers_catch(feed: [Arrival], delay: u64, percent: Percent) -> Bool {
  is_enough(caught_when_split(feed, delay), percent, feed.size)
}

pub fn most_ahead(feed: [Arrival]) -> (Text, Int)? {
  var most: (Text, Int)? = none
  for name in sources(feed) {
    if ahead_of(feed, name) > (most?.1 else 0) { most = (name, ahead_of(feed, name)) }
  }

  most
}

// The nearest whole number of units. A half goes up.
pub fn nearest_units(span: u64, unit: u64) -> i128 { (2 * i128(span) + unit) / (2 * i128(unit)) }

// The fewest whole units that are at least as long as the span.
pub fn enough_units(span: u64, unit: u64) -> i128 { (i128(span) + unit - 1) / unit }
