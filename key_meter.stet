// Measures the disorder of a stream whose keys can only be compared.
import ./measures/count { Count }
import ./measures/counts { up_to }
import ./measures/profile { Profile, displaced_up_to, displacements, is_profile }
import ./measures/runs { are_runs }
import ./measures/share { Share, items_in, makes_up }
import ./measures/tally { Tally }
import ./measures/window { Window, is_displacement, known_displacement }
import ./measures/worst { Worst, are_worst }
import ./report

pub const default_window = 10_000
pub const default_examples = 5

// The stream's first item has position 0. The label is the one that the item was added with.
pub data Item<K> { position: Int, key: K, label: Text = "" }

pub data Displaced<K> { item: Item<K>, displacement: Count }

// A key that isn't equal to itself, such as a NaN, has no place in any order.
pub data UnorderedKey {}

UnorderedKey is Shown {
  fn text(self) -> LogLine { "a key that is or holds a NaN can't be put in order" }
}

pub type KeyMeter<K: Ordered + Copy + Owned> {
  totals: Profile = Profile {},
  previous: K? = none,
  window: Window<K>,
  worst: Worst<Displaced<K>>,

  // The first has every item's displacement or its lower bound, and the second just the exact ones.
  lower_bounds: Tally = Tally.new(),
  exact_displacements: Tally = Tally.new(),
}
  claim every pub method {
    if (old self).is_valid() { @is_valid() }
  }

// The meter remembers the last `window` keys, and up to `examples` of the worst items.
pub fn KeyMeter.new(
  window: Size = default_window,
  examples: Size = default_examples,
) -> KeyMeter<K> {
  claim result.is_valid() and result.seen().size == 0 and result.window_size() == window
  claim result.example_limit() == examples

  KeyMeter { window: Window.new(window), worst: Worst.new(examples) }
}

// Records the stream's next item, and returns its displacement. A key that's refused changes
// nothing. The label, such as an id, lets you find the item again if it's among the worst.
pub fn KeyMeter.add(edit self, key: K, label: Str = "") -> ignorable Count fails UnorderedKey {
  spec earlier = (old self).seen()

  claim fails == (key != key)
  claim if fails { identical(self, old self) }
  claim if succeeds { @seen() == earlier + [key] }
  claim if succeeds and (old self).is_valid() {
    @is_valid() and is_displacement(result, earlier, key, @window_size())
  }

  claim @window_size() == (old self).window_size()
    and @example_limit() == (old self).example_limit()

  if key != key { fail UnorderedKey {} }
  @add_ordered(key, label)
}

// This is `add`, for a key that can't be a NaN.
internal fn KeyMeter.add_ordered(edit self, key: K, label: Str) -> Count {
  spec earlier = (old self).seen()

  claim @seen() == earlier + [key]
  claim @window_size() == (old self).window_size()
    and @example_limit() == (old self).example_limit()
  claim if (old self).is_valid() {
    @is_valid() and is_displacement(result, earlier, key, @window_size())
  }

  displacement = @window.displacement(key)
  score = u64(displacement.lower_bound())
  position = @totals.items
  @worst.offer(position, score, () => Displaced {
    item: Item { position, key, label },
    displacement,
  })

  profile.record(edit @totals, key, @previous, displacement, proof_only(@window))
  @lower_bounds.add(score)
  if displacement is :exactly(number) { @exact_displacements.add(u64(number)) }

  @window.add(key)
  @previous = key
  displacement
}

pub fn KeyMeter.profile(self) -> Profile {
  claim if @is_valid() { is_profile(result, @seen(), @window_size()) }
  claim if @is_valid() { are_runs(result.runs, @seen()) }

  @totals
}

// Returns the most displaced items, worst first. One that reached beyond the window is ranked by
// its lower bound.
pub fn KeyMeter.most_displaced(self) -> List<Displaced<K>> {
  claim if @is_valid() {
    are_most_displaced(result, @seen(), @window_size(), @example_limit())
  }

  @worst.examples()
}

// Returns the smallest capacity with which a buffer would have put this share of the items in
// order. Such a buffer releases its smallest key whenever it holds more items than its capacity, so
// it catches an item just when the item's displacement is no more than that.
pub fn KeyMeter.capacity_for(self, share: Share) -> Count {
  claim if @is_valid() { is_capacity(result, @seen(), @window_size(), share) }

  needed = items_in(share, @totals.items)
  capacity = @lower_bounds.smallest_limit(needed)

  // A smaller capacity falls short even if no item is more displaced than its lower bound says.
  prove every smaller: u64 {
    if smaller < capacity { up_to(@lower_bounds.values, smaller) < needed }
  }

  // An item that reached beyond the window may have needed any capacity, so it can't be counted on.
  is_enough = @exact_displacements.count_up_to(capacity) >= needed
  if is_enough { :exactly(Int(capacity)) } else { :at_least(Int(capacity)) }
}

// Returns the profile, the worst items and the capacity for this share, as lines of text.
pub fn KeyMeter.report<K: Ordered + Copy + Owned + Shown>(self, share: Share) -> Text {
  report.of_keys(self, share)
}

// Every key so far, and the meter's settings, for the claims to speak of.
pub spec fn KeyMeter.seen(self) -> [K] { @window.seen }
pub spec fn KeyMeter.window_size(self) -> Size { @window.capacity }
pub spec fn KeyMeter.example_limit(self) -> Size { @worst.limit }

// The meter's counts agree with the keys that it has seen. `new` makes this true, and every method
// keeps it so.
//
// Don't claim it of every value of the type, here or in Window, SortedBag or Worst. A user's
// program would then have to prove it again for its own keys, which fails for text and floats.
pub spec fn KeyMeter.is_valid(self) -> Bool {
  @window.is_valid()
    and @previous == @seen().last()
    and is_profile(@totals, @seen(), @window_size())
    and are_runs(@totals.runs, @seen())
    and @has_true_tallies()
    and @has_true_examples()
}

spec fn KeyMeter.has_true_examples(self) -> Bool {
  opaque

  @worst.is_valid()
    and @worst.scores() == known_displacements(@seen(), @window_size())
    and every entry in @worst.entries {
      entry.position == entry.example.item.position
        and is_in_stream(entry.example, @seen(), @window_size())
    }
}

spec fn KeyMeter.has_true_tallies(self) -> Bool {
  exact = @exact_displacements.values
  bounds = @lower_bounds.values

  bounds == known_displacements(@seen(), @window_size())
    and up_to(exact, 0) == displaced_up_to(@seen(), 0)
    and (displacements(@seen(), @window_size()).beyond_window > 0 or exact == bounds)
    and every limit: u64 {
      up_to(exact, limit) <= displaced_up_to(@seen(), limit) <= up_to(bounds, limit)
    }
}

// No smaller capacity would do, and an exact one would. It's exact at least when no item reached
// beyond the window, and when no buffer is needed. A lower bound covers all that the window can
// tell.
pub spec fn is_capacity<K: Ordered>(
  capacity: Count,
  keys: [K],
  window: Size,
  share: Share,
) -> Bool {
  may_fit = known_displacements(keys, window).count(known => known <= capacity.lower_bound())

  (every smaller in 0..capacity.lower_bound() { not would_do(keys, smaller, share) })
    and (if capacity is :exactly(enough) { would_do(keys, enough, share) })
    and (if displacements(keys, window).beyond_window == 0 { capacity is :exactly(_) })
    and (if would_do(keys, 0, share) { capacity == :exactly(0) })
    and makes_up(may_fit, share, keys.size)
}

spec fn would_do<K: Ordered>(keys: [K], capacity: Int, share: Share) -> Bool {
  makes_up(displaced_up_to(keys, capacity), share, keys.size)
}

pub spec fn are_most_displaced<K: Ordered>(
  examples: [Displaced<K>],
  keys: [K],
  window: Size,
  limit: Size,
) -> Bool {
  are_worst(
    examples.map(example => example.item.position),
    known_displacements(keys, window),
    limit,
  ) and every example in examples { is_in_stream(example, keys, window) }
}

// The example has the key and the displacement of the item at its position.
spec fn is_in_stream<K: Ordered>(example: Displaced<K>, keys: [K], window: Size) -> Bool {
  at = example.item.position
  0 <= at < keys.size
    and example.item.key == keys[at]
    and is_displacement(example.displacement, keys[..at], keys[at], window)
}

pub spec fn known_displacements<K: Ordered>(keys: [K], window: Size) -> [Int] {
  claim result.size == keys.size

  key = keys.last() else return []
  earlier = keys[..keys.size - 1]
  known_displacements(earlier, window) + [known_displacement(earlier, key, window)]
}
