// Remembers a stream's latest keys, to find each new item's displacement: the number of earlier
// items that it should have come before.
import ./count { Count }
import ./sorted_bag { SortedBag }

pub type Window<K: Ordered + Copy + Owned> {
  pub readonly capacity: Size,

  // These two hold the same keys.
  by_arrival: Deque<K>,
  by_key: SortedBag<K>,

  // This tells whether a displacement reaches beyond the window.
  greatest_forgotten: K?,
  pub readonly seen: ProofOnly<List<K>> = proof_only([]),
}

pub fn Window.new(capacity: Size) -> Window<K> {
  claim result.is_valid() and result.seen.size == 0 and result.capacity == capacity

  Window { capacity, by_arrival: Deque(), by_key: SortedBag.new(), greatest_forgotten: none }
}

// Returns the displacement that an item would have if it came next.
pub fn Window.displacement(self, key: K) -> Count {
  claim if @is_valid() { is_displacement(result, @seen, key, @capacity) }

  remembered = @by_key.count_above(key)
  if @greatest_forgotten is some(forgotten) and forgotten > key {
    // That one is known to be greater, and any number of the other forgotten keys may be.
    :at_least(remembered + 1)
  } else {
    :exactly(remembered)
  }
}

pub fn Window.add(edit self, key: K) {
  claim if (old self).is_valid() { @is_valid() }
  claim @seen == old @seen + [key] and @capacity == old @capacity

  @seen = proof_only(@seen + [key])
  @by_arrival.push_back(key)
  @by_key.add(key)
  if @by_arrival.size > @capacity and @by_arrival.pop_front() is some(oldest) {
    @by_key.remove(oldest)
    if @greatest_forgotten is some(forgotten) and forgotten >= oldest { return }
    @greatest_forgotten = oldest
  }
}

// What the window holds agrees with all that it has seen.
pub spec fn Window.is_valid(self) -> Bool {
  forgotten = forgotten_keys(@seen, @capacity)
  @by_key.is_valid()
    and @by_arrival.size == @seen.size - forgotten.size
    and (every at in 0..@by_arrival.size { @by_arrival[at] == @seen[forgotten.size + at] })
    and (every probe: K {
      @by_key.above(probe) == greater_keys(@seen[forgotten.size..], probe)
    })
    and every probe: K {
      (@greatest_forgotten is some(key) and key > probe) == (greater_keys(forgotten, probe) > 0)
    }
}

// A displacement is truthful, is 0 only for a key that's in order, and is a lower bound just when a
// greater key has left the window. It says all that the window can tell.
pub spec fn is_displacement<K: Ordered>(
  count: Count,
  earlier: [K],
  key: K,
  capacity: Size,
) -> Bool {
  count.describes(greater_keys(earlier, key))
    and (count.lower_bound() == 0) == (greater_keys(earlier, key) == 0)
    and (count is :at_least(_)) == reaches_beyond(earlier, key, capacity)
    and count.lower_bound() == known_displacement(earlier, key, capacity)
}

// The greater keys in the window, plus one for those that have left it.
pub spec fn known_displacement<K: Ordered>(earlier: [K], key: K, capacity: Size) -> Int {
  remembered = earlier[forgotten_keys(earlier, capacity).size..]
  greater_keys(remembered, key) + Int(reaches_beyond(earlier, key, capacity))
}

pub spec fn reaches_beyond<K: Ordered>(earlier: [K], key: K, capacity: Size) -> Bool {
  greater_keys(forgotten_keys(earlier, capacity), key) > 0
}

// The true displacement of a key that comes after these.
pub spec fn greater_keys<K: Ordered>(keys: [K], key: K) -> Int {
  keys.count(earlier => earlier > key)
}

spec fn forgotten_keys<K: Ordered>(keys: [K], capacity: Size) -> [K] {
  keys[..max(keys.size - capacity, 0)]
}
