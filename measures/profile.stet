import ./count { Count }
import ./runs { Runs, are_runs }
import ./window { Window, greater_keys, is_displacement, known_displacement, reaches_beyond }

// What a stream has looked like so far. An item's displacement is the number of earlier items that
// have a greater key.
pub data Profile {
  items: Int = 0,
  runs: Runs = Runs {},

  // The items whose displacement isn't 0. This is exact, whatever the window.
  out_of_order: Int = 0,

  // The items whose displacement is only known as a lower bound.
  beyond_window: Int = 0,
  greatest_displacement: Count = :exactly(0),

  // The pairs of items that are in the wrong order, which is the sum of the displacements.
  inversions: Count = :exactly(0),
}

// Adds the item that comes after those that the window has seen.
pub fn record<K: Ordered + Copy + Owned>(
  edit totals: Profile,
  key: K,
  previous: K?,
  displacement: Count,
  window: ProofOnly<Window<K>>,
) {
  spec earlier = window.seen
  spec capacity = window.capacity

  claim if is_profile(old totals, earlier, capacity)
      and is_displacement(displacement, earlier, key, capacity) {
    is_profile(totals, earlier + [key], capacity)
  }

  claim if are_runs(old totals.runs, earlier) and previous == earlier.last() {
    are_runs(totals.runs, earlier + [key])
  }

  totals.items += 1
  runs.record(edit totals.runs, runs.change_to(key, previous))
  if displacement.lower_bound() > 0 { totals.out_of_order += 1 }
  if displacement is :at_least(_) { totals.beyond_window += 1 }
  totals.inversions = totals.inversions.plus(displacement)

  // Even a small lower bound may stand for the greatest displacement of all.
  greatest = max(totals.greatest_displacement.lower_bound(), displacement.lower_bound())
  totals.greatest_displacement = if totals.beyond_window == 0 {
    :exactly(greatest)
  } else {
    :at_least(greatest)
  }
}

// The profile is the one for these keys, as seen through a window of this capacity. Each of its
// Counts is truthful, is exact unless an item reached beyond the window, and uses all that's known.
pub spec fn is_profile<K: Ordered>(totals: Profile, keys: [K], capacity: Size) -> Bool {
  opaque

  actual = displacements(keys, capacity)
  is_exact = actual.beyond_window == 0

  totals.items == keys.size
    and totals.out_of_order == keys.size - displaced_up_to(keys, 0)
    and totals.beyond_window == actual.beyond_window
    and totals.inversions.describes(actual.sum)
    and totals.inversions.lower_bound() == actual.known_sum
    and (totals.inversions is :exactly(_)) == is_exact
    and totals.greatest_displacement.describes(actual.greatest)
    and totals.greatest_displacement.lower_bound() == actual.greatest_known
    and (totals.greatest_displacement is :exactly(_)) == is_exact
}

// A summary of a stream's true displacements, and of what a window can tell of them.
pub spec data Displacements {
  sum: Int = 0,
  greatest: Int = 0,
  known_sum: Int = 0,
  greatest_known: Int = 0,
  beyond_window: Int = 0,
}

pub spec fn displacements<K: Ordered>(keys: [K], capacity: Size) -> Displacements {
  claim result.beyond_window >= 0 and result.known_sum >= 0 and result.greatest_known >= 0

  key = keys.last() else return Displacements {}
  earlier = keys[..keys.size - 1]
  before = displacements(earlier, capacity)
  truth = greater_keys(earlier, key)
  known = known_displacement(earlier, key, capacity)
  Displacements {
    sum: before.sum + truth,
    greatest: max(before.greatest, truth),
    known_sum: before.known_sum + known,
    greatest_known: max(before.greatest_known, known),
    beyond_window: before.beyond_window + Int(reaches_beyond(earlier, key, capacity)),
  }
}

// The number of items whose true displacement is no more than the limit.
pub spec fn displaced_up_to<K: Ordered>(keys: [K], limit: Int) -> Int {
  claim 0 <= result <= keys.size

  key = keys.last() else return 0
  before = keys[..keys.size - 1]
  displaced_up_to(before, limit) + Int(greater_keys(before, key) <= limit)
}
