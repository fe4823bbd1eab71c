import ./count { Count }
import ./runs { Runs }

// What a stream has looked like so far. An item's displacement is the number of earlier items that
// have a greater key.
pub data Profile {
  items: Int = 0,
  runs: Runs = Runs {},

  // The items whose displacement isn't 0. This is exact, whatever the window.
  out_of_order: Int = 0,

  // The items whose displacement is only known as a lower bound.
  beyond_window: Int = 0,
  greatest_displacement: Count = :exactly(0),

  // The pairs of items that are in the wrong order, which is the sum of the displacements.
  inversions: Count = :exactly(0),
}

pub fn record(edit totals: Profile, step: runs.Step, displacement: Count) {
  totals.items += 1
  runs.record(edit totals.runs, step)
  if displacement.lower_bound() > 0 { totals.out_of_order += 1 }
  if displacement is :at_least(_) { totals.beyond_window += 1 }
  totals.inversions = totals.inversions.plus(displacement)

  // Even a small lower bound may stand for the greatest displacement of all.
  greatest = max(totals.greatest_displacement.lower_bound(), displacement.lower_bound())
  totals.greatest_displacement = if totals.beyond_window == 0 {
    :exactly(greatest)
  } else {
    :at_least(greatest)
  }
}
