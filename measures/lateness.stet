// Follows how far each timestamp trails the greatest one before it, in plain ticks. A lateness is a
// u64, which holds the distance between any two Ints.
import ./share { Share, items_in }
import ./tally { Tally }

pub type Resolution = u64 where it >= 1

pub type Lateness {
  resolution: Resolution,
  items: Int = 0,
  greatest_time: Int = Int.min_value(),
  worst: u64 = 0,

  // Each item's lateness in steps of the resolution. It's rounded up, so that a delay errs on the
  // side of catching the item.
  steps: Tally = Tally.new(),
}

pub data Delay { ticks: u64, caught: Int }

pub fn Lateness.new(resolution: Resolution) -> Lateness { Lateness { resolution } }

// Records the next timestamp, and returns its lateness.
pub fn Lateness.add(edit self, time: Int) -> u64 {
  @greatest_time = max(@greatest_time, time)
  lateness = u64(i128(@greatest_time) - time)
  @items += 1
  @worst = max(@worst, lateness)
  @steps.add(lateness.ceil_div(@resolution))
  lateness
}

// Returns the smallest delay, to the resolution, that would have caught this share of the items.
pub fn Lateness.delay_for(self, share: Share) -> Delay {
  steps = @steps.smallest_limit(items_in(share, @items))

  // Rounding up may go past the worst lateness, and waiting longer than that catches nothing more.
  ticks = if steps <= @worst / @resolution { steps * @resolution } else { @worst }
  Delay { ticks, caught: @steps.count_up_to(steps) }
}
