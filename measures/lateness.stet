// Follows how far each timestamp trails the greatest one before it, in plain ticks. A lateness is a
// u64, which holds the distance between any two Ints.
import ./share { Share, items_in, makes_up }
import ./tally { Tally, up_to }

pub type Resolution = u64 where it >= 1

pub type Lateness {
  pub readonly resolution: Resolution,
  items: Int = 0,
  greatest_time: Int = Int.min_value(),
  worst: u64 = 0,

  // Each item's lateness in steps of the resolution. It's rounded up, so that a delay errs on the
  // side of catching the item.
  steps: Tally = Tally.new(),
  pub readonly times: ProofOnly<List<Int>> = proof_only([]),
}
  claim @items == @times.size and @steps.values.size == @items
  claim every time in @times { time <= @greatest_time }
  claim @greatest_time == Int.min_value() or @times.has(@greatest_time)
  claim caught_by(@times, @worst) == @items
  claim @worst == 0 or caught_by(@times, @worst - 1) < @items
  claim @worst == 0 or any time in @times { @worst <= @greatest_time - time }
  claim every limit: u64 {
    up_to(@steps.values, limit) == caught_by(@times, limit * @resolution)
  }

// This is the furthest that the time trails any of the earlier ones, or 0 if it trails none.
pub spec fn lateness_of(earlier: [Int], time: Int) -> Int {
  claim result >= 0 and every ahead in earlier { ahead - time <= result }
  claim result == 0 or any ahead in earlier { ahead - time == result }

  last = earlier.last() else return 0
  max(lateness_of(earlier[..earlier.size - 1], time), last - time)
}

pub spec fn latenesses(times: [Int]) -> [Int] {
  claim result.size == times.size

  time = times.last() else return []
  earlier = times[..times.size - 1]
  latenesses(earlier) + [lateness_of(earlier, time)]
}

// The number of items that trail no earlier item by more than the delay.
pub spec fn caught_by(times: [Int], delay: Int) -> Int {
  claim 0 <= result <= times.size

  time = times.last() else return 0
  before = times[..times.size - 1]
  caught_by(before, delay) + Int(every earlier in before { earlier - time <= delay })
}

proof fn waiting_longer_loses_nothing(times: [Int], shorter: Int, longer: Int) {
  about caught_by(times, shorter), caught_by(times, longer)
  claim if shorter <= longer { caught_by(times, shorter) <= caught_by(times, longer) }
}

pub data Delay { ticks: u64, caught: Int }

pub fn Lateness.new(resolution: Resolution) -> Lateness { Lateness { resolution } }

// Records the next timestamp, and returns its lateness.
pub fn Lateness.add(edit self, time: Int) -> u64 {
  claim @times == old @times + [time] and @resolution == old @resolution
  claim result == lateness_of(old @times, time)

  @greatest_time = max(@greatest_time, time)
  lateness = u64(i128(@greatest_time) - time)
  @items += 1
  @worst = max(@worst, lateness)
  @steps.add(lateness.ceil_div(@resolution))
  @times = proof_only(@times + [time])
  lateness
}

// Returns the smallest delay, to the resolution, that would have caught this share of the items.
pub fn Lateness.delay_for(self, share: Share) -> Delay {
  claim result.caught == caught_by(@times, result.ticks)
  claim makes_up(result.caught, share, @times.size)
  claim every fewer: u64 {
    if fewer * @resolution < result.ticks {
      not makes_up(caught_by(@times, fewer * @resolution), share, @times.size)
    }
  }

  claim result.ticks == 0 or caught_by(@times, result.ticks - 1) < @times.size
  claim result.ticks % @resolution == 0 or result.caught == @times.size
  claim result.ticks == 0
    or any later in @times, earlier in @times { result.ticks <= later - earlier }

  steps = @steps.smallest_limit(items_in(share, @items))

  // Rounding up may go past the worst lateness, and waiting longer than that catches nothing more.
  ticks = if steps <= @worst / @resolution { steps * @resolution } else { @worst }
  Delay { ticks, caught: @steps.count_up_to(steps) }
}
