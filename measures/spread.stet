// Counts latenesses, in ticks, and finds the delay that would have caught a share of them. A
// lateness is a u64, which holds the distance between any two Ints.
import ./counts { up_to }
import ./share { Share, items_in, makes_up }
import ./tally { Tally }

// A meter's resolution, in ticks. A step of 1 keeps delays exact.
pub type Step = u64 where it >= 1

pub type Spread {
  pub readonly step: Step,
  pub readonly items: Int = 0,
  pub readonly worst: u64 = 0,

  // Each lateness in steps. It's rounded up, so that a delay errs on the side of catching the item.
  in_steps: Tally = Tally.new(),
  pub readonly latenesses: ProofOnly<List<u64>> = proof_only([]),
}
  claim @items == @latenesses.size and @in_steps.values.size == @items
  claim @worst == worst_of(@latenesses)
  claim every limit: u64 {
    up_to(@in_steps.values, limit) == within(@latenesses, limit * @step)
  }

pub data Delay { ticks: u64, caught: Int }

pub fn Spread.new(step: Step) -> Spread { Spread { step } }

pub fn Spread.add(edit self, lateness: u64) {
  claim @latenesses == old @latenesses + [lateness] and @step == old @step
  claim @worst == max(old @worst, lateness)

  @items += 1
  @worst = max(@worst, lateness)
  @in_steps.add(lateness.ceil_div(@step))
  @latenesses = proof_only(@latenesses + [lateness])
}

// Returns the smallest delay, in whole steps, that would have caught this share of the items.
// Rounding up stops at the ceiling, since waiting longer than that catches nothing more.
pub fn Spread.delay_for(self, share: Share, ceiling: u64) -> Delay {
  require ceiling >= @worst
  claim is_delay_for(result.ticks, @latenesses, share, @step, ceiling)
  claim result.caught == within(@latenesses, result.ticks)

  steps = @in_steps.smallest_limit(items_in(share, @items))
  ticks = if steps <= ceiling / @step { steps * @step } else { ceiling }
  Delay { ticks, caught: @in_steps.count_up_to(steps) }
}

// Counts the items that a delay catches. The steps can't tell that for every delay, but they can
// for those that `delay_for` gives.
pub fn Spread.count_within(self, delay: u64) -> Int {
  require delay % @step == 0 or delay >= @worst
  claim result == within(@latenesses, delay)

  @in_steps.count_up_to(delay.ceil_div(@step))
}

// The number of latenesses that a delay catches.
pub spec fn within(latenesses: [Int], delay: Int) -> Int {
  latenesses.count(lateness => lateness <= delay)
}

pub spec fn worst_of(latenesses: [Int]) -> Int {
  claim result >= 0 and every lateness in latenesses { lateness <= result }
  claim result == 0 or latenesses.has(result)

  last = latenesses.last() else return 0
  max(worst_of(latenesses[..latenesses.size - 1]), last)
}

// The delay catches the share, and no smaller multiple of the step does. It's a multiple too,
// unless it stopped at the ceiling.
pub spec fn is_delay_for(
  delay: Int,
  latenesses: [Int],
  share: Share,
  step: Step,
  ceiling: Int,
) -> Bool {
  makes_up(within(latenesses, delay), share, latenesses.size)
    and (every fewer: u64 {
      if fewer * step < delay {
        not makes_up(within(latenesses, fewer * step), share, latenesses.size)
      }
    })
    and 0 <= delay <= ceiling
    and (delay % step == 0 or delay == ceiling)
}

pub proof fn only_one_delay(delay: u64, latenesses: [Int], share: Share, step: Step, ceiling: Int) {
  require is_delay_for(delay, latenesses, share, step, ceiling)
  claim every other: u64 {
    if is_delay_for(other, latenesses, share, step, ceiling) { other == delay }
  }

  prove every other: u64 {
    if is_delay_for(other, latenesses, share, step, ceiling) { other == delay }
  } by {
    lesser_falls_short(other, delay, latenesses, share, step, ceiling)
    lesser_falls_short(delay, other, latenesses, share, step, ceiling)
  }
}

proof fn lesser_falls_short(
  lesser: u64,
  delay: u64,
  latenesses: [Int],
  share: Share,
  step: Step,
  ceiling: Int,
) {
  claim if lesser < delay
      and lesser % step == 0
      and is_delay_for(delay, latenesses, share, step, ceiling) {
    not makes_up(within(latenesses, lesser), share, latenesses.size)
  }

  fewer: u64 = lesser / step
  prove if lesser % step == 0 {
    within(latenesses, fewer * step) == within(latenesses, lesser)
  }
}
