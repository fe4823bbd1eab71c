// Follows how far each timestamp trails the greatest one before it, in plain ticks.
import ./share { Share }
import ./spread { Delay, Step, Spread, within }

pub type Lateness {
  pub readonly greatest_time: Int = Int.min_value(),
  pub readonly spread: Spread,
  pub readonly times: ProofOnly<List<Int>> = proof_only([]),
}
  claim @spread.latenesses == latenesses(@times)
  claim every time in @times { time <= @greatest_time }
  claim @greatest_time == Int.min_value() or @times.has(@greatest_time)
  claim @spread.worst == 0 or any time in @times { @spread.worst <= @greatest_time - time }

// This is the furthest that the time trails any of the earlier ones, or 0 if it trails none.
pub spec fn lateness_of(earlier: [Int], time: Int) -> Int {
  claim result >= 0 and every ahead in earlier { ahead - time <= result }
  claim result == 0 or any ahead in earlier { ahead - time == result }

  last = earlier.last() else return 0
  max(lateness_of(earlier[..earlier.size - 1], time), last - time)
}

pub spec fn latenesses(times: [Int]) -> [Int] {
  claim result.size == times.size

  time = times.last() else return []
  earlier = times[..times.size - 1]
  latenesses(earlier) + [lateness_of(earlier, time)]
}

// The number of items that trail no earlier item by more than the delay.
pub spec fn caught_by(times: [Int], delay: Int) -> Int {
  claim 0 <= result <= times.size

  time = times.last() else return 0
  before = times[..times.size - 1]
  caught_by(before, delay) + Int(every earlier in before { earlier - time <= delay })
}

proof fn waiting_longer_loses_nothing(times: [Int], shorter: Int, longer: Int) {
  about caught_by(times, shorter), caught_by(times, longer)
  claim if shorter <= longer { caught_by(times, shorter) <= caught_by(times, longer) }
}

pub proof fn lateness_decides(times: [Int], delay: Int) {
  about caught_by(times, delay)
  claim if delay >= 0 { caught_by(times, delay) == within(latenesses(times), delay) }

  if times.size > 0 { lateness_decides(times[..times.size - 1], delay) }
}

pub fn Lateness.new(step: Step) -> Lateness { Lateness { spread: Spread.new(step) } }

// Returns the lateness that this timestamp would have if it came next.
pub fn Lateness.of_next(self, time: Int) -> u64 {
  claim result == lateness_of(@times, time)

  u64(i128(max(@greatest_time, time)) - time)
}

// Records the next timestamp, and returns its lateness.
pub fn Lateness.add(edit self, time: Int) -> u64 {
  claim @times == old @times + [time] and @spread.step == old @spread.step
  claim result == lateness_of(old @times, time)

  lateness = @of_next(time)
  @greatest_time = max(@greatest_time, time)
  @spread.add(lateness)
  @times = proof_only(@times + [time])
  lateness
}

// Returns the smallest delay, in whole steps, that would have caught this share of the items.
pub fn Lateness.delay_for(self, share: Share) -> Delay {
  // Spread.delay_for claims the delay's rule. This adds that a span can hold the delay.
  claim result.ticks == 0
    or any later in @times, earlier in @times { result.ticks <= later - earlier }

  @spread.delay_for(share, ceiling: @spread.worst)
}
