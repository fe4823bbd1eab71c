// Follows a stream's rising and falling runs, from how each key compares with the one before it.

// How an item's key compares with the previous item's.
pub type Change = first | rise | tie | fall

// A stream with no fall is sorted, even if it's empty or all its keys are equal. One that falls and
// never rises is reversed.
pub type Order = sorted | reversed | mixed

// The runs that go in one direction. Lengths are in items, and `current` is the length of the run
// that the newest item is in, or 0 if it's in none.
pub data RunCounts { count: Int = 0, longest: Int = 0, current: Int = 0 }

// `rises`, `ties` and `falls` count pairs of neighbors. A rising run goes on until a key falls, so
// every item is in one. A falling run is two or more items, each less than the one before. So a tie
// lengthens a rising run, and never a falling one.
pub data Runs {
  rises: Int = 0,
  ties: Int = 0,
  falls: Int = 0,
  rising: RunCounts = RunCounts {},
  falling: RunCounts = RunCounts {},
}

pub fn change_to<K: Ordered>(key: K, previous: K?) -> Change {
  before = previous else return :first
  if key > before { :rise } else if key < before { :fall } else { :tie }
}

pub fn Runs.order(self) -> Order {
  if @falls == 0 { :sorted } else if @rises == 0 { :reversed } else { :mixed }
}

pub fn record(edit runs: Runs, change: Change) {
  match change {
    :first => runs.rising.start()
    :rise | :tie => {
      if change is :rise { runs.rises += 1 } else { runs.ties += 1 }
      runs.rising.lengthen()
      runs.falling.current = 0
    }
    :fall => {
      runs.falls += 1
      runs.rising.start()

      // A falling run starts at the item before its first fall.
      if runs.falling.current == 0 { runs.falling.start() }
      runs.falling.lengthen()
    }
  }
}

fn RunCounts.start(edit self) {
  @count += 1
  @current = 0
  @lengthen()
}

fn RunCounts.lengthen(edit self) {
  @current += 1
  @longest = max(@longest, @current)
}

// These are the runs of this stream.
pub spec fn are_runs<K: Ordered>(runs: Runs, keys: [K]) -> Bool {
  opaque

  actual = runs_in(keys)

  (runs.rises, runs.ties, runs.falls) == (actual.rises, actual.ties, actual.falls)
    and runs.rising.count == actual.rising
    and runs.rising.longest == actual.longest_rising
    and runs.rising.current == last_rising_run(keys)
    and runs.falling.count == actual.falling
    and runs.falling.longest == actual.longest_falling
    and runs.falling.current == last_falling_run(keys)
}

pub spec data RunTotals {
  rises: Int = 0,
  ties: Int = 0,
  falls: Int = 0,
  rising: Int = 0,
  falling: Int = 0,
  longest_rising: Int = 0,
  longest_falling: Int = 0,
}

// Each run is counted once, at the item where it has its least length.
pub spec fn runs_in<K: Ordered>(keys: [K]) -> RunTotals {
  claim result.falls >= 0 and (result.falls == 0) == never_falls(keys)
  claim result.rises >= 0 and (result.rises == 0) == never_rises(keys)

  key = keys.last() else return RunTotals {}
  earlier = keys[..keys.size - 1]
  previous = earlier.last() else return RunTotals { rising: 1, longest_rising: 1 }
  before = runs_in(earlier)
  RunTotals {
    rises: before.rises + Int(previous < key),
    ties: before.ties + Int(previous == key),
    falls: before.falls + Int(previous > key),
    rising: before.rising + Int(last_rising_run(keys) == 1),
    falling: before.falling + Int(last_falling_run(keys) == 2),
    longest_rising: max(before.longest_rising, last_rising_run(keys)),
    longest_falling: max(before.longest_falling, last_falling_run(keys)),
  }
}

// These two are the lengths of the runs that end at the last key.
spec fn last_rising_run<K: Ordered>(keys: [K]) -> Int {
  claim result >= min(keys.size, 1)

  last = keys.size - 1
  if last < 1 { return keys.size }
  if keys[last - 1] <= keys[last] { last_rising_run(keys[..last]) + 1 } else { 1 }
}

spec fn last_falling_run<K: Ordered>(keys: [K]) -> Int {
  claim result == 0 or result >= 2

  last = keys.size - 1
  if last < 1 or keys[last - 1] <= keys[last] { return 0 }
  max(last_falling_run(keys[..last]) + 1, 2)
}

pub spec fn never_falls<K: Ordered>(keys: [K]) -> Bool {
  every at in 1..keys.size { keys[at - 1] <= keys[at] }
}

pub spec fn never_rises<K: Ordered>(keys: [K]) -> Bool {
  every at in 1..keys.size { keys[at - 1] >= keys[at] }
}

pub proof fn sorted_is_one_run<K: Ordered>(keys: [K]) {
  require never_falls(keys)
  claim runs_in(keys).rising == min(keys.size, 1) and runs_in(keys).falling == 0
  claim runs_in(keys).longest_rising == keys.size and last_rising_run(keys) == keys.size

  if keys.size > 0 { sorted_is_one_run(keys[..keys.size - 1]) }
}
