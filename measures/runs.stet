// Follows a stream's rising and falling runs, from how each key compares with the one before it.

// How an item's key compares with the previous item's.
pub type Step = first | rise | tie | fall

// A stream with no fall is sorted, even if it's empty or all its keys are equal. One that falls and
// never rises is reversed.
pub type Order = sorted | reversed | mixed

// The runs that go in one direction. Lengths are in items, and `current` is the length of the run
// that the newest item is in, or 0 if it's in none.
pub data RunCounts { count: Int = 0, longest: Int = 0, current: Int = 0 }

// `rises`, `ties` and `falls` count pairs of neighbors. A rising run goes on until a key falls, so
// every item is in one. A falling run is two or more items, each less than the one before. So a tie
// lengthens a rising run, and never a falling one.
pub data Runs {
  rises: Int = 0,
  ties: Int = 0,
  falls: Int = 0,
  rising: RunCounts = RunCounts {},
  falling: RunCounts = RunCounts {},
}

pub fn step_to<K: Ordered>(key: K, previous: K?) -> Step {
  before = previous else return :first
  if key > before { :rise } else if key < before { :fall } else { :tie }
}

pub fn Runs.order(self) -> Order {
  if @falls == 0 { :sorted } else if @rises == 0 { :reversed } else { :mixed }
}

pub fn record(edit runs: Runs, step: Step) {
  match step {
    :first => runs.rising.start()
    :rise | :tie => {
      if step is :rise { runs.rises += 1 } else { runs.ties += 1 }
      runs.rising.lengthen()
      runs.falling.current = 0
    }
    :fall => {
      runs.falls += 1
      runs.rising.start()

      // A falling run starts at the item before its first fall.
      if runs.falling.current == 0 { runs.falling.start() }
      runs.falling.lengthen()
    }
  }
}

fn RunCounts.start(edit self) {
  @count += 1
  @current = 0
  @lengthen()
}

fn RunCounts.lengthen(edit self) {
  @current += 1
  @longest = max(@longest, @current)
}
