// Measures the disorder of a stream whose keys can only be compared.
import ./measures/runs { Runs }

// What a stream has looked like so far.
pub data Profile { items: Int, runs: Runs }

// A key that isn't equal to itself, such as a NaN, has no place in any order.
pub data UnorderedKey {}

UnorderedKey is Shown {
  fn text(self) -> LogLine { "a key that is or holds a NaN can't be put in order" }
}

pub type KeyMeter<K: Ordered + Copy + Owned> {
  pub readonly items: Int = 0,
  previous: K? = none,
  runs: Runs = Runs {},
}

pub fn KeyMeter.new() -> KeyMeter<K> { KeyMeter {} }

// Records the stream's next item. A key that's refused changes nothing.
pub fn KeyMeter.add(edit self, key: K) fails UnorderedKey {
  if key != key { fail UnorderedKey {} }

  runs.record(edit @runs, runs.step_to(key, @previous))
  @previous = key
  @items += 1
}

pub fn KeyMeter.profile(self) -> Profile { Profile { items: @items, runs: @runs } }
