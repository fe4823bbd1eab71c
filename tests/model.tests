// Slow and obvious versions of what the package measures. They look at the whole stream, and call
// none of the package's code.

// With so few keys, generated streams are full of ties.
pub type SmallKey = Int where -4 <= it <= 4

// Cuts a stream wherever two neighbors aren't joined, and returns the lengths of the pieces.
pub fn run_lengths(keys: [Int], are_joined: fn(Int, Int) -> Bool) -> List<Int> {
  var lengths = List<Int>()
  for at, key in keys {
    if at > 0 and are_joined(keys[at - 1], key) {
      lengths[lengths.size - 1] += 1
    } else {
      lengths.push(1)
    }
  }

  lengths
}
