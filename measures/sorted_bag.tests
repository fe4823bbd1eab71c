import random

type SmallKey = Int where 0 <= it <= 6
type SmallLimit = Int where 2 <= it <= 8

// The number in a `remove` picks one of the keys that are in the bag.
type Change = add(SmallKey) | remove(u8)

fn compare_with_list(changes: [Change], chunk_limit: ChunkLimit) {
  var bag = SortedBag<Int>.new(chunk_limit), list = List<Int>()
  for change in changes {
    match change {
      :add(key) => {
        bag.add(key)
        list.push(key)
      }
      :remove(pick) => if not list.is_empty() { bag.remove(list.remove(Int(pick) % list.size)) }
    }

    for key in -1..=7 {
      expect bag.count_above(key) == list.count(held => held > key)
    }

    expect bag.chunks.all(chunk => 1 <= chunk.size <= chunk_limit)
  }
}

test "a bag counts as a plain list does" (changes: List<Change>, chunk_limit: SmallLimit) {
  compare_with_list(changes, chunk_limit)
}

test "a bag of many chunks can be filled and then drained" {
  var rng = random.new(1)
  adds = List.filled_by(200, _ => Change.add(rng.below(7)))
  removes = List.filled_by(200, _ => Change.remove(u8(rng.below(256))))
  compare_with_list(adds + removes, each(2, 5, 16))
}

test "chunks that have dwindled are joined" {
  var bag = SortedBag<Int> { chunk_limit: 8, chunks: [[1, 2, 3], [4, 5]] }
  bag.remove(2)
  expect bag.chunks == [[1, 3, 4, 5]]
}
