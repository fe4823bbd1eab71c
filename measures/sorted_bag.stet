// A bag of keys that can say how many of them are above a given key.
//
// The keys are kept in order, in short chunks. So a change only moves the keys of a chunk or two,
// and a count takes the later chunks by their sizes.

pub type ChunkLimit = Size where it >= 2

pub type SortedBag<K: Ordered + Copy + Owned> { chunk_limit: ChunkLimit, chunks: List<List<K>> }

pub fn SortedBag.new(chunk_limit: ChunkLimit = 1024) -> SortedBag<K> {
  claim result.is_valid()
  claim every probe: K { result.above(probe) == 0 }

  SortedBag { chunk_limit, chunks: [] }
}

pub fn SortedBag.count_above(self, key: K) -> Int {
  claim if @is_valid() { result == @above(key) }

  at = @chunks.partition_point(chunk => chunk[chunk.size - 1] <= key)
  if at == @chunks.size { return 0 }

  place = @chunks[at].partition_point(held => held <= key)
  proof if @is_valid() { above_from(@chunks[at], place, key) }
  proof if @is_valid() { all_above(@chunks[at + 1..], key) }
  @chunks[at].size - place + @chunks[at + 1..].sum(chunk => chunk.size)
}

pub fn SortedBag.add(edit self, key: K) {
  claim if (old self).is_valid() { @is_valid() }
  claim every probe: K { @above(probe) == (old self).above(probe) + Int(key > probe) }

  if @chunks.is_empty() {
    @chunks.push([key])
    return
  }

  // A key that's above them all goes in the last chunk.
  at = min(first_chunk_reaching(@chunks, key), @chunks.size - 1)
  place = @chunks[at].partition_point(held => held <= key)
  @chunks[at].insert(place, key)
  if @chunks[at].size > @chunk_limit { split(edit @chunks, at) }
}

// Removes one copy of a key, which has to be in the bag.
pub fn SortedBag.remove(edit self, key: K) {
  claim if (old self).is_valid() { @is_valid() }
  claim every probe: K { @above(probe) == (old self).above(probe) - Int(key > probe) }

  at = first_chunk_reaching(@chunks, key)
  place = @chunks[at].partition_point(held => held < key)
  if @chunks[at].remove(place) != key { panic("only a key that's in the bag is removed") }

  if @chunks[at].is_empty() {
    _ = @chunks.remove(at)
  } else if at + 1 < @chunks.size and @chunks[at].size + @chunks[at + 1].size <= @chunk_limit / 2 {
    // Otherwise a long stream could leave many tiny chunks behind, which would slow every count.
    join(edit @chunks, at)
  }
}

fn first_chunk_reaching<K: Ordered>(chunks: [List<K>], key: K) -> Int {
  chunks.partition_point(chunk => chunk[chunk.size - 1] < key)
}

fn split<K: Owned>(edit chunks: List<List<K>>, at: Int) {
  upper = chunks[at].split_off(chunks[at].size / 2)
  chunks.insert(at + 1, upper)
}

fn join<K: Owned>(edit chunks: List<List<K>>, at: Int) {
  upper = chunks.remove(at + 1)
  chunks[at].append(upper)
}

// The number of keys that are greater than the probe, found by looking at every one.
pub spec fn SortedBag.above(self, probe: K) -> Int {
  @chunks.sum(chunk => chunk.count(held => held > probe))
}

pub spec fn SortedBag.is_valid(self) -> Bool { are_in_order(@chunks) }

spec fn are_in_order<K: Ordered>(chunks: [List<K>]) -> Bool {
  (every chunk in chunks { chunk.size > 0 and rises(chunk) }) and every later in 0..chunks.size {
    every earlier in 0..later {
      chunks[earlier][chunks[earlier].size - 1] <= chunks[later][0]
    }
  }
}

spec fn rises<K: Ordered>(chunk: [K]) -> Bool {
  every later in 0..chunk.size {
    every earlier in 0..=later { chunk[earlier] <= chunk[later] }
  }
}

proof fn all_above<K: Ordered>(chunks: [List<K>], key: K) {
  require every chunk in chunks { chunk.all(held => held > key) }
  claim chunks.sum(chunk => chunk.count(held => held > key)) == chunks.sum(chunk => chunk.size)
}

proof fn above_from<K: Ordered>(chunk: [K], place: Int, key: K) {
  require 0 <= place <= chunk.size
  require every at, held in chunk { (held > key) == (at >= place) }
  claim chunk.count(held => held > key) == chunk.size - place
}
