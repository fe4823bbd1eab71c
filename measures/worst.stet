// Keeps the few examples with the highest scores. Among equal scores, the earliest come first.
pub type Worst<Example: Copy + Owned> { limit: Size, entries: List<Entry<Example>> }

type Entry<Example> { score: u64, example: Example }

pub fn Worst.new(limit: Size) -> Worst<Example> { Worst { limit, entries: [] } }

// The example is only made if it's kept. A score of 0 means that nothing's wrong, so it never is.
pub fn Worst.offer(edit self, score: u64, make_example: fn() -> Example) {
  if score == 0 { return }

  place = @entries.partition_point(entry => entry.score >= score)
  if place < @limit {
    @entries.insert(place, Entry { score, example: make_example() })
    @entries.truncate(@limit)
  }
}

pub fn Worst.examples(self) -> List<Example> { @entries.map(entry => entry.example) }
