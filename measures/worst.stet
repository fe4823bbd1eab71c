// Keeps the few examples with the highest scores. Among equal scores, the earliest come first.
pub type Worst<Example: Copy + Owned> {
  pub readonly limit: Size,

  // The worst so far, in no order. They're only ranked and cut back to the limit when there are
  // over twice that many, since keeping a long list in order would move most of it for each offer.
  pub readonly entries: List<Entry<Example>>,
  best_dropped_score: u64 = 0,
  history: ProofOnly<History> = proof_only(History { scores: [] }),
}

pub data Entry<Example> { position: Int, score: u64, example: Example }
spec data History { scores: List<Int> }

pub fn Worst.new(limit: Size) -> Worst<Example> {
  claim result.is_valid() and result.limit == limit
  claim result.scores().size == 0 and result.entries.size == 0

  Worst { limit, entries: [] }
}

// The example is only made if it may be among the worst. A score of 0 means that nothing's wrong.
pub fn Worst.offer(edit self, position: Int, score: u64, make_example: fn() -> Example) {
  claim if (old self).is_valid() and position == (old self).scores().size { @is_valid() }
  claim @limit == old @limit and @scores() == (old self).scores() + [score]
  claim every entry in @entries {
    (any kept in old @entries { identical(entry, kept) })
      or identical(entry, Entry { position, score, example: make_example() })
  }

  @history = proof_only(History { scores: @scores() + [score] })
  if score <= @best_dropped_score { return }

  @entries.push(Entry { position, score, example: make_example() })
  if @entries.size > 2 * @limit { @cut_back() }
}

fn Worst.cut_back(edit self) {
  require @entries.size > @limit
  claim if (old self).is_valid() { @is_valid() }
  claim @limit == old @limit and @scores() == (old self).scores()
  claim every entry in @entries {
    any kept in old @entries { identical(entry, kept) }
  }

  rank(edit @entries)
  @best_dropped_score = @entries[@limit].score
  @entries.truncate(@limit)
}

fn rank<Example>(edit entries: List<Entry<Example>>) {
  entries.sort_with((a, b) => a.score > b.score or (a.score == b.score and a.position < b.position))
}

// Counts an item that has nothing wrong with it, as offering a score of 0 would.
pub fn Worst.skip(edit self) {
  claim if (old self).is_valid() { @is_valid() }
  claim @limit == old @limit and @scores() == (old self).scores() + [0]
  claim identical(@entries, old @entries)

  @history = proof_only(History { scores: @scores() + [0] })
}

pub fn Worst.examples(self) -> List<Example> { @ranked().map(entry => entry.example) }

fn Worst.ranked(self) -> List<Entry<Example>> {
  claim if @is_valid() {
    are_worst(result.map(entry => entry.position), @scores(), @limit)
  }

  claim every entry in result {
    any kept in @entries { identical(entry, kept) }
  }

  var entries = copy @entries
  rank(edit entries)
  entries.truncate(@limit)
  entries
}

// The score of every item so far, whether or not it was kept.
pub spec fn Worst.scores(self) -> [Int] { @history.scores }

// Each entry ranks above every item that was dropped, and none was dropped while there was room.
pub spec fn Worst.is_valid(self) -> Bool {
  scores = @scores()

  @entries.all_distinct(entry => entry.position)
    and (@best_dropped_score == 0 or @entries.size >= @limit)
    and (every entry in @entries {
      scores.get(entry.position) == entry.score and entry.score >= max(@best_dropped_score, 1)
    })
    and every other in 0..scores.size {
      if scores[other] > 0 and not @entries.any(entry => entry.position == other) {
        scores[other] <= @best_dropped_score
          and every entry in @entries { ranks_above(scores, entry.position, other) }
      }
    }
}

// These are the positions of the worst scores, worst first. A score above 0 is only left out if
// there's no room for it, and all that are kept rank above it.
pub spec fn are_worst(positions: [Int], scores: [Int], limit: Size) -> Bool {
  positions.size <= limit
    and (every position in positions { 0 <= position < scores.size and scores[position] > 0 })
    and (every lower in 0..positions.size {
      every higher in 0..lower { ranks_above(scores, positions[higher], positions[lower]) }
    })
    and every other in 0..scores.size {
      if scores[other] > 0 and not positions.has(other) {
        positions.size == limit
          and every position in positions { ranks_above(scores, position, other) }
      }
    }
}

spec fn ranks_above(scores: [Int], a: Int, b: Int) -> Bool {
  require 0 <= a < scores.size and 0 <= b < scores.size

  scores[a] > scores[b] or (scores[a] == scores[b] and a < b)
}
