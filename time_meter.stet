// Measures a stream of timestamps: all that a KeyMeter does, and lateness too. An item's lateness
// is how far it trails the greatest timestamp before it.
import ./key_meter {
  Displaced, Item, KeyMeter, are_most_displaced, default_examples, default_window, is_capacity,
}
import ./measures/arrivals { Arrival }
import ./measures/count { Count }
import ./measures/findings { Findings, Row, are_findings, waits_at_most }
import ./measures/lateness { lateness_of, latenesses }
import ./measures/profile { Profile, is_profile }
import ./measures/runs { are_runs }
import ./measures/share { Share, makes_up }
import ./measures/sources { Sources }
import ./measures/spread { Delay, is_delay_for, within, worst_of }
import ./measures/worst { Worst, are_worst }
import ./report
import ./timestamp { Timestamp, is_within_reach }

// Settings for two kinds of buffer. Each stands alone, so `capacity` isn't the number of items that
// would pile up during `delay`.
pub data Suggestion<T: Timestamp> {
  share: Share,

  // A buffer that holds each item until the greatest timestamp is this far past it would have
  // caught `caught` of the `items`. It catches those whose lateness is no more than the delay.
  delay: T.Span,
  caught: Int,
  items: Int,

  // This is for a buffer that holds a fixed number of items, as KeyMeter.capacity_for describes.
  capacity: Count,
}

// `behind` is the first item that had the timestamp which this one trails.
pub data Late<T: Timestamp> { item: Item<T>, lateness: T.Span, behind: Item<T> }

// What happens to one source's items, for some share.
pub data SourceRow<T: Timestamp> {
  name: Text,
  items: Int,

  // How many of them the delay that `suggest` gives doesn't catch.
  lost: Int,

  // The smallest delay on the whole feed that catches the share of this source's items.
  needed: T.Span,

  // The delay that `suggest` would give if this source's items were the whole feed.
  alone: T.Span,

  // How many items from other sources trail one of its items, as `Late.behind` has it.
  ahead_of: Int,
}

// A delay, and how many of all the items it would have caught.
pub data Recommendation<T: Timestamp> { delay: T.Span, caught: Int }

pub data BySource<T: Timestamp> {
  share: Share,
  items: Int,

  // These go by most lost, then by greatest needed, then by which source was seen first.
  rows: List<SourceRow<T>>,

  // The smallest delay on the whole feed that catches the share of every source's items.
  fair: Recommendation<T>,

  // The smallest delay that catches the share of all the items, if each source has a buffer of its
  // own with that delay.
  split: Recommendation<T>,

  // The source that's ahead of the most items, and the first seen among equals. It's none if no
  // source is ahead of any.
  most_ahead: SourceRow<T>?,
}

pub type TimeMeter<T: Timestamp> {
  keys: KeyMeter<T>,
  sources: Sources,
  worst: Worst<Late<T>>,

  // The first item that had the greatest timestamp so far.
  leader: Item<T>? = none,
}
  claim every pub method {
    if (old self).is_valid() { @is_valid() }
  }

// Displacements are measured within the last `window` items, and lateness over the whole stream. Up
// to `examples` of the worst items are kept for each.
//
// The meter keeps a count for each distinct lateness. To save memory, give a `resolution` above 0.
// It then keeps one for each multiple of that, and rounds delays up to one. A resolution that isn't
// a whole number of ticks counts as none.
pub fn TimeMeter.new(
  window: Size = default_window,
  examples: Size = default_examples,
  resolution: T.Span = 0,
) -> TimeMeter<T> {
  require resolution >= 0
  claim result.ticks_seen().size == 0
  claim if T.span_of(T.ticks_in(resolution)) == resolution {
    result.step() == max(T.ticks_in(resolution), 1)
  }

  claim result.is_valid() and result.seen().size == 0 and result.arrivals().size == 0
  claim result.window_size() == window and result.example_limit() == examples

  // Steps of one tick are exact. Any longer step that isn't the resolution would drift from its
  // multiples, and so round some delay up past one.
  ticks_per_step = max(timestamp.whole_ticks_in<T>(resolution) else 1, 1)
  TimeMeter {
    keys: KeyMeter.new(window, examples),
    sources: Sources.new(ticks_per_step),
    worst: Worst.new(examples),
  }
}

// Records the stream's next item, and returns its lateness. The label, such as an id, lets you
// find the item again if it's among the worst. The source, such as a sensor or a partition, is for
// `by_source`, and changes no other answer.
pub fn TimeMeter.add(edit self, time: T, label: Str = "", source: Str = "") -> ignorable T.Span {
  claim @ticks_seen() == (old self).ticks_seen() + [time.ticks()] and @step() == (old self).step()
  claim @seen() == (old self).seen() + [time]
  claim @arrivals() == (old self).arrivals() + [Arrival { source, time: time.ticks() }]
  claim @window_size() == (old self).window_size()
    and @example_limit() == (old self).example_limit()
  claim if (old self).is_valid() { @is_valid() }
  claim result >= 0 and T.ticks_in(result) == lateness_of((old self).ticks_seen(), time.ticks())

  position = @profile().items
  _ = @keys.add_ordered(time, label)
  ticks = @sources.add(time.ticks(), source)
  span = T.span_of(ticks)

  if @leader is some(behind) and behind.key >= time {
    @worst.offer(position, ticks, () => Late {
      item: Item { position, key: time, label },
      lateness: span,
      behind,
    })
  } else {
    @worst.skip()
    @leader = Item { position, key: time, label }
  }

  span
}

pub fn TimeMeter.profile(self) -> Profile {
  claim if @is_valid() { is_profile(result, @seen(), @window_size()) }
  claim if @is_valid() { are_runs(result.runs, @seen()) }

  @keys.profile()
}

// These two return the worst item first, and the earliest first among equals.
pub fn TimeMeter.most_late(self) -> List<Late<T>> {
  claim if @is_valid() {
    are_worst(result.map(late => late.item.position), latenesses(@ticks_seen()), @example_limit())
  }

  claim if @is_valid() {
    every late in result { is_in_stream(late, @seen(), @ticks_seen()) }
  }

  @worst.examples()
}

pub fn TimeMeter.most_displaced(self) -> List<Displaced<T>> {
  claim if @is_valid() {
    are_most_displaced(result, @seen(), @window_size(), @example_limit())
  }

  @keys.most_displaced()
}

// Returns the smallest settings that would have caught this share of the items so far.
pub fn TimeMeter.suggest(self, share: Share) -> Suggestion<T> {
  spec all = latenesses(@ticks_seen())

  // `is_delay_for` is the delay's whole rule. proved.stet says what it means for timestamps.
  claim if @is_valid() {
    is_delay_for(T.ticks_in(result.delay), all, share, @sources.resolution(), worst_of(all))
  }

  claim if @is_valid() { result.caught == within(all, T.ticks_in(result.delay)) }
  claim result.share == share
  claim if @is_valid() { result.items == all.size }
  claim if @is_valid() { is_capacity(result.capacity, @seen(), @window_size(), share) }

  delay = @sources.feed.delay_for(share)
  Suggestion {
    share,
    delay: T.span_of(delay.ticks),
    caught: delay.caught,
    items: @profile().items,
    capacity: @keys.capacity_for(share),
  }
}

// Says which sources are late, and what each one needs for this share of its items to be caught.
pub fn TimeMeter.by_source(self, share: Share) -> BySource<T> {
  claim result.share == share
  claim if @is_valid() { result.items == @seen().size }
  claim if @is_valid() {
    are_findings(in_ticks(result), @arrivals(), share, @sources.resolution())
  }

  found = @sources.findings(share)
  prove if @is_valid() { is_within_reach<T>(@sources.feed.spread.worst) }
  in_spans<T>(found, share, @profile().items, proof_only(@sources.feed.spread.worst))
}

fn in_spans<T: Timestamp>(
  found: Findings,
  share: Share,
  items: Int,
  worst: ProofOnly<u64>,
) -> BySource<T> {
  claim result.share == share and result.items == items
  claim if is_within_reach<T>(worst) and waits_at_most(found, worst) {
    identical(in_ticks(result), found)
  }

  BySource {
    share,
    items,
    rows: found.rows.map(row => row_in_spans<T>(row)),
    fair: delay_in_spans<T>(found.fair),
    split: delay_in_spans<T>(found.split),
    most_ahead: found.most_ahead.map(row => row_in_spans<T>(row)),
  }
}

fn delay_in_spans<T: Timestamp>(delay: Delay) -> Recommendation<T> {
  Recommendation { delay: T.span_of(delay.ticks), caught: delay.caught }
}

fn row_in_spans<T: Timestamp>(row: Row) -> SourceRow<T> {
  SourceRow {
    name: row.name,
    items: row.items,
    lost: row.lost,
    needed: T.span_of(row.needed),
    alone: T.span_of(row.alone),
    ahead_of: row.ahead_of,
  }
}

// Returns the profile, the worst items and the settings for this share, as lines of text. With two
// or more sources, it ends with a section on them.
//
// With a `unit` above 0, latenesses and delays are shown as whole numbers of it. The late
// examples go to the nearest, and the rest are rounded up, so that they still catch their shares.
pub fn TimeMeter.report(self, share: Share, unit: T.Span = 0) -> Text {
  require unit >= 0

  text = report.of_times(self, share, unit)
  if not @sources.has_several() { return text }
  "{text}\n{report.of_sources(@by_source(share), row_limit: @worst.limit, unit: unit)}"
}

// The claims speak of every timestamp so far and its source, and of the meter's settings. The step
// is the resolution in ticks.
pub spec fn TimeMeter.seen(self) -> [T] { @keys.seen() }
pub spec fn TimeMeter.ticks_seen(self) -> [Int] { @sources.feed.times }
internal spec fn TimeMeter.arrivals(self) -> [Arrival] { @sources.stream }
pub spec fn TimeMeter.step(self) -> Int { @sources.resolution() }
pub spec fn TimeMeter.window_size(self) -> Size { @keys.window_size() }
pub spec fn TimeMeter.example_limit(self) -> Size { @keys.example_limit() }

// The meter's parts have all seen the same stream. KeyMeter.is_valid says why this isn't claimed of
// every value of the type.
pub spec fn TimeMeter.is_valid(self) -> Bool {
  @keys.is_valid()
    and @ticks_seen().size == @seen().size
    and (every at, time in @seen() { @ticks_seen()[at] == time.ticks() })
    and (if @leader is some(item) {
      is_leader(item, @seen(), @seen().size)
    } else {
      @seen().size == 0
    })
    and @has_true_examples()
}

spec fn in_ticks<T: Timestamp>(found: BySource<T>) -> Findings {
  Findings {
    rows: found.rows.map(row => row_in_ticks(row)),
    fair: Delay { ticks: T.ticks_in(found.fair.delay), caught: found.fair.caught },
    split: Delay { ticks: T.ticks_in(found.split.delay), caught: found.split.caught },
    most_ahead: if found.most_ahead is some(row) { row_in_ticks(row) } else { none },
  }
}

internal spec fn row_in_ticks<T: Timestamp>(row: SourceRow<T>) -> Row {
  Row {
    name: row.name,
    items: row.items,
    lost: row.lost,
    needed: T.ticks_in(row.needed),
    alone: T.ticks_in(row.alone),
    ahead_of: row.ahead_of,
  }
}

spec fn TimeMeter.has_true_examples(self) -> Bool {
  @worst.is_valid()
    and @worst.limit == @example_limit()
    and @worst.scores() == latenesses(@ticks_seen())
    and every entry in @worst.entries {
      entry.position == entry.example.item.position
        and is_in_stream(entry.example, @seen(), @ticks_seen())
    }
}

// The example has the timestamp and the lateness of the item at its position, and names the item
// that was leading then.
spec fn is_in_stream<T: Timestamp>(late: Late<T>, times: [T], ticks: [Int]) -> Bool {
  at = late.item.position
  times.get(at) == late.item.key
    and late.lateness >= 0
    and latenesses(ticks).get(at) == T.ticks_in(late.lateness)
    and is_leader(late.behind, times, at)
}

// Of the items before position `end`, this is the first that has the greatest timestamp.
spec fn is_leader<T: Timestamp>(item: Item<T>, times: [T], end: Int) -> Bool {
  0 <= item.position < end <= times.size
    and times[item.position] == item.key
    and (every at in 0..item.position { times[at] < item.key })
    and every at in 0..end { times[at] <= item.key }
}
