// Measures a stream of timestamps: all that a KeyMeter does, and lateness too. An item's lateness
// is how far it trails the greatest timestamp before it.

part time_meter_validity

import ./key_meter {
  Displaced, Item, KeyMeter, are_most_displaced, default_examples, default_window, is_capacity,
}
import ./measures/arrivals { Arrival }
import ./measures/findings { are_findings }
import ./measures/lateness { lateness_of, latenesses }
import ./measures/profile { Profile, is_profile }
import ./measures/runs { are_runs }
import ./measures/share { Share, makes_up }
import ./measures/sources { Sources }
import ./measures/spread { is_delay_for, within, worst_of }
import ./measures/worst { Worst, are_worst }
import ./report
import ./results { BySource, Late, Suggestion }
import ./spans { in_spans, in_ticks }
import ./timestamp { Timestamp, is_within_reach }

pub type TimeMeter<T: Timestamp> {
  keys: KeyMeter<T>,
  sources: Sources,
  worst: Worst<Late<T>>,

  // The first item that had the greatest timestamp so far.
  leader: Item<T>? = none,
}
  claim every pub method {
    if (old self).is_valid() { @is_valid() }
  }

// Displacements are measured within the last `window` items, and lateness over the whole stream. Up
// to `examples` of the worst items are kept for each.
//
// The meter keeps a count for each distinct lateness. To save memory, give a `resolution` above 0.
// It then keeps one for each multiple of that, and rounds delays up to one. A resolution that isn't
// a whole number of ticks counts as none.
pub fn TimeMeter.new(
  window: Size = default_window,
  examples: Size = default_examples,
  resolution: T.Span = 0,
) -> TimeMeter<T> {
  require resolution >= 0
  claim result.ticks_seen().size == 0
  claim if T.span_of(T.ticks_in(resolution)) == resolution {
    result.step() == max(T.ticks_in(resolution), 1)
  }

  claim result.is_valid() and result.seen().size == 0 and result.arrivals().size == 0
  claim result.window_size() == window and result.example_limit() == examples

  // Steps of one tick are exact. Any longer step that isn't the resolution would drift from its
  // multiples, and so round some delay up past one.
  step = max(timestamp.whole_ticks_in<T>(resolution) else 1, 1)
  TimeMeter {
    keys: KeyMeter.new(window, examples),
    sources: Sources.new(step),
    worst: Worst.new(examples),
  }
}

// Records the stream's next item, and returns its lateness. The label, such as an id, lets you
// find the item again if it's among the worst. The source, such as a sensor or a partition, is for
// `by_source`, and changes no other answer.
pub fn TimeMeter.add(edit self, time: T, label: Str = "", source: Str = "") -> ignorable T.Span {
  claim @ticks_seen() == (old self).ticks_seen() + [time.ticks()] and @step() == (old self).step()
  claim @seen() == (old self).seen() + [time]
  claim @arrivals() == (old self).arrivals() + [Arrival { source, time: time.ticks() }]
  claim @window_size() == (old self).window_size()
    and @example_limit() == (old self).example_limit()
  claim if (old self).is_valid() { @is_valid() }
  claim result >= 0 and T.ticks_in(result) == lateness_of((old self).ticks_seen(), time.ticks())

  position = @profile().items
  _ = @keys.add_ordered(time, label)
  ticks = @sources.add(time.ticks(), source)
  span = T.span_of(ticks)

  if @leader is some(behind) and behind.key >= time {
    @worst.offer(position, ticks, () => Late {
      item: Item { position, key: time, label },
      lateness: span,
      behind,
    })
  } else {
    @worst.skip()
    @leader = Item { position, key: time, label }
  }

  span
}

pub fn TimeMeter.profile(self) -> Profile {
  claim if @is_valid() { is_profile(result, @seen(), @window_size()) }
  claim if @is_valid() { are_runs(result.runs, @seen()) }

  @keys.profile()
}

// These two return the worst item first, and the earliest first among equals.
pub fn TimeMeter.most_late(self) -> List<Late<T>> {
  claim if @is_valid() {
    are_worst(result.map(late => late.item.position), latenesses(@ticks_seen()), @example_limit())
  }

  claim if @is_valid() {
    every late in result { is_in_stream(late, @seen(), @ticks_seen()) }
  }

  @worst.examples()
}

pub fn TimeMeter.most_displaced(self) -> List<Displaced<T>> {
  claim if @is_valid() {
    are_most_displaced(result, @seen(), @window_size(), @example_limit())
  }

  @keys.most_displaced()
}

// Returns the smallest settings that would have caught this share of the items so far.
pub fn TimeMeter.suggest(self, share: Share) -> Suggestion<T> {
  spec all = latenesses(@ticks_seen())

  // `is_delay_for` is the delay's whole rule. proved.stet says what it means for timestamps.
  claim if @is_valid() {
    is_delay_for(T.ticks_in(result.delay), all, share, @sources.step(), worst_of(all))
  }

  claim if @is_valid() { result.caught == within(all, T.ticks_in(result.delay)) }
  claim result.share == share
  claim if @is_valid() { result.items == all.size }
  claim if @is_valid() { is_capacity(result.capacity, @seen(), @window_size(), share) }

  delay = @sources.feed.delay_for(share)
  Suggestion {
    share,
    delay: T.span_of(delay.ticks),
    caught: delay.caught,
    items: @profile().items,
    capacity: @keys.capacity_for(share),
  }
}

// Says which sources are late, and what each one needs for this share of its items to be caught.
pub fn TimeMeter.by_source(self, share: Share) -> BySource<T> {
  claim result.share == share
  claim if @is_valid() { result.items == @seen().size }
  claim if @is_valid() {
    are_findings(in_ticks(result), @arrivals(), share, @sources.step())
  }

  found = @sources.findings(share)
  prove if @is_valid() { is_within_reach<T>(@sources.feed.spread.worst) }
  in_spans<T>(found, share, @profile().items, proof_only(@sources.feed.spread.worst))
}

// Returns the profile, the worst items and the settings for this share, as lines of text. With two
// or more sources, it ends with a section on them.
//
// With a `unit` above 0, latenesses and delays are shown as whole numbers of it. The late
// examples go to the nearest, and the rest are rounded up, so that they still catch their shares.
pub fn TimeMeter.report(self, share: Share, unit: T.Span = 0) -> Text {
  require unit >= 0

  report.of_times(self, share, unit: if unit > 0 { unit } else { none })
}

// A report needs these two for its section on sources.
internal fn TimeMeter.has_several_sources(self) -> Bool { @sources.has_several() }
internal fn TimeMeter.row_limit(self) -> Size { @worst.limit }

// The claims speak of every timestamp so far and its source, and of the meter's settings. The step
// is the resolution in ticks.
pub spec fn TimeMeter.seen(self) -> [T] { @keys.seen() }
pub spec fn TimeMeter.ticks_seen(self) -> [Int] { @sources.feed.times }
internal spec fn TimeMeter.arrivals(self) -> [Arrival] { @sources.stream }
pub spec fn TimeMeter.step(self) -> Int { @sources.step() }
pub spec fn TimeMeter.window_size(self) -> Size { @keys.window_size() }
pub spec fn TimeMeter.example_limit(self) -> Size { @keys.example_limit() }
