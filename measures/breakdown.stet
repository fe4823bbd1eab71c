// Breaks a feed's lateness down by source, in plain ticks.
import ./arrivals {
  Arrival, items_trailing, latenesses_from, leader_of, names_in, own_latenesses, times_from,
  times_of,
}
import ./findings { Findings, Row, are_findings, are_losses, is_most_ahead, is_row }
import ./lateness { Lateness }
import ./share { Share }
import ./spread { Delay, Step, Spread }

pub type Breakdown {
  // How far each item trails the earlier ones from its own source.
  split: Spread,

  // These are in the order that they were first seen.
  by_name: Map<Text, Source> = Map(),

  // The position in `by_name` of the source whose item was the first to have the greatest
  // timestamp.
  leader: Int = 0,
  pub readonly stream: ProofOnly<List<Arrival>>,
}
  claim @split.latenesses == own_latenesses(@stream)
  claim @by_name.keys() == names_in(@stream)
  claim every name, source in @by_name { is_source(source, name, @stream, @split.step) }
  claim if leader_of(@stream) is some(item) {
    0 <= @leader < @by_name.size and @by_name.key_at(@leader) == item.source
  } else {
    @leader == 0
  }

type Source {
  // How far its items trail the whole feed, and how far they trail each other.
  in_feed: Spread,
  own: Lateness,
  ahead_of: Int = 0,
}

spec fn is_source(source: Source, name: Text, stream: [Arrival], step: Step) -> Bool {
  source.in_feed.latenesses == latenesses_from(stream, name)
    and source.own.times == times_from(stream, name)
    and source.ahead_of == items_trailing(stream, name)
    and source.in_feed.step == step
    and source.own.spread.step == step
}

// The breakdown and the feed have seen the same items, and have the same step.
pub spec fn Breakdown.is_of(self, feed: Lateness) -> Bool {
  feed.times == times_of(@stream) and feed.spread.step == @split.step
}

// This is for a feed whose items, if it has any, all came from the named source.
pub fn Breakdown.of_one_source(
  name: Str,
  feed: Lateness,
  stream: ProofOnly<List<Arrival>>,
) -> Breakdown {
  proved require feed.times == times_of(stream) and every item in stream { item.source == name }
  claim result.is_of(feed) and result.stream == stream

  proof arrivals.lone_source_is_the_feed(stream, name)
  var by_name = Map<Text, Source>()
  if feed.spread.items > 0 { by_name[name] = Source { in_feed: feed.spread, own: feed } }
  Breakdown { split: feed.spread, by_name, stream }
}

// Records the item that comes after those that the feed has seen.
pub fn Breakdown.add(edit self, time: Int, name: Str, feed: Lateness) {
  proved require @is_of(feed)
  claim @stream == old @stream + [Arrival { source: name, time }]
  claim @split.step == old @split.step

  spec next = @stream + [Arrival { source: name, time }]
  proof arrivals.unseen_has_nothing(@stream, name)
  at = @by_name.position_or_insert(name, Source.new(feed.spread.step))
  prove every known, source in @by_name { is_source(source, known, @stream, @split.step) }
  prove if leader_of(@stream) is some(item) { item.time == feed.greatest_time }

  lateness = feed.of_next(time)
  if time > feed.greatest_time { @leader = at }
  if lateness > 0 and at != @leader { @by_name.value_at(@leader).ahead_of += 1 }
  prove every known, source in @by_name { source.ahead_of == items_trailing(next, known) }

  edit source = @by_name.value_at(at)
  source.in_feed.add(lateness)
  @split.add(source.own.add(time))
  prove every known, other in @by_name { other.own.times == times_from(next, known) }
  prove every known, other in @by_name { other.in_feed.latenesses == latenesses_from(next, known) }
  @stream = proof_only(next)
}

fn Source.new(step: Step) -> Source {
  Source { in_feed: Spread.new(step), own: Lateness.new(step) }
}

pub fn Breakdown.findings(self, share: Share, feed: Lateness) -> Findings {
  spec step = feed.spread.step

  proved require @is_of(feed)
  claim are_findings(result, @stream, share, step)

  delay = feed.delay_for(share).ticks
  var rows = @by_name.map((name, source) => source.row(name, share, delay, feed.spread.worst))
  prove rows.map(row => row.name) == names_in(@stream)
  prove every row in rows { is_row(row, @stream, share, step) }
  proof findings.rows_add_up(rows, @stream, delay)
  proof spread.only_one_delay(delay, feed.spread.latenesses, share, step, feed.spread.worst)

  // A delay is enough for every source just when it's enough for the one that needs most.
  fair = rows.map(row => row.needed).max() else 0
  proof findings.most_needed_is_fair(fair, rows, @stream, share, step)

  most_ahead = findings.most_ahead(rows)
  findings.rank(edit rows)
  prove are_losses(rows, @stream, delay)
  prove is_most_ahead(most_ahead, rows, names_in(@stream))
  prove every row in rows { is_row(row, @stream, share, step) }
  Findings {
    rows,
    fair: Delay { ticks: fair, caught: feed.spread.count_within(fair) },
    split: @split.delay_for(share, ceiling: @split.worst),
    most_ahead,
  }
}

fn Source.row(self, name: Str, share: Share, feed_delay: u64, feed_worst: u64) -> Row {
  Row {
    name,
    items: @in_feed.items,
    lost: @in_feed.items - @in_feed.count_within(feed_delay),
    needed: @in_feed.delay_for(share, ceiling: feed_worst).ticks,
    alone: @own.spread.delay_for(share, ceiling: @own.spread.worst).ticks,
    ahead_of: @ahead_of,
  }
}
