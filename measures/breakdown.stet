// Breaks a feed's lateness down by source, in plain ticks.
import ./lateness { Lateness }
import ./share { Share }
import ./spread { Delay, Resolution, Spread }

pub type Breakdown {
  // How far each item trails the earlier ones from its own source.
  split: Spread,

  // These are in the order that they were first seen.
  by_name: Map<Text, Source> = Map(),

  // The position in `by_name` of the source whose item was the first to have the greatest
  // timestamp.
  leader: Int = 0,
}

type Source {
  // How far its items trail the whole feed, and how far they trail each other.
  in_feed: Spread,
  own: Lateness,
  ahead_of: Int = 0,
}

pub data Row { name: Text, items: Int, lost: Int, needed: u64, alone: u64, ahead_of: Int }

pub data Findings { rows: List<Row>, fair: Delay, split: Delay, most_ahead: Row? }

// This is for a feed whose items, if it has any, all came from the named source.
pub fn Breakdown.of_one_source(name: Str, feed: Lateness) -> Breakdown {
  var breakdown = Breakdown { split: feed.spread }
  if feed.spread.items > 0 {
    breakdown.by_name[name] = Source { in_feed: feed.spread, own: feed }
  }

  breakdown
}

// Records the item that comes after those that the feed has seen.
pub fn Breakdown.add(edit self, time: Int, name: Str, feed: Lateness) {
  at = @by_name.position_or_insert(name, Source.new(feed.spread.resolution))
  lateness = feed.of_next(time)
  if time > feed.greatest_time { @leader = at }
  if lateness > 0 and at != @leader { @by_name.value_at(@leader).ahead_of += 1 }

  edit source = @by_name.value_at(at)
  source.in_feed.add(lateness)
  @split.add(source.own.add(time))
}

fn Source.new(resolution: Resolution) -> Source {
  Source { in_feed: Spread.new(resolution), own: Lateness.new(resolution) }
}

pub fn Breakdown.findings(self, share: Share, feed: Lateness) -> Findings {
  delay = feed.delay_for(share).ticks
  var rows = @by_name.map((name, source) => Row {
    name,
    items: source.in_feed.items,
    lost: source.in_feed.items - source.in_feed.caught_by(delay),
    needed: source.in_feed.delay_for(share, ceiling: feed.spread.worst).ticks,
    alone: source.own.delay_for(share).ticks,
    ahead_of: source.ahead_of,
  })

  // A delay is enough for every source just when it's enough for the one that needs most.
  fair = rows.map(row => row.needed).max() else 0

  // Among equal rows, `max_by` and the sort both favor the source that was seen first.
  most_ahead = copy rows.filter(row => row.ahead_of > 0).max_by(row => row.ahead_of)
  rows.sort_with((a, b) => (a.lost, a.needed) > (b.lost, b.needed))
  Findings {
    rows,
    fair: Delay { ticks: fair, caught: feed.spread.caught_by(fair) },
    split: @split.delay_for(share, ceiling: @split.worst),
    most_ahead,
  }
}
