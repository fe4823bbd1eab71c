// What's found about a feed's sources, in plain ticks, and what it takes for that to be right.
import ./arrivals {
  Arrival, items_trailing, latenesses_from, names_in, own_latenesses, times_from, times_of,
}
import ./lateness { latenesses }
import ./share { Share, makes_up }
import ./spread { Delay, Resolution, is_delay_for, within, worst_of }

pub data Row { name: Text, items: Int, lost: Int, needed: u64, alone: u64, ahead_of: Int }

pub data Findings { rows: List<Row>, fair: Delay, split: Delay, most_ahead: Row? }

// Losses are counted against `feed_delay`, which is the one that the whole feed is recommended.
pub spec fn are_findings(
  found: Findings,
  stream: [Arrival],
  share: Share,
  step: Resolution,
  feed_delay: Int,
) -> Bool {
  opaque

  own = own_latenesses(stream)

  has_each_source_once(found.rows, stream)
    and (every row in found.rows { is_row(row, stream, share, step, feed_delay) })
    and are_ranked(found.rows)
    and add_up(found.rows, stream, feed_delay)
    and is_fair_delay(found.fair.ticks, stream, share, step)
    and found.fair.caught == within(latenesses(times_of(stream)), found.fair.ticks)
    and is_delay_for(found.split.ticks, own, share, step, worst_of(own))
    and found.split.caught == within(own, found.split.ticks)
    and is_most_ahead(found.most_ahead, found.rows)
}

pub spec fn has_each_source_once(rows: [Row], stream: [Arrival]) -> Bool {
  rows.all_distinct(row => row.name)
    and (every row in rows { names_in(stream).has(row.name) })
    and every name in names_in(stream) {
      any row in rows { row.name == name }
    }
}

pub spec fn is_row(
  row: Row,
  stream: [Arrival],
  share: Share,
  step: Resolution,
  feed_delay: Int,
) -> Bool {
  in_feed = latenesses_from(stream, row.name)
  own = latenesses(times_from(stream, row.name))

  row.items == in_feed.size
    and row.lost == in_feed.size - within(in_feed, feed_delay)
    and is_delay_for(row.needed, in_feed, share, step, worst_in(stream))
    and is_delay_for(row.alone, own, share, step, worst_of(own))
    and row.ahead_of == items_trailing(stream, row.name)
}

pub spec fn worst_in(stream: [Arrival]) -> Int { worst_of(latenesses(times_of(stream))) }

spec fn are_ranked(rows: [Row]) -> Bool {
  every lower in 0..rows.size {
    every higher in 0..lower {
      (rows[higher].lost, rows[higher].needed) >= (rows[lower].lost, rows[lower].needed)
    }
  }
}

spec fn add_up(rows: [Row], stream: [Arrival], feed_delay: Int) -> Bool {
  rows.sum(row => row.items) == stream.size
    and rows.sum(row => row.lost) == stream.size - within(latenesses(times_of(stream)), feed_delay)
}

// As with `is_delay_for`, it's enough, no smaller multiple of the step is, and it's a multiple too
// unless it stopped at the worst lateness.
pub spec fn is_fair_delay(delay: Int, stream: [Arrival], share: Share, step: Resolution) -> Bool {
  is_fair(delay, stream, share)
    and (every fewer: u64 {
      if fewer * step < delay { not is_fair(fewer * step, stream, share) }
    })
    and 0 <= delay <= worst_in(stream)
    and (delay % step == 0 or delay == worst_in(stream))
}

pub spec fn is_fair(delay: Int, stream: [Arrival], share: Share) -> Bool {
  every name in names_in(stream) {
    makes_up(
      within(latenesses_from(stream, name), delay),
      share,
      latenesses_from(stream, name).size,
    )
  }
}

pub spec fn is_most_ahead(found: Row?, rows: [Row]) -> Bool {
  most = found else return every row in rows { row.ahead_of <= 0 }
  rows.has(most) and most.ahead_of > 0 and every row in rows { row.ahead_of <= most.ahead_of }
}

pub proof fn rows_add_up(
  rows: [Row],
  stream: [Arrival],
  share: Share,
  step: Resolution,
  feed_delay: Int,
) {
  require rows.map(row => row.name) == names_in(stream)
  require every row in rows { is_row(row, stream, share, step, feed_delay) }
  claim add_up(rows, stream, feed_delay)

  arrivals.sources_add_up(stream, feed_delay)
  prove rows.sum(row => row.items)
    == rows.map(row => row.name).sum(name => latenesses_from(stream, name).size)
  prove rows.sum(row => row.items - row.lost)
    == rows.map(row => row.name).sum(name => within(latenesses_from(stream, name), feed_delay))
}

pub proof fn most_needed_is_fair(
  most: u64,
  rows: [Row],
  stream: [Arrival],
  share: Share,
  step: Resolution,
  feed_delay: Int,
) {
  require rows.map(row => row.name) == names_in(stream)
  require every row in rows {
    is_row(row, stream, share, step, feed_delay) and row.needed <= most
  }

  require most == 0 or any row in rows { row.needed == most }
  claim is_fair_delay(most, stream, share, step)

  prove every row in rows {
    within(latenesses_from(stream, row.name), row.needed)
      <= within(latenesses_from(stream, row.name), most)
  }

  prove is_fair(most, stream, share)
}
