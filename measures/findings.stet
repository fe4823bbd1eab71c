// What's found about a feed's sources, in plain ticks, and what it takes for that to be right.
import ./arrivals {
  Arrival, items_trailing, latenesses_from, names_in, own_latenesses, times_from, times_of,
}
import ./lateness { latenesses }
import ./share { Share, makes_up }
import ./spread { Delay, Step, is_delay_for, within, worst_of }

pub data Row { name: Text, items: Int, lost: Int, needed: u64, alone: u64, ahead_of: Int }

pub data Findings { rows: List<Row>, fair: Delay, split: Delay, most_ahead: Row? }

// These two take the rows in the order that their sources were first seen, which settles ties.
pub fn rank(edit rows: List<Row>) {
  spec names = (old rows).map(row => row.name)

  claim is_permutation(rows, old rows) and are_ranked(rows, names)
  claim if names.all_distinct(name => name) { has_each_once(rows, names) }

  rows.sort_with(is_worse_off)
}

fn is_worse_off(a: Row, b: Row) -> Bool { (a.lost, a.needed) > (b.lost, b.needed) }

pub fn most_ahead(rows: [Row]) -> Row? {
  claim is_most_ahead(result, rows, rows.map(row => row.name))

  most = try rows.max_by(row => row.ahead_of)
  if most.ahead_of > 0 { most } else { none }
}

pub spec fn are_findings(found: Findings, stream: [Arrival], share: Share, step: Step) -> Bool {
  opaque

  all = latenesses(times_of(stream))
  own = own_latenesses(stream)
  names = names_in(stream)

  has_each_once(found.rows, names)
    and (every row in found.rows { is_row(row, stream, share, step) })
    and are_ranked(found.rows, names)
    and found.rows.sum(row => row.items) == stream.size
    and (every delay: u64 {
      if is_delay_for(delay, all, share, step, worst_of(all)) {
        are_losses(found.rows, stream, delay)
      }
    })
    and is_fair_delay(found.fair.ticks, stream, share, step)
    and found.fair.caught == within(all, found.fair.ticks)
    and is_delay_for(found.split.ticks, own, share, step, worst_of(own))
    and found.split.caught == within(own, found.split.ticks)
    and is_most_ahead(found.most_ahead, found.rows, names)
}

spec fn has_each_once(rows: [Row], names: [Text]) -> Bool {
  rows.all_distinct(row => row.name)
    and (every row in rows { names.has(row.name) })
    and every name in names {
      any row in rows { row.name == name }
    }
}

pub spec fn is_row(row: Row, stream: [Arrival], share: Share, step: Step) -> Bool {
  in_feed = latenesses_from(stream, row.name)
  own = latenesses(times_from(stream, row.name))

  row.items == in_feed.size
    and is_delay_for(row.needed, in_feed, share, step, worst_in(stream))
    and is_delay_for(row.alone, own, share, step, worst_of(own))
    and row.ahead_of == items_trailing(stream, row.name)
}

pub spec fn worst_in(stream: [Arrival]) -> Int { worst_of(latenesses(times_of(stream))) }

spec fn are_ranked(rows: [Row], names: [Text]) -> Bool {
  every lower in 0..rows.size {
    every higher in 0..lower { ranks_above(rows[higher], rows[lower], names) }
  }
}

spec fn ranks_above(a: Row, b: Row, names: [Text]) -> Bool {
  if a.lost != b.lost { return a.lost > b.lost }
  if a.needed != b.needed { return a.needed > b.needed }
  appears_before(names, a.name, b.name)
}

// Each row has lost what the delay misses of its source, and together they've lost all that it
// misses.
pub spec fn are_losses(rows: [Row], stream: [Arrival], delay: Int) -> Bool {
  (every row in rows {
    row.lost == row.items - within(latenesses_from(stream, row.name), delay)
  }) and rows.sum(row => row.lost) == stream.size - within(latenesses(times_of(stream)), delay)
}

// As with `is_delay_for`, it's enough, no smaller multiple of the step is, and it's a multiple too
// unless it stopped at the worst lateness.
pub spec fn is_fair_delay(delay: Int, stream: [Arrival], share: Share, step: Step) -> Bool {
  is_fair(delay, stream, share)
    and (every fewer: u64 {
      if fewer * step < delay { not is_fair(fewer * step, stream, share) }
    })
    and 0 <= delay <= worst_in(stream)
    and (delay % step == 0 or delay == worst_in(stream))
}

pub spec fn is_fair(delay: Int, stream: [Arrival], share: Share) -> Bool {
  every name in names_in(stream) {
    makes_up(
      within(latenesses_from(stream, name), delay),
      share,
      latenesses_from(stream, name).size,
    )
  }
}

pub spec fn is_most_ahead(found: Row?, rows: [Row], names: [Text]) -> Bool {
  most = found else return every row in rows { row.ahead_of <= 0 }
  rows.has(most) and most.ahead_of > 0 and every row in rows {
    row == most
      or row.ahead_of < most.ahead_of
      or (row.ahead_of == most.ahead_of and appears_before(names, most.name, row.name))
  }
}

pub proof fn rows_add_up(rows: [Row], stream: [Arrival], delay: Int) {
  require rows.map(row => row.name) == names_in(stream)
  require every row in rows {
    row.items == latenesses_from(stream, row.name).size
      and row.lost == row.items - within(latenesses_from(stream, row.name), delay)
  }

  claim rows.sum(row => row.items) == stream.size and are_losses(rows, stream, delay)

  arrivals.sources_add_up(stream, delay)
  prove rows.sum(row => row.items)
    == rows.map(row => row.name).sum(name => latenesses_from(stream, name).size)
  prove rows.sum(row => row.items - row.lost)
    == rows.map(row => row.name).sum(name => within(latenesses_from(stream, name), delay))
}

pub proof fn most_needed_is_fair(
  most: u64,
  rows: [Row],
  stream: [Arrival],
  share: Share,
  step: Step,
) {
  require rows.map(row => row.name) == names_in(stream)
  require every row in rows { is_row(row, stream, share, step) and row.needed <= most }

  require most == 0 or any row in rows { row.needed == most }
  claim is_fair_delay(most, stream, share, step)

  prove every row in rows {
    within(latenesses_from(stream, row.name), row.needed)
      <= within(latenesses_from(stream, row.name), most)
  }

  prove is_fair(most, stream, share)
}

pub spec fn waits_at_most(found: Findings, limit: Int) -> Bool {
  found.fair.ticks <= limit
    and found.split.ticks <= limit
    and (every row in found.rows { row.needed <= limit and row.alone <= limit })
    and if found.most_ahead is some(row) { row.needed <= limit and row.alone <= limit }
}

pub proof fn none_exceeds_the_worst(found: Findings, stream: [Arrival], share: Share, step: Step) {
  require are_findings(found, stream, share, step)
  claim waits_at_most(found, worst_in(stream))

  arrivals.own_is_no_worse(stream)
  prove every row in found.rows { row.alone <= worst_in(stream) } by {
    arrivals.alone_is_no_worse(stream, row.name)
  }
}
