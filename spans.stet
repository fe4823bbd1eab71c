// Converts what's found about sources from plain ticks to the caller's spans.
import ./measures/findings { Findings, Row, waits_at_most }
import ./measures/share { Share }
import ./measures/spread { Delay }
import ./results { BySource, Recommendation, SourceRow }
import ./timestamp { Timestamp, is_within_reach }

pub fn in_spans<T: Timestamp>(
  found: Findings,
  share: Share,
  items: Int,
  worst: ProofOnly<u64>,
) -> BySource<T> {
  claim result.share == share and result.items == items
  claim if is_within_reach<T>(worst) and waits_at_most(found, worst) {
    identical(in_ticks(result), found)
  }

  BySource {
    share,
    items,
    rows: found.rows.map(row => row_in_spans<T>(row)),
    fair: delay_in_spans<T>(found.fair),
    split: delay_in_spans<T>(found.split),
    most_ahead: found.most_ahead.map(row => row_in_spans<T>(row)),
  }
}

fn delay_in_spans<T: Timestamp>(delay: Delay) -> Recommendation<T> {
  Recommendation { delay: T.span_of(delay.ticks), caught: delay.caught }
}

fn row_in_spans<T: Timestamp>(row: Row) -> SourceRow<T> {
  SourceRow {
    name: row.name,
    items: row.items,
    lost: row.lost,
    needed: T.span_of(row.needed),
    alone: T.span_of(row.alone),
    ahead_of: row.ahead_of,
  }
}

// The way back is only for claims, which are stated in ticks.
pub spec fn in_ticks<T: Timestamp>(found: BySource<T>) -> Findings {
  Findings {
    rows: found.rows.map(row => row_in_ticks(row)),
    fair: Delay { ticks: T.ticks_in(found.fair.delay), caught: found.fair.caught },
    split: Delay { ticks: T.ticks_in(found.split.delay), caught: found.split.caught },
    most_ahead: if found.most_ahead is some(row) { row_in_ticks(row) } else { none },
  }
}

pub spec fn row_in_ticks<T: Timestamp>(row: SourceRow<T>) -> Row {
  Row {
    name: row.name,
    items: row.items,
    lost: row.lost,
    needed: T.ticks_in(row.needed),
    alone: T.ticks_in(row.alone),
    ahead_of: row.ahead_of,
  }
}
