// What a TimeMeter's methods return, in the caller's own timestamps and spans.
import ./key_meter { Item }
import ./measures/count { Count }
import ./measures/share { Share }
import ./timestamp { Timestamp }

// Settings for two kinds of buffer. Each stands alone, so `capacity` isn't the number of items that
// would pile up during `delay`.
pub data Suggestion<T: Timestamp> {
  share: Share,

  // A buffer that holds each item until the greatest timestamp is this far past it would have
  // caught `caught` of the `items`. It catches those whose lateness is no more than the delay.
  delay: T.Span,
  caught: Int,
  items: Int,

  // This is for a buffer that holds a fixed number of items, as KeyMeter.capacity_for describes.
  capacity: Count,
}

// `behind` is the first item that had the timestamp which this one trails.
pub data Late<T: Timestamp> { item: Item<T>, lateness: T.Span, behind: Item<T> }

// What happens to one source's items, for some share.
pub data SourceRow<T: Timestamp> {
  name: Text,
  items: Int,

  // How many of them the delay that `suggest` gives doesn't catch.
  lost: Int,

  // The smallest delay on the whole feed that catches the share of this source's items.
  needed: T.Span,

  // The delay that `suggest` would give if this source's items were the whole feed.
  alone: T.Span,

  // How many items from other sources trail one of its items, as `Late.behind` has it.
  ahead_of: Int,
}

// A delay, and how many of all the items it would have caught.
pub data Recommendation<T: Timestamp> { delay: T.Span, caught: Int }

pub data BySource<T: Timestamp> {
  share: Share,
  items: Int,

  // These go by most lost, then by greatest needed, then by which source was seen first.
  rows: List<SourceRow<T>>,

  // The smallest delay on the whole feed that catches the share of every source's items.
  fair: Recommendation<T>,

  // The smallest delay that catches the share of all the items, if each source has a buffer of its
  // own with that delay.
  split: Recommendation<T>,

  // The source that's ahead of the most items, and the first seen among equals. It's none if no
  // source is ahead of any.
  most_ahead: SourceRow<T>?,
}
