// Measures a stream of timestamps: all that a KeyMeter does, and lateness too. An item's lateness
// is how far it trails the greatest timestamp before it.
import ./key_meter { KeyMeter, Profile, default_window }
import ./measures/count { Count }
import ./measures/lateness { Lateness }
import ./measures/share { Share }
import ./timestamp { Timestamp }

// Settings for two kinds of buffer. Each stands alone, so `capacity` isn't the number of items that
// would pile up during `delay`.
pub data Suggestion<T: Timestamp> {
  share: Share,

  // A buffer that holds each item until the greatest timestamp is this far past it would have
  // caught `caught` of the `items`. It catches those whose lateness is no more than the delay.
  delay: T.Span,
  caught: Int,
  items: Int,

  // This is for a buffer that holds a fixed number of items, as KeyMeter.capacity_for describes.
  capacity: Count,
}

pub type TimeMeter<T: Timestamp> { keys: KeyMeter<T>, lateness: Lateness }

// Displacements are measured within the last `window` items, and lateness over the whole stream.
//
// The meter keeps a count for each distinct lateness. To save memory, give a `resolution` above 0.
// It then keeps one for each multiple of that, and rounds delays up to one.
pub fn TimeMeter.new(window: Size = default_window, resolution: T.Span = 0) -> TimeMeter<T> {
  require resolution >= 0

  // Steps of one tick are exact.
  ticks_per_step = max(T.ticks_in(resolution), 1)
  TimeMeter { keys: KeyMeter.new(window), lateness: Lateness.new(ticks_per_step) }
}

// Records the stream's next item, and returns its lateness.
pub fn TimeMeter.add(edit self, time: T) -> ignorable T.Span {
  _ = @keys.add_ordered(time)
  T.span_of(@lateness.add(time.ticks()))
}

pub fn TimeMeter.profile(self) -> Profile { @keys.profile() }

// Returns the smallest settings that would have caught this share of the items so far.
pub fn TimeMeter.suggest(self, share: Share) -> Suggestion<T> {
  delay = @lateness.delay_for(share)
  Suggestion {
    share,
    delay: T.span_of(delay.ticks),
    caught: delay.caught,
    items: @profile().items,
    capacity: @keys.capacity_for(share),
  }
}
