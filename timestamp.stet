import ./floats { MaybeFloat }

// A key with a distance between its values, which is counted in whole ticks. A program that gives
// a meter its own type has to prove these claims for that type.
pub trait Timestamp: Key + Ordered + Plain + Shown {
  // The type of a lateness or a delay.
  type Span: Addable + Ordered + Shown + MaybeFloat

  // A greater timestamp has to have more ticks, or an item could be out of order and not be late.
  ticks(self) -> Int uses nothing
    claim every other: Self { (self > other) == (result > other.ticks()) }

  // The ticks are never more than the distance between two timestamps, or those in the meter's
  // resolution, so a Span needn't hold more.
  span_of(ticks: u64) -> Self.Span uses nothing
    claim if is_within_reach<Self>(ticks) { Self.ticks_in(result) == ticks }
    // A caller compares spans, so they start at 0 and grow with the ticks.
    claim if is_within_reach<Self>(ticks) { result >= 0 and (result == 0) == (ticks == 0) }
    claim every other: Self.Span {
      if is_within_reach<Self>(ticks) and other >= result { Self.ticks_in(other) >= ticks }
    }

  // The span is never negative.
  ticks_in(span: Self.Span) -> u64 uses nothing
}

// Some two timestamps are at least this many ticks apart.
pub spec fn is_within_reach<T: Timestamp>(ticks: Int) -> Bool {
  ticks == 0 or any later: T, earlier: T { ticks <= later.ticks() - earlier.ticks() }
}

// Returns the ticks in a span, or none if it isn't a whole number of them.
pub fn whole_ticks_in<T: Timestamp>(span: T.Span) -> u64? {
  ticks = T.ticks_in(span)
  if T.span_of(ticks) == span { return ticks }

  // A float from `span_of` can be a hair off, as 3 times 0.1 is from 0.3.
  (whole_span, whole_tick) = try floats.as_whole_numbers(span, T.span_of(1))
  division = try whole_span.div_rem(whole_tick)
  if division.remainder.is_zero() { division.quotient.to_u64() } else { none }
}

// An Int can be in any unit, or be a sequence number. Its spans are in the same unit.
pub Int is Timestamp {
  fn ticks(self) -> Int { self }
  fn span_of(ticks: u64) -> u64 { ticks }
  fn ticks_in(span: u64) -> u64 { span }
}

pub Moment is Timestamp {
  fn ticks(self) -> Int { @micros() }

  fn span_of(ticks: u64) -> Duration {
    Duration.checked_from_micros(Int(ticks))
      else panic("a Duration holds the time between any two Moments")
  }

  fn ticks_in(span: Duration) -> u64 { u64(span.micros()) }
}
