// Counts how many of a caller's units make up a lateness or a delay.
import big { Nat }
import ./timestamp { Timestamp }
import ./floats

// With `nearest`, a half goes up.
pub type Rounding = nearest | up

// The widest span that's divided by doubling is an i128.
const most_doublings = 128

// A span can be an i128 or a float, so no fixed size holds every count.
pub fn count<T: Timestamp>(span: T.Span, unit: T.Span, rounding: Rounding) -> Nat {
  require span >= 0 and unit > 0
  claim if spans_are_ticks<T>() {
    is_rounded(result.value(), T.ticks_in(span), T.ticks_in(unit), rounding)
  }

  if floats.as_whole_numbers(span, unit) is some((whole_span, whole_unit)) {
    return rounded_quotient(whole_span, whole_unit, rounding)
  }

  (whole, rest) = divide<T>(span, unit) catch _ { panic("a unit that's doubled outgrows any span") }
  goes_up = match rounding {
    :nearest => rest >= unit - rest
    :up => rest > 0
  }

  if goes_up { plus_one(whole) } else { whole }
}

fn rounded_quotient(span: Nat, unit: Nat, rounding: Rounding) -> Nat {
  mode: Round = match rounding {
    :nearest => :half_up
    :up => :up
  }

  quotient = span.to_integer().div_rounded(unit.to_integer(), mode) else panic("a unit is above 0")
  quotient.magnitude
}

// Returns the whole units in a span, and what's left over. Dividing ticks won't do, since a unit
// needn't be a whole number of them, as with 1h for timestamps that count days. Spans can only be
// added, subtracted and compared, so this divides by twice the unit, and then looks for one more.
fn divide<T: Timestamp>(span: T.Span, unit: T.Span) -> (Nat, T.Span) {
  require span >= 0 and unit > 0
  max_depth most_doublings
  claim if succeeds and spans_are_ticks<T>() {
    0 <= result.1 < unit
      and result.0.value() * T.ticks_in(unit) + T.ticks_in(result.1) == T.ticks_in(span)
  }

  if span < unit { return (Nat.zero(), span) }

  // Twice the unit is more than the span here, and might overflow.
  if span - unit < unit { return (Nat.from_u64(1), span - unit) }

  (pairs, rest) = divide<T>(span, unit + unit)
  whole = pairs.add(pairs)
  if rest < unit { (whole, rest) } else { (plus_one(whole), rest - unit) }
}

fn plus_one(number: Nat) -> Nat { number.add(Nat.from_u64(1)) }

// Every span is a whole number of ticks, as it is for Ints and Moments. The claims need that, since
// they can only multiply ticks.
spec fn spans_are_ticks<T: Timestamp>() -> Bool {
  every longer: T.Span, shorter: T.Span {
    if 0 <= shorter < longer {
      T.ticks_in(longer - shorter) > 0
        and T.ticks_in(longer - shorter) == T.ticks_in(longer) - T.ticks_in(shorter)
    }
  }
}

pub spec fn is_rounded(units: Int, span: Int, unit: Int, rounding: Rounding) -> Bool {
  excess = units * unit - span
  match rounding {
    :nearest => -unit < 2 * excess <= unit
    :up => 0 <= excess < unit
  }
}
