// A float can't hold most decimals, so 0.017 is a hair more than 17 times 0.001. A span that's a
// float is therefore taken to be the decimal that it prints as.
import big { Nat }

// Every type meets this, so a caller needn't know of it. It goes by the type, since a span's own
// text may be rounded, or only look like a float's.
pub trait MaybeFloat reads {
  // Returns a finite float's printed digits, and the power of ten to multiply them by.
  float_digits(self) -> (Int, Int)? uses nothing
}

pub F64 is MaybeFloat {
  fn float_digits(self) -> (Int, Int)? { @decimal_digits() }
}

pub F32 is MaybeFloat {
  fn float_digits(self) -> (Int, Int)? { @shortest_f64().decimal_digits() }
}

every wrapper of MaybeFloat is MaybeFloat {
  fn float_digits(self) -> (Int, Int)? {
    for beneath in Self { return self[beneath].float_digits() }
    none
  }
}

every other type is MaybeFloat {
  fn float_digits(self) -> (Int, Int)? { none }
}

// Multiplies two spans by the same power of ten, so that both are whole. Returns none unless
// they're finite floats. Neither may be negative.
pub fn as_whole_numbers<S: MaybeFloat>(first: S, second: S) -> (Nat, Nat)? {
  (first_digits, first_power) = try first.float_digits()
  (second_digits, second_power) = try second.float_digits()
  least = min(first_power, second_power)
  (with_zeros(first_digits, first_power - least), with_zeros(second_digits, second_power - least))
}

fn with_zeros(digits: Int, zeros: Size) -> Nat {
  Nat.from_u64(u64(digits)).mul(Nat.from_u64(10).pow(zeros))
}
