// A number of items, of which only a lower bound may be known.
pub type Count = exactly(Int) | at_least(Int)

Count is Shown {
  fn text(self) -> Text {
    match self {
      :exactly(number) => number.with_commas()
      :at_least(number) => "at least {number.with_commas()}"
    }
  }
}

pub fn Count.lower_bound(self) -> Int {
  claim self == :exactly(result) or self == :at_least(result)

  match self {
    :exactly(number) | :at_least(number) => number
  }
}

// A total is exact only if both of its parts are.
pub fn Count.plus(self, other: Count) -> Count {
  total = @lower_bound() + other.lower_bound()
  if self is :exactly(_) and other is :exactly(_) { :exactly(total) } else { :at_least(total) }
}

// Whether this is a true statement about the actual number.
pub spec fn Count.describes(self, actual: Int) -> Bool {
  match self {
    :exactly(number) => number == actual
    :at_least(number) => 0 <= number <= actual
  }
}
