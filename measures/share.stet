// Shares are decimals because a float's 0.07 of 100 items is a little over 7, which would ask
// for 8.
pub type Fraction = Decimal(9)

// A part of a stream's items, such as 0.99.
pub type Share = Fraction where 0 <= it <= 1

const units_in_whole = 1_000_000_000

// Returns the fewest items that make up at least this share of a total.
pub fn items_in(share: Share, total: Int) -> Int {
  require total >= 0
  claim 0 <= result <= total
  claim every part: Int { (part >= result) == makes_up(part, share, total) }

  Int((i128(total) * share.units + units_in_whole - 1) / units_in_whole)
}

pub spec fn makes_up(part: Int, share: Share, total: Int) -> Bool {
  part * Fraction(1).units >= total * share.units
}

expect items_in(0.07, 100) == 7
expect items_in(0.5, 3) == 2
expect items_in(0, 3) == 0 and items_in(0.000000001, 3) == 1
expect items_in(1, Int.max_value()) == Int.max_value()
