// What shorter patterns say about the counts of longer ones.
//
// On a circle, every occurrence of a pattern w has a bit before it and a bit after it. So the
// counts of the four patterns that are two bits longer make a table, whose margins are the counts
// of the four that are one bit longer:
//
//     0w0  0w1 | 0w
//     1w0  1w1 | 1w
//     ---------+---
//      w0   w1 |  w
//
// The margins confine the count of 0w0 to a range, and that count gives the other three.
must not panic

// Counts and positions are kept in 32 bits, and the sort needs one of those for a flag.
pub const max_bits = 1 << 30

pub type Count = Int where 0 <= it <= max_bits

// The counts of w, 0w and w0.
pub data Margins { total: Count, zero_before: Count, zero_after: Count }
  where zero_before <= total, zero_after <= total

// The values from low to high, including both.
pub data Bounds { low: Count, high: Count } where low <= high

// Whether 0w0 could occur this often, with none of the table's four counts below zero.
pub spec fn Margins.allows(self, count: Int) -> Bool {
  zero_one = @zero_before - count
  one_zero = @zero_after - count
  one_one = @total - count - zero_one - one_zero
  count >= 0 and zero_one >= 0 and one_zero >= 0 and one_one >= 0
}

pub fn Margins.bounds(self) -> Bounds {
  // The bounds shut out no count that could occur, and let in none that couldn't.
  claim every count: Int { (result.low <= count <= result.high) == @allows(count) }

  Bounds { low: max(0, @zero_before + @zero_after - @total), high: min(@zero_before, @zero_after) }
}

// Whether the count of 0w0 has more than one possible value.
pub fn Margins.leaves_choice(self) -> Bool {
  claim result == (@bounds().low < @bounds().high)

  0 < @zero_before < @total and 0 < @zero_after < @total
}
