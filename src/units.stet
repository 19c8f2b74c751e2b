// The units that the simulation counts in. All are whole numbers, so nothing is lost to rounding as
// it runs, and the same commands always give the same answers.

pub const max_watts = 100_000_000

// The power of one machine or one load.
pub type Watts = Int where 0 <= it <= max_watts

type Thousandths = Decimal(3)

// Writes watts as kilowatts, for example.
pub fn in_thousands(count: Int) -> Text { Thousandths.units(count).text().without_trailing_zeros() }

expect in_thousands(40_000) == "40"
expect in_thousands(-50) == "-0.05"
