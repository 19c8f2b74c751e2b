// The units that the simulation counts in. All are whole numbers, so nothing is lost to rounding as
// it runs, and the same commands always give the same answers.

// Time passes in ticks.
pub const ticks_per_second = 10
pub const ticks_per_hour = 3_600 * ticks_per_second

// A reading of the clock, in ticks since the server started.
pub type Time = Size

pub const max_watts = 100_000_000

// The power of one machine or one load.
pub type Watts = Int where 0 <= it <= max_watts

// The power of many together.
pub type TotalWatts = Int where 0 <= it <= 1_000 * max_watts

type Tenths = Decimal(1)
pub type Thousandths = Decimal(3)

// The range of a governor, as people write it and as the simulation counts it.
pub type Hertz = Thousandths where 48 <= it <= 52
pub type Millihertz = Int where 48_000 <= it <= 52_000

pub fn millihertz(hertz: Hertz) -> Millihertz { hertz.units }

pub fn read_hertz(text: Str) -> Millihertz? { millihertz(try Hertz.of(try Thousandths.read(text))) }

pub fn in_seconds(ticks: Int) -> Text { Tenths.units(ticks).text().without_trailing_zeros() }

// Reads a number of seconds, which may have tenths, as ticks.
pub fn read_seconds(text: Str) -> Int? { Tenths.read(text)?.units }

// Writes watts as kilowatts, for example.
pub fn in_thousands(count: Int) -> Text { Thousandths.units(count).text().without_trailing_zeros() }

expect in_thousands(40_000) == "40"
expect in_thousands(-50) == "-0.05"
expect in_seconds(605) == "60.5"
expect read_seconds("60.5") == 605
expect read_seconds("0.05") is none
