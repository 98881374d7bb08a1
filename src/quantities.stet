// Time, power and energy. A watt for a millisecond is a millijoule, so charging and cooling never
// have to round.

pub type Milliseconds = Int where 0 <= it <= 1 << 48  // That's over 8,000 years.
pub type Watts = Int where 1 <= it <= 10_000

// Energy as clients write it. Its `units` are millijoules.
pub type Joules = Decimal(3)
