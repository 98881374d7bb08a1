// Time and power. A watt for a millisecond is a millijoule, so the simulation never has to round.

pub type Milliseconds = Int where 0 <= it <= 1 << 48  // That's over 8,000 years.
pub type Watts = Int where 1 <= it <= 10_000
