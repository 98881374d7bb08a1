// Helpers that the tests of several modules share.
import ./bank { Energy }
import ./controller { Conditions }
import ./division { Division, Levels }
import ./quantities { Milliseconds, Watts }

// Unless it's told otherwise, the outlet gives a joule in each millisecond.
pub fn at(now: Milliseconds, limit: Watts = 1_000) -> Conditions {
  Conditions { now, limit: limit }
}

pub fn divided(levels: Levels) -> Division {
  Division.choose(levels) else panic("those levels can be matched")
}

pub fn one_head(level: Energy) -> Division { divided([level, 0, 0, 0]) }
