// Chooses how to divide the bank among the heads, and how far to charge it, for a set of levels.
must not panic

import server/store
import ./bank { Energy, Fill, HeadIndex, Units, Wiring, bank_units, head_count, max_fill }

// How far a head's output may be from its level. This keeps any two heads within a tenth of a stop
// of their ratio.
const tolerance_percent = 3
const max_margin = 10_000 * tolerance_percent

// The energy that's wanted from each head. A head whose level is 0 is off.
pub type Levels = [Energy; head_count]

type Shares = [Units; head_count]

// A distance from a level that's within the tolerance, in parts per million.
type Margin = Int where 0 <= it <= max_margin

pub type Division {
  pub readonly levels: Levels,
  pub readonly fill: Fill,  // when the bank is fully charged
  pub readonly wiring: Wiring,
}
  claim every head in 0..head_count { is_close(@wiring.units(head) * @fill, @levels[head]) }
  claim @wiring.units(0) + @wiring.units(1) + @wiring.units(2) + @wiring.units(3) <= bank_units

pub Division is store.Row

fn is_close(output: Energy, level: Energy) -> Bool {
  claim result == (97 * level <= 100 * output <= 103 * level)

  100 * (output - level).abs() <= tolerance_percent * level
}

pub fn Division.all_off() -> Division {
  Division { levels: [0; head_count], fill: 0, wiring: Wiring([0; head_count]) }
}

// Returns the division whose worst head is nearest its level. Of equally close ones, it takes the
// highest voltage.
pub fn Division.choose(levels: Levels) -> Division? {
  claim if result is some(division) { division.levels == levels }

  // Levels are refused only if the bank really can't match them.
  claim if result is none {
    every fill in 1..=max_fill { not can_match(levels, fill, 30_000) }
  }

  // No division at any voltage is closer.
  claim if result is some(division) {
    every fill in 1..=max_fill {
      every margin: Margin {
        if can_match(levels, fill, margin) {
          every head in 0..head_count { is_within(division.output(head), levels[head], margin) }
        }
      }
    }
  }

  // Heads that are set alike are lit alike, and one that's set lower is never the brighter.
  claim if result is some(division) {
    every a in 0..head_count {
      every b in 0..head_count {
        if levels[a] <= levels[b] { division.output(a) <= division.output(b) }
      }
    }
  }

  var best: Candidate? = none
  for fill in reverse 1..max_fill + 1 {
    invariant if best is some(found) {
      matches(found.shares, found.fill, levels, found.error) and keeps_order(found.shares, levels)
    }

    invariant every tried in fill..=max_fill {
      every margin: Margin {
        if can_match(levels, tried, margin) { best is some(found) and found.error <= margin }
      }
    }

    candidate = closest_at(levels, fill) else continue
    if best is some(found) and found.error <= candidate.error { continue }
    best = candidate
    if candidate.error == 0 { break }
  }

  chosen = try best
  Division { levels, fill: chosen.fill, wiring: Wiring(chosen.shares) }
}

data Candidate { shares: Shares, fill: Fill, error: Margin }

spec fn is_within(output: Int, level: Int, margin: Int) -> Bool {
  (1_000_000 - margin) * level <= 1_000_000 * output <= (1_000_000 + margin) * level
}

spec fn matches(shares: Shares, fill: Fill, levels: Levels, margin: Int) -> Bool {
  shares[0] + shares[1] + shares[2] + shares[3] <= bank_units
    and every head in 0..head_count { is_within(shares[head] * fill, levels[head], margin) }
}

spec fn can_match(levels: Levels, fill: Fill, margin: Int) -> Bool {
  any shares: Shares { matches(shares, fill, levels, margin) }
}

spec fn keeps_order(shares: Shares, levels: Levels) -> Bool {
  every a in 0..head_count {
    every b in 0..head_count {
      if levels[a] <= levels[b] { shares[a] <= shares[b] }
    }
  }
}

// Gives each head the capacitance that's nearest its level. If the bank hasn't enough for that, all
// the heads are allowed the same shortfall, which is the least that makes them fit.
fn closest_at(levels: Levels, fill: Fill) -> Candidate? {
  require fill > 0
  claim if result is some(found) {
    found.fill == fill
      and matches(found.shares, fill, levels, found.error)
      and keeps_order(found.shares, levels)
  }

  claim every margin: Margin {
    if can_match(levels, fill, margin) { result is some(found) and found.error <= margin }
  }

  // Most fills need no search.
  shares =
    shares_at(levels, fill, 0) else try shares_at(levels, fill, try least_shortfall(levels, fill))
  Candidate { shares, fill, error: try Margin.of(worst_error(shares, fill, levels)) }
}

fn least_shortfall(levels: Levels, fill: Fill) -> Margin? {
  require fill > 0
  claim if result is some(least) { shares_at(levels, fill, least) is not none }
  claim every margin: Margin {
    if can_match(levels, fill, margin) { result is some(least) and least <= margin }
  }

  if shares_at(levels, fill, max_margin) is none { return none }
  max_margin.partition_point(shortfall => shares_at(levels, fill, shortfall) is none)
}

// Returns none if the bank hasn't enough, even at this shortfall.
fn shares_at(levels: Levels, fill: Fill, shortfall: Margin) -> Shares? {
  require fill > 0
  claim if result is some(shares) {
    shares[0] + shares[1] + shares[2] + shares[3] <= bank_units
      and keeps_order(shares, levels)
      and every head in 0..head_count { levels[head] > 0 or shares[head] == 0 }
  }

  claim every margin in 0..=shortfall {
    if can_match(levels, fill, margin) { result is not none }
  }

  claim every margin in shortfall..=max_margin {
    if can_match(levels, fill, margin) and result is some(shares) {
      matches(shares, fill, levels, margin)
    }
  }

  prove every a in 0..head_count {
    every b in 0..head_count {
      if levels[a] <= levels[b] {
        units_for(levels[a], fill, shortfall) <= units_for(levels[b], fill, shortfall)
      }
    }
  } by {
    more_needs_more(levels[a], levels[b], fill, shortfall)
  }

  shares: Shares = [
    try Units.of(units_for(levels[0], fill, shortfall)),
    try Units.of(units_for(levels[1], fill, shortfall)),
    try Units.of(units_for(levels[2], fill, shortfall)),
    try Units.of(units_for(levels[3], fill, shortfall)),
  ]
  if shares.sum() > bank_units { none } else { shares }
}

proof fn more_needs_more(low: Energy, high: Energy, fill: Fill, shortfall: Margin) {
  require fill > 0
  claim if low <= high {
    units_for(low, fill, shortfall) <= units_for(high, fill, shortfall)
  }
}

// The capacitance that's nearest a level, or as much less as the shortfall allows.
fn units_for(level: Energy, fill: Fill, shortfall: Margin) -> Int {
  require fill > 0
  claim 0 <= result <= level
  claim every units: Units {
    every margin in 0..=shortfall {
      if is_within(units * fill, level, margin) { result <= units }
    }
  }

  claim every units: Units {
    every margin in shortfall..=max_margin {
      if is_within(units * fill, level, margin) { is_within(result * fill, level, margin) }
    }
  }

  nearest = (level + fill / 2) / fill
  min(nearest, ((1_000_000 - shortfall) * level).ceil_div(1_000_000 * fill))
}

// How far the worst head is from its level, in parts per million. It's 0 only for an exact match.
fn worst_error(shares: Shares, fill: Fill, levels: Levels) -> Int {
  claim result >= 0
  claim every margin: Margin {
    (result <= margin) == every head in 0..head_count {
      levels[head] == 0 or is_within(shares[head] * fill, levels[head], margin)
    }
  }

  var worst = 0
  for head, level in levels {
    if level == 0 { continue }
    worst = max(worst, (1_000_000 * (shares[head] * fill - level).abs()).ceil_div(level))
  }

  worst
}

// What a head puts out in a full flash.
pub fn Division.output(self, head: HeadIndex) -> Energy {
  claim 97 * @levels[head] <= 100 * result <= 103 * @levels[head]

  @wiring.units(head) * @fill
}

pub fn Division.outputs(self) -> [Energy; head_count] {
  [@output(0), @output(1), @output(2), @output(3)]
}

// The capacitance that's connected to any head. The rest of the bank is kept empty.
pub fn Division.units(self) -> Units {
  @wiring.units(0) + @wiring.units(1) + @wiring.units(2) + @wiring.units(3)
}

// What the bank holds when it's ready.
pub fn Division.full_charge(self) -> Energy {
  claim result == @output(0) + @output(1) + @output(2) + @output(3)

  @units() * @fill
}
