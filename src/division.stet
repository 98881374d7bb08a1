// Chooses how to divide the bank among the heads, and how far to charge it, for a set of levels.
must not panic

import server/store
import ./bank { Energy, Fill, HeadIndex, Units, Wiring, bank_units, head_count, max_fill }

// How far a head's output may be from its level. This keeps any two heads within a tenth of a stop
// of their ratio.
const tolerance_percent = 3
const max_margin = 10_000 * tolerance_percent

// The energy that's wanted from each head. A head whose level is 0 is off.
pub type Levels = [Energy; head_count]

type Shares = [Units; head_count]

// A distance from a level that's within the tolerance, in parts per million.
type Margin = Int where 0 <= it <= max_margin

pub type Division {
  pub readonly levels: Levels,
  pub readonly fill: Fill,  // when the bank is fully charged
  pub readonly wiring: Wiring,
}
  claim every head in 0..head_count { is_close(@wiring.units(head) * @fill, @levels[head]) }
  claim @wiring.units(0) + @wiring.units(1) + @wiring.units(2) + @wiring.units(3) <= bank_units

pub Division is store.Row

fn is_close(output: Energy, level: Energy) -> Bool {
  claim result == (97 * level <= 100 * output <= 103 * level)

  100 * (output - level).abs() <= tolerance_percent * level
}

pub fn Division.all_off() -> Division {
  Division { levels: [0; head_count], fill: 0, wiring: Wiring([0; head_count]) }
}

// Returns the closest division that it finds. Of equally close ones, it takes the highest voltage.
pub fn Division.choose(levels: Levels) -> Division? {
  claim if result is some(division) { division.levels == levels }

  // Levels are refused only if the bank really can't match them.
  claim if result is none {
    every fill in 1..=max_fill { not can_match(levels, fill, 30_000) }
  }

  // No division at any voltage is closer.
  claim if result is some(division) {
    every fill in 1..=max_fill {
      every margin: Margin {
        if can_match(levels, fill, margin) {
          every head in 0..head_count { is_within(division.output(head), levels[head], margin) }
        }
      }
    }
  }

  // Heads that are set alike are lit alike, and one that's set lower is never the brighter.
  claim if result is some(division) {
    every a in 0..head_count {
      every b in 0..head_count {
        if levels[a] <= levels[b] { division.output(a) <= division.output(b) }
      }
    }
  }

  var best: Candidate? = none
  for fill in reverse 1..max_fill + 1 {
    invariant if best is some(found) { matches(found.shares, found.fill, levels, 30_000) }

    shares = shares_at(levels, fill) else continue
    error = worst_error(shares, fill, levels)
    if best is some(found) and found.error <= error { continue }
    best = Candidate { shares, fill, error }
  }

  chosen = try best
  Division { levels, fill: chosen.fill, wiring: Wiring(chosen.shares) }
}

data Candidate { shares: Shares, fill: Fill, error: Int }

spec fn is_within(output: Int, level: Int, margin: Int) -> Bool {
  (1_000_000 - margin) * level <= 1_000_000 * output <= (1_000_000 + margin) * level
}

spec fn matches(shares: Shares, fill: Fill, levels: Levels, margin: Int) -> Bool {
  shares[0] + shares[1] + shares[2] + shares[3] <= bank_units
    and every head in 0..head_count { is_within(shares[head] * fill, levels[head], margin) }
}

spec fn can_match(levels: Levels, fill: Fill, margin: Int) -> Bool {
  any shares: Shares { matches(shares, fill, levels, margin) }
}

// Gives each head the least capacitance that will do at this fill, and then uses what's left of the
// bank to bring the heads nearer their levels.
fn shares_at(levels: Levels, fill: Fill) -> Shares? {
  require fill > 0
  claim if result is some(shares) {
    matches(shares, fill, levels, 30_000)
  } else {
    not can_match(levels, fill, 30_000)
  }

  var shares: Shares = [
    try fewest_units(levels[0], fill),
    try fewest_units(levels[1], fill),
    try fewest_units(levels[2], fill),
    try fewest_units(levels[3], fill),
  ]
  if shares.sum() > bank_units { return none }

  for head in 0..head_count {
    invariant matches(shares, fill, levels, 30_000)

    nearest = (levels[head] + fill / 2) / fill
    spare = bank_units - shares.sum()
    units = min(nearest, shares[head] + spare)
    proof nearer_is_close(levels[head], fill, shares[head], nearest, units)
    shares[head] = units
  }

  shares
}

proof fn nearer_is_close(level: Energy, fill: Fill, from: Units, nearest: Int, units: Int) {
  require fill > 0, is_close(from * fill, level), nearest == (level + fill / 2) / fill
  require units == nearest or from <= units <= nearest
  claim 97 * level <= 100 * (units * fill) <= 103 * level
}

fn fewest_units(level: Energy, fill: Fill) -> Units? {
  require fill > 0
  claim if result is some(units) { is_close(units * fill, level) }
  claim every units: Units {
    if is_close(units * fill, level) { result is some(fewest) and fewest <= units }
  }

  units = try Units.of(((100 - tolerance_percent) * level).ceil_div(100 * fill))
  if is_close(units * fill, level) { units } else { none }
}

// How far the worst head is from its level, in parts per million. It's 0 only for an exact match.
fn worst_error(shares: Shares, fill: Fill, levels: Levels) -> Int {
  var worst = 0
  for head, level in levels {
    if level == 0 { continue }
    worst = max(worst, (1_000_000 * (shares[head] * fill - level).abs()).ceil_div(level))
  }

  worst
}

// What a head puts out in a full flash.
pub fn Division.output(self, head: HeadIndex) -> Energy {
  claim 97 * @levels[head] <= 100 * result <= 103 * @levels[head]

  @wiring.units(head) * @fill
}

pub fn Division.outputs(self) -> [Energy; head_count] {
  [@output(0), @output(1), @output(2), @output(3)]
}

// The capacitance that's connected to any head. The rest of the bank is kept empty.
pub fn Division.units(self) -> Units {
  @wiring.units(0) + @wiring.units(1) + @wiring.units(2) + @wiring.units(3)
}

// What the bank holds when it's ready.
pub fn Division.full_charge(self) -> Energy {
  claim result == @output(0) + @output(1) + @output(2) + @output(3)

  @units() * @fill
}
