fn outputs(levels: Levels) -> List<Int>? {
  division = try Division.choose(levels)
  List.filled_by(head_count, head => division.output(head))
}

test "usual ratios are matched exactly, at the highest voltage that will do" {
  levels: Levels = [300_000, 150_000, 75_000, 37_500]
  expect outputs(levels) == [300_000, 150_000, 75_000, 37_500]
  expect Division.choose(levels)?.fill == 9_375  // The weakest head has four units.
}

test "the whole bank can be used, but no more" {
  expect outputs([630_000; 4]) == [630_000, 630_000, 630_000, 630_000]
  expect outputs([0, 2_520_000, 0, 0]) == [0, 2_520_000, 0, 0]
  expect outputs([1_300_000, 1_300_000, 0, 0]) is none
}

test "heads that are set alike share a shortage of capacitors alike" {
  expect outputs([1_270_000, 1_270_000, 0, 0]) == [1_260_000, 1_260_000, 0, 0]
  expect outputs([1_020_000, 1_020_000, 510_000, 0]) == [1_000_000, 1_000_000, 500_000, 0]

  // Here the bank is far from full, but the weak head needs a low voltage.
  expect outputs([127_000, 127_000, 1_000, 0]) == [126_000, 126_000, 1_008, 0]
}

test "levels that are just over the bank's limit get all of it" {
  expect outputs([1_280_000, 1_280_000, 0, 0]) == [1_260_000, 1_260_000, 0, 0]
}

test "the widest ratio takes all of the tolerance, and a wider one is refused" {
  expect outputs([1_332_000, 5_000, 0, 0]) == [1_292_399, 5_149, 0, 0]
  expect outputs([1_333_000, 5_000, 0, 0]) is none
}

expect outputs([0; 4]) == [0, 0, 0, 0]
expect outputs([1, 0, 0, 2]) == [1, 0, 0, 2]

type Share = Int where 0 <= it <= 63

test "an exact division is found whenever there is one" (shares: [Share; 4], fill: Fill) {
  levels: Levels = [shares[0] * fill, shares[1] * fill, shares[2] * fill, shares[3] * fill]
  expect outputs(levels) == levels.map(level => Int(level))
}

type StudioLevel = Int where 37_500 <= it <= 600_000

// Whether any division comes within 3%, by trying every capacitance at every voltage.
fn has_division(levels: Levels) -> Bool {
  any fill in 1..=10_000 {
    levels.sum(level => least_units(level, fill) else 253) <= 252
  }
}

fn least_units(level: Int, fill: Int) -> Int? {
  for units in 0..=252 {
    if 97 * level <= 100 * units * fill <= 103 * level { return units }
  }

  none
}

test "any four levels within four stops of 600 J are matched, if the bank can" (
  wanted: [StudioLevel; 4],
) {
  levels: Levels = [wanted[0], wanted[1], wanted[2], wanted[3]]
  found = outputs(levels) else {
    expect not has_division(levels)
    return
  }

  for head, level in wanted { expect 0.97 <= F64(found[head]) / F64(level) <= 1.03 }
}

test "two weak heads that are nearly alike can need more capacitors than the strong ones leave" {
  levels: Levels = each([516_774, 37_500, 582_545, 39_820], [600_000, 600_000, 40_000, 43_000])
  expect outputs(levels) is none and not has_division(levels)
}

test "a nearly full bank refuses levels that are only 7 to 1, and takes them at half the power" {
  levels: Levels = [808_000, 797_000, 797_000, 114_000]
  expect outputs(levels) is none and not has_division(levels)
  expect outputs([404_000, 398_500, 398_500, 57_000]) is not none
}

test "any four levels in thirds of a stop, within four stops of 600 J, are matched" {
  thirds = List
    .filled_by(13, step => 600_000.0 / F64(2).pow(F64(step) / 3.0))
    .map(level => Energy(level.round().to_int() else panic("it's a small number")))
  for a in 0..13 {
    for b in 0..=a {
      for c in 0..=b {
        for d in 0..=c {
          levels: Levels = [thirds[a], thirds[b], thirds[c], thirds[d]]
          expect outputs(levels) is not none
        }
      }
    }
  }
}
