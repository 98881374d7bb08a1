// A pack's bank of capacitors, and the switches that connect them to the heads.
//
// The connected capacitors are all at one voltage, so the division sets the ratios between the
// heads, and the voltage sets the overall power. Energy is counted in millijoules, and capacitance
// in units of the smallest capacitor.
must not panic

import server/store

pub const head_count = 4

// With one capacitor of each size for every head, any four amounts that fit in the bank can be
// wired at the same time.
pub const capacitors: [Int; 24] = [
  32, 32, 32, 32, 16, 16, 16, 16, 8, 8, 8, 8, 4, 4, 4, 4, 2, 2, 2, 2, 1, 1, 1, 1,
]

pub const bank_units = 252

pub const max_fill = 10_000
pub const max_charge = bank_units * max_fill

pub type HeadIndex = Int where 0 <= it < head_count
pub type Units = Int where 0 <= it <= bank_units
pub type Energy = Int where 0 <= it <= max_charge

// The energy in each unit of capacitance, which goes with the square of the voltage.
pub type Fill = Int where 0 <= it <= max_fill

// The switches between the capacitors and the heads. Each capacitor has one, which points at a
// single head or at none, so there's no way to write down a capacitor that feeds two.
pub type Wiring { pub readonly feeds: [HeadIndex?; 24] = [none; 24] }

pub Wiring is store.Row

// Connects exactly `wanted[head]` units to each head.
pub fn Wiring.new(wanted: [Units; head_count]) -> Wiring {
  proved require wanted.sum() <= bank_units
  claim every head in 0..head_count { result.units(head) == wanted[head] }

  var feeds: [HeadIndex?; 24] = [none; 24], missing = wanted
  for index, size in capacitors {
    invariant missing[0] + missing[1] + missing[2] + missing[3] <= capacitors[index..].sum()
    invariant every i in index..24 { feeds[i] is none }
    invariant every head in 0..head_count { connected(feeds, head) + missing[head] == wanted[head] }

    prove capacitors[index..].sum() == size + capacitors[index + 1..].sum() by { cases index }

    // If no head can take this capacitor, the smaller ones are enough for all of them.
    prove head_count * (size - 1) <= capacitors[index + 1..].sum() by { cases index }
    head = missing.find_where(units => units >= size) else continue
    proof connecting_adds(feeds, index, head)
    feeds[index] = head
    missing[head] -= size
  }

  Wiring { feeds }
}

// The capacitance that's connected to a head.
pub fn Wiring.units(self, head: HeadIndex) -> Units {
  claim result == connected(@feeds, head)

  var total = 0
  for index, size in capacitors {
    if @feeds[index] == head { total += size }
  }

  total
}

spec fn connected(feeds: [HeadIndex?], head: Int) -> Int {
  range_list(0, 24).sum(index => share(feeds, index, head))
}

// What one capacitor adds to a head's capacitance.
spec fn share(feeds: [HeadIndex?], index: Int, head: Int) -> Int {
  if 0 <= index < 24 and index < feeds.size and feeds[index] == head {
    capacitors[index]
  } else {
    0
  }
}

proof fn connecting_adds(feeds: [HeadIndex?], index: Int, to: HeadIndex) {
  require feeds.size == 24, 0 <= index < 24, feeds[index] is none

  spec after = feeds.with_item_at(index, to)
  claim every head in 0..head_count {
    connected(after, head) == connected(feeds, head) + share(after, index, head)
  } by {
    sum_differs_at(range_list(0, 24), index, i => share(feeds, i, head), i => share(after, i, head))
  }
}
