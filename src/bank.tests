expect capacitors.sum() == bank_units

test "one head can have the whole bank" {
  expect Wiring([0, 0, 252, 0]).feeds.all(head => head == 2)
}

test "the largest capacitors are used first, and the rest are left unconnected" {
  feeds = Wiring([65, 32, 0, 0]).feeds
  expect feeds[0] == 0 and feeds[1] == 0 and feeds[2] == 1 and feeds[20] == 0
  expect feeds.count(head => head is none) == 20
}

test "any amounts that fit in the bank can be wired" (cuts: [Units; head_count]) {
  [a, b, c, d] = cuts.sorted()[..] else panic("there are four cuts")
  wanted: [Units; head_count] = [b - a, a, d - c, c - b]
  wiring = Wiring(wanted)
  for head in 0..head_count { expect wiring.units(head) == wanted[head] }
}
