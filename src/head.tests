test "a head overheats at 12 kJ, and then needs a minute to cool" {
  var head = Head()
  for _ in 0..5 { head.flash(2_399_999) }
  head.flash(4)
  expect not head.is_overheated

  head.flash(1)
  expect head.is_overheated and head.ready_in() == 60_000
  head.cool(59_999)
  expect head.is_overheated
  head.cool(1)
  expect not head.is_overheated and head.heat == 6_000_000
}

test "a head that's left for years is just cold" {
  var head = Head()
  head.flash(max_charge)
  head.cool(1 << 48)
  expect head == Head()
}
