import ./division { Division }

expect for_each_head([0, 1, 37_500, 100_000]) == "0,0.001,37.5,100"

test "the status says which head is overheated, and for how long" {
  var controller = Controller()
  division = Division.choose([100_000, 2_400_000, 0, 0]) else panic("those levels can be matched")
  _ = controller.set(1, :matched, division, Conditions { now: 0, outlet: 2_500 })
  for second in 1..=6 {
    _ = controller.trigger(second, Conditions { now: 1_000 * second, outlet: 2_500 })
  }

  expect status(controller, Conditions { now: 6_500, outlet: 2_500 })
    .ends_with(" charge=1250 heat=50,13850,0,0 cool_ms=0,78500,0,0 ready_ms=78500")
}
