test "a trigger that was overtaken by a later one is stale" {
  var controller = Controller()
  expect controller.trigger(5) is :fresh(_)
  expect controller.trigger(4) is :stale
  expect controller.trigger(5) is :repeated(_)
}

test "the latest 32 shots are remembered, and an older trigger is stale" {
  var controller = Controller()
  for number in 1..=33 { expect controller.trigger(number) is :fresh(_) }

  expect controller.trigger(1) is :stale
  expect controller.trigger(2) is :repeated(shot) and shot.number == 2
}
