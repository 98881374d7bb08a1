test "a trigger that was overtaken by a later one is stale" {
  var controller = Controller()
  expect controller.trigger(5) is :fresh(_)
  expect controller.trigger(4) is :stale
  expect controller.trigger(5) is :repeated(_)
}

test "the latest 32 shots are remembered, and an older trigger is stale" {
  var controller = Controller()
  for number in 1..=33 { expect controller.trigger(number) is :fresh(_) }

  expect controller.trigger(1) is :stale
  expect controller.trigger(2) is :repeated(shot) and shot.number == 2
}

fn one_head(level: Energy) -> Division {
  Division.choose([level, 0, 0, 0]) else panic("that level can be matched")
}

test "other settings under a number that's been used are stale" {
  var controller = Controller()
  expect controller.set(5, :matched, one_head(100_000)) is :fresh(_)
  expect controller.set(5, :matched, one_head(100_000)) is :repeated(_)
  expect controller.set(5, :matched, one_head(200_000)) is :stale
  expect controller.set(5, :free, one_head(100_000)) is :stale
  expect controller.set(4, :matched, one_head(100_000)) is :stale
}
