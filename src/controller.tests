fn at(now: Milliseconds) -> Conditions { Conditions { now, outlet: 1_000 } }

test "a trigger that was overtaken by a later one is stale" {
  var controller = Controller()
  expect controller.trigger(5, at(0)) is :fresh(_)
  expect controller.trigger(4, at(0)) is :stale
  expect controller.trigger(5, at(0)) is :repeated(_)
}

test "the latest 32 shots are remembered, and an older trigger is stale" {
  var controller = Controller()
  for number in 1..=33 { expect controller.trigger(number, at(0)) is :fresh(_) }

  expect controller.trigger(1, at(0)) is :stale
  expect controller.trigger(2, at(0)) is :repeated(shot) and shot.number == 2
}

fn one_head(level: Energy) -> Division {
  Division.choose([level, 0, 0, 0]) else panic("that level can be matched")
}

test "other settings under a number that's been used are stale" {
  var controller = Controller()
  expect controller.set(5, :matched, one_head(100_000), at(0)) is :fresh(_)
  expect controller.set(5, :matched, one_head(100_000), at(0)) is :repeated(_)
  expect controller.set(5, :matched, one_head(200_000), at(0)) is :stale
  expect controller.set(5, :free, one_head(100_000), at(0)) is :stale
  expect controller.set(4, :matched, one_head(100_000), at(0)) is :stale
}

test "a repeat of a trigger that was held doesn't fire, even once the pack is ready" {
  var controller = Controller()
  _ = controller.set(1, :matched, one_head(500_000), at(0))
  :fresh(held) = controller.trigger(1, at(499)) else panic("that's a new trigger")
  expect held.flash.verdict == :held(:charging) and held.ready_in == 1
  expect controller.trigger(1, at(500)) == :repeated(held)
  expect controller.trigger(2, at(500)) is :fresh(retake) and retake.flash.verdict == :full
}

test "time that passed under the old settings doesn't charge the pack for the new ones" {
  var controller = Controller()
  _ = controller.set(1, :matched, one_head(100_000), at(0))
  expect controller.set(2, :matched, one_head(500_000), at(60_000)) is :fresh(setup)
    and setup.ready_in == 400
}

test "a request with an earlier time doesn't make any time count twice" {
  var controller = Controller()
  _ = controller.set(1, :matched, one_head(500_000), at(1_000))
  _ = controller.trigger(1, at(0))
  expect controller.pack_at(at(1_100)).charge == 100_000
}
