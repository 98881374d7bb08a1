import ./helpers { at, one_head }

test "a trigger that was overtaken by a later one is stale" {
  var controller = Controller()
  expect controller.trigger(5, at(0)) is :fresh(_)
  expect controller.trigger(4, at(0)) is :stale
  expect controller.trigger(5, at(0)) is :repeated(_)
}

test "the latest 32 answers are remembered, and an older trigger is stale" {
  var controller = Controller()
  for number in 1..=33 { expect controller.trigger(number, at(0)) is :fresh(_) }

  expect controller.trigger(1, at(0)) is :stale
  expect controller.trigger(2, at(0)) is :repeated(answer) and answer.number == 2
}

test "other settings under a number that's been used are stale" {
  var controller = Controller()
  expect controller.set(5, :matched, one_head(100_000), at(0)) is :fresh(_)
  expect controller.set(5, :matched, one_head(100_000), at(0)) is :repeated(_)
  expect controller.set(5, :matched, one_head(200_000), at(0)) is :stale
  expect controller.set(5, :free, one_head(100_000), at(0)) is :stale
  expect controller.set(4, :matched, one_head(100_000), at(0)) is :stale
}

test "a repeat of a trigger that was held doesn't fire, even once the pack is ready" {
  var controller = Controller()
  _ = controller.set(1, :matched, one_head(500_000), at(0))
  :fresh(held) = controller.trigger(1, at(499)) else panic("that's a new trigger")
  expect held.flash.verdict == :held(:charging) and held.ready_in == 1
  expect controller.trigger(1, at(500)) == :repeated(held)
  expect controller.trigger(2, at(500)) is :fresh(retake) and retake.flash.verdict == :full
}

test "a repeat reports the flash that happened, though the settings have changed since" {
  var controller = Controller()
  _ = controller.set(1, :free, one_head(500_000), at(0))
  :fresh(weak) = controller.trigger(1, at(250)) else panic("that's a new trigger")
  expect weak.flash == Flash { verdict: :weak(:charging), outputs: [250_000, 0, 0, 0] }

  _ = controller.set(2, :matched, one_head(100_000), at(300))
  :fresh(full) = controller.trigger(3, at(400)) else panic("that's a new trigger")
  expect full.flash == Flash { verdict: :full, outputs: [100_000, 0, 0, 0] }

  expect controller.trigger(1, at(900)) == :repeated(weak)
  expect controller.trigger(2, at(900)) == :stale
  expect controller.trigger(3, at(900)) == :repeated(full)
}

test "triggers that are held don't shorten a hot head's wait, though the bank is full" {
  var controller = Controller()
  _ = controller.set(1, each(Mode.all), one_head(2_000_000), at(0))
  for number in 1..=7 { _ = controller.trigger(number, at(2_000 * number)) }

  // The seventh flash, at 14 s, left 12,800 J of heat, which takes 68 s to fall to 6,000.
  for index, now in [20_000, 20_001, 81_999] {
    expect controller.trigger(8 + index, at(now)) is :fresh(answer)
      and answer.flash.verdict == :held(:hot)
      and answer.ready_in == 82_000 - now
  }

  expect controller.trigger(11, at(82_000)) is :fresh(retake) and retake.flash.verdict == :full
}

test "time that passed under the old settings doesn't charge the pack for the new ones" {
  var controller = Controller()
  _ = controller.set(1, :matched, one_head(100_000), at(0))
  expect controller.set(2, :matched, one_head(500_000), at(60_000)) is :fresh(answer)
    and answer.ready_in == 400
}

test "a request with an earlier time doesn't make any time count twice" {
  var controller = Controller()
  _ = controller.set(1, :matched, one_head(500_000), at(1_000))
  _ = controller.trigger(1, at(0))
  expect controller.pack_at(at(1_100)).charge == 100_000
}

test "only the latest SWAP can be repeated, with the same head, and it doesn't swap back" {
  var controller = Controller()
  _ = controller.set(9, :matched, one_head(500_000), at(0))
  _ = controller.trigger(9, at(500))
  _ = controller.swap(2, 3, at(500))
  :fresh(first) = controller.swap(5, 0, at(600)) else panic("SWAPs have numbers of their own")
  expect first.ready_in == 400 and controller.pack.spare.heat == 490_000

  swapped = copy controller
  expect controller.swap(5, 0, at(700)) == :repeated(first)
  expect controller.swap(5, 1, at(700)) == :stale
  expect controller.swap(each(2, 4), each(0, 3), at(700)) == :stale
  expect controller == swapped
}
