// A rig's numbers. It's reached through the state, which hands it its packs.
import ./state { rigged, shared }

test "a pack in another rig is taken, which changes nothing and leaves the number free" {
  var state = rigged()
  expect state.arrange(2, 1, shared([3, 2]), 100) is :taken
  expect state.latest_update() == 0 and state.controller(3).rig is none
  expect state.arrange(2, 1, shared([3]), 100) is :fresh(_)
}

test "a number that isn't new is a repeat or stale, and never taken" {
  var state = rigged()
  :fresh(first) = state.arrange(2, 5, shared([3, 4]), 0) else panic("those packs are free")
  expect state.arrange(2, 5, shared([3, 4]), 100) == :repeated(first)
  expect state.arrange(2, 5, Lineup { sharing: :separate, packs: [3, 4] }, 100) == :stale
  expect state.arrange(2, 5, each(shared([4, 3]), shared([1]), Lineup {}), 100) == :stale
  expect state.arrange(2, 4, each(shared([3, 4]), shared([1])), 100) == :stale
}

test "a rig remembers its latest 32 SHOOTs, even once it's emptied" {
  var state = rigged()
  :fresh(first) = state.shoot(1, 1, 4_000) else panic("that's a new number")
  expect first.light.verdict == :full
  _ = state.arrange(1, 2, Lineup {}, 4_000)
  for number in 2..=32 { expect state.shoot(1, number, 4_000) is :fresh(_) }

  expect state.shoot(1, 1, 9_000) == :repeated(first)
  expect state.shoot(1, 40, 9_000) is :fresh(_)
  expect state.shoot(1, each(1, 39), 9_000) == :stale
  expect state.latest_update() == 9_000
}
