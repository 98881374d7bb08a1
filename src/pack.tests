import ./helpers { divided }

const portrait: division.Levels = [400_000, 200_000, 100_000, 0]

// An empty pack that's set up for a portrait, which takes 700 J.
fn set_up(mode: Mode) -> Pack {
  var pack = Pack()
  _ = pack.set(mode, divided(portrait))
  pack
}

test "a pack whose heads are all off fires nothing" {
  var pack = Pack()
  pack.rest(10_000, 1_000)
  expect pack.fire() == Flash { verdict: :held(:off), outputs: [0; 4] }
}

test "a matched pack holds its fire, and keeps its charge, until the last millisecond" {
  var pack = set_up(:matched)
  expect pack.ready_in(1_000) == 700
  pack.rest(699, 1_000)
  expect pack.fire() == Flash { verdict: :held(:charging), outputs: [0; 4] }
  pack.rest(1, 1_000)
  expect pack.fire() == Flash { verdict: :full, outputs: portrait }
  expect pack.charge == 0
}

test "a free pack fires early, and keeps the ratios" {
  var pack = set_up(:free)
  expect pack.fire().verdict == :held(:charging)
  pack.rest(350, 1_000)
  expect pack.fire() == Flash { verdict: :weak(:charging), outputs: [200_000, 100_000, 50_000, 0] }
}

test "turning down dumps the surplus, and the next frame is right at once" {
  var pack = set_up(each(Mode.all))
  pack.rest(60_000, 1_000)
  expect pack.set(pack.mode, divided([100_000, 50_000, 0, 0])) == 550_000
  expect pack.fire() == Flash { verdict: :full, outputs: [100_000, 50_000, 0, 0] }
}

test "turning up keeps the charge, so only the difference has to be drawn" {
  var pack = set_up(:matched)
  pack.rest(60_000, 1_000)
  expect pack.set(:matched, divided([0, 0, 0, 1_000_000])) == 0
  expect pack.ready_in(1_000) == 300
}

test "a pack waits its turn, and gets what's left of the millisecond in which that comes" {
  var pack = set_up(:matched)
  pack.wait_behind(100_400)
  expect pack.ready_in(1_000) == 801
  pack.rest(100, 1_000)
  expect pack.charge == 0 and pack.ready_in(1_000) == 701
  pack.rest(1, 1_000)
  expect pack.charge == 600 and pack.ready_in(1_000) == 700
}

test "a full pack doesn't wait for others, until it has fired" {
  var pack = set_up(:matched)
  pack.rest(700, 1_000)
  pack.wait_behind(500_000)
  expect pack.ready_in(1_000) == 0
  expect pack.fire().verdict == :full
  expect pack.ready_in(1_000) == 1_200
}

// A charged pack whose first head has just overheated. It's set to 2,000 J, and the second to 100.
fn overheated(mode: Mode) -> Pack {
  var pack = Pack()
  _ = pack.set(mode, divided([2_000_000, 100_000, 0, 0]))
  pack.rest(1_000, 2_100)
  for _ in 0..7 {
    expect pack.fire().verdict == :full
    pack.rest(1_000, 2_100)
  }

  pack
}

test "one overheated head holds a matched pack, until it has cooled" {
  var pack = overheated(:matched)
  expect pack.fire() == Flash { verdict: :held(:hot), outputs: [0; 4] }
  expect pack.ready_in(2_100) == 73_000
  pack.rest(73_000, 2_100)
  expect pack.fire().verdict == :full
}

test "a free pack fires without its overheated head, whose charge doesn't go to the others" {
  var pack = overheated(:free)
  expect pack.fire() == Flash { verdict: :weak(:hot), outputs: [0, 100_000, 0, 0] }
  expect pack.charge == 2_000_000
}

test "turning an overheated head off lets the others fire, but doesn't cool it" {
  var pack = overheated(:matched)
  _ = pack.set(:matched, divided([0, 100_000, 0, 0]))
  expect pack.fire().verdict == :full
  _ = pack.set(:matched, divided([1_000, 0, 0, 0]))
  pack.rest(1_000, 2_100)
  expect pack.fire().verdict == :held(:hot)
}

test "the spare fires at once in an overheated head's place, and at its level" {
  var pack = overheated(each(Mode.all))
  pack.swap(0)
  expect pack.ready_in(2_100) == 0
  expect pack.fire() == Flash { verdict: :full, outputs: [2_000_000, 100_000, 0, 0] }
  expect pack.heads[0].heat == 2_000_000 and pack.spare.heat == 13_300_000
}

test "a head that's swapped back in while it's overheated has to finish cooling, at any place" {
  var pack = overheated(:matched)
  pack.swap(0)
  pack.rest(72_999, 2_100)
  pack.swap(each(0, 1))
  expect pack.fire() == Flash { verdict: :held(:hot), outputs: [0; 4] }
  expect pack.ready_in(2_100) == 1
  pack.rest(1, 2_100)
  expect pack.fire().verdict == :full
}

test "a head that has cooled enough as the spare goes back in ready, with the heat that's left" {
  var pack = overheated(:matched)
  pack.swap(0)
  pack.rest(73_000, 2_100)
  pack.swap(1)
  expect pack.heads[1].heat == 6_000_000
  expect pack.fire().verdict == :full
}

test "a spare that's warm, but never overheated, goes in ready" {
  var pack = Pack()
  _ = pack.set(:matched, divided([2_000_000, 0, 0, 0]))
  for _ in 0..6 {
    pack.rest(1_000, 2_000)
    _ = pack.fire()
  }

  pack.rest(1_000, 2_000)
  for _ in 0..2 { pack.swap(0) }
  expect pack.heads[0].heat == 11_400_000
  expect pack.fire().verdict == :full
}

test "an overheated head that's moved to a place that's off holds nothing up" {
  var pack = overheated(:matched)
  pack.swap(0)
  pack.swap(3)
  expect pack.heads[3].is_overheated
  expect pack.fire().verdict == :full
}
