import ./bank { Energy }
import ./helpers { at, one_head }

// An empty pack with one head on.
fn set_to(level: Energy) -> Controller {
  var controller = Controller()
  _ = controller.set(1, :matched, one_head(level), at(0))
  controller
}

fn charges(members: [Controller], now: Milliseconds) -> List<Int> {
  members.map(member => Int(member.pack_at(at(now)).charge))
}

test "a shared outlet fills the packs in order, and loses nothing in between" {
  var members = [set_to(100_400), Controller(), set_to(300_000), set_to(200_000)]
  seat(edit members, 1, :shared, at(0))
  expect charges(members, 100) == [100_000, 0, 0, 0]
  expect charges(members, 101) == [100_400, 0, 600, 0]
  expect charges(members, 500) == [100_400, 0, 300_000, 99_600]
  expect ready_in(members, at(500)) == 101
}

test "separate outlets fill the packs at once" {
  var members = [set_to(100_000), set_to(300_000)]
  seat(edit members, 1, :separate, at(0))
  expect charges(members, 150) == [100_000, 150_000]
  expect ready_in(members, at(150)) == 150
}

test "time before a change of outlets counts as things stood" {
  var members = [set_to(300_000), set_to(300_000)]
  seat(edit members, 1, :shared, at(100))
  expect charges(members, 200) == [200_000, 100_000]
  seat(edit members, 1, :separate, at(200))
  expect charges(members, 250) == [250_000, 150_000]
}

expect ready_in([], at(0)) == 0
expect can_be_rigged([8, 7, 6, 5, 4, 3, 2, 1])
expect not can_be_rigged([9, 8, 7, 6, 5, 4, 3, 2, 1])
expect not can_be_rigged([3, 2, 3])

test "one pack that's short holds them all, and they keep their charge" {
  var members = [set_to(100_000), Controller(), set_to(300_000)]
  expect fire_together(edit members, at(299))
    == Light { verdict: :held(:charging), outputs: [[0; 4], [0; 4], [0; 4]] }
  expect fire_together(edit members, at(300))
    == Light { verdict: :full, outputs: [[100_000, 0, 0, 0], [0; 4], [300_000, 0, 0, 0]] }
}

test "a hot head is the reason, even behind a pack that's charging" {
  var hot = set_to(2_000_000)
  for number in 1..=7 { _ = hot.trigger(number, at(2_000 * number)) }
  var short = set_to(100_000)
  _ = short.trigger(1, at(20_000))

  var members = [short, hot]
  expect fire_together(edit members, at(20_000)).verdict == :held(:hot)
}

test "a rig with no head on is off" {
  var members = List.filled(each(0, 1, 2), Controller())
  expect fire_together(edit members, at(0)).verdict == :held(:off)
}
