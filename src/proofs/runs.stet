// The harm that no run of requests can do to a pack or a rig, however long it is, and in whatever
// order its numbers and times come. The server doesn't use this module. Each function makes such a
// run, and is proved always to return true.
must not panic

import ../bank { Energy, HeadIndex, head_count }
import ../controller { Conditions, Controller }
import ../division { Division }
import ../head { Head }
import ../ids { RigId }
import ../lineup { Lineup, fire_together, ready_in }
import ../numbering { Number }
import ../pack { Backlog, Mode, Pack, spare_place }
import ../quantities { Milliseconds, Watts }
import ../rig { Rig }

pub type Action =
  | set(Number, Mode, Division)
  | trigger(Number)
  | swap(Number, HeadIndex)
  | catch_up
  | move(RigId?, Backlog)
  | shoot

pub data Event { action: Action, conditions: Conditions }

// Returns the light that each head gave.
fn play(edit controller: Controller, event: Event) -> [Energy; head_count] {
  // This is one step of `light_is_paid_for`.
  claim controller.pack.charge + result.sum()
    <= old controller.pack.charge
      + event.conditions.limit * (controller.updated_at - old controller.updated_at)

  match event.action {
    :set(number, mode, division) => _ = controller.set(number, mode, division, event.conditions)
    :swap(number, place) => _ = controller.swap(number, place, event.conditions)
    :catch_up => controller.catch_up(event.conditions)
    :move(rig, backlog) => controller.move_to(rig, backlog, event.conditions)
    :shoot => if controller.pack_at(event.conditions).obstacle() is none {
      return controller.fire_for_rig(event.conditions)
    }
    :trigger(number) => if controller.trigger(number, event.conditions) is :fresh(answer) {
      return answer.flash.outputs
    }
  }

  [0; head_count]
}

// Whatever comes between a trigger and its copy, the copy fires nothing, and is never told of a
// flash other than the one that happened.
pub fn copy_is_harmless(
  take controller: Controller,
  number: Number,
  first: Conditions,
  between: [Event],
  again: Conditions,
) -> Bool {
  claim result

  :fresh(original) = controller.trigger(number, first) else return true
  for event in between {
    invariant controller.last_trigger >= number
    invariant every kept in controller.fire_answers { kept.number != number or kept == original }

    _ = play(edit controller, event)
  }

  match controller.trigger(number, again) {
    :fresh(_) | :taken => false
    :repeated(answer) => answer == original
    :stale => true
  }
}

// Whatever comes between a SWAP and its copy, the copy changes nothing, and is never given an
// answer other than the first.
pub fn copy_of_swap_is_harmless(
  take controller: Controller,
  number: Number,
  place: HeadIndex,
  first: Conditions,
  between: [Event],
  again: Conditions,
) -> Bool {
  claim result

  :fresh(original) = controller.swap(number, place, first) else return true
  for event in between {
    invariant controller.last_swap() > number or controller.swap_answer == original

    _ = play(edit controller, event)
  }

  before = copy controller
  match controller.swap(number, place, again) {
    :fresh(_) | :taken => false
    :repeated(answer) => answer == original and controller == before
    :stale => controller.last_swap() > number and controller == before
  }
}

// Unless one of the two heads is overheated, the next child gets the very frame that they would
// have had without the SWAP, whenever it's taken.
pub fn swap_leaves_the_light_alone(
  take unswapped: Controller,
  number: Number,
  place: HeadIndex,
  at_swap: Conditions,
  now: Milliseconds,
) -> Bool {
  require now >= at_swap.now
  claim result

  at_frame = Conditions { ..at_swap, now }
  var swapped = copy unswapped
  _ = swapped.swap(number, place, at_swap)
  var with_swap = swapped.pack_at(at_frame), without = unswapped.pack_at(at_frame)
  if without.spare.is_overheated or without.heads[place].is_overheated { return true }

  // The heads that stay cool just as far in two stretches as in one.
  prove every head in 0..head_count {
    head == place
      or with_swap.heads[head].follows(
        unswapped.pack.heads[head],
        max(now - unswapped.updated_at, 0),
        0,
      )
  }

  fire_alike(edit with_swap, edit without)
}

// Heat doesn't dim a head, so long as it isn't overheated.
fn fire_alike(edit one: Pack, edit other: Pack) -> Bool {
  proved require one.mode == other.mode and one.division == other.division
  proved require one.charge == other.charge
  proved require every head in 0..head_count {
    one.heads[head].is_overheated == other.heads[head].is_overheated
  }

  claim result

  prove one.obstacle() == other.obstacle()
  one.fire().outputs == other.fire().outputs
}

// A spare that's swapped into a pack which is otherwise ready holds its frames for just the wait
// that the spare had, and then lets it give its set levels.
pub fn spare_waits_as_it_said(
  take controller: Controller,
  number: Number,
  place: HeadIndex,
  at_swap: Conditions,
  now: Milliseconds,
) -> Bool {
  require now >= at_swap.now >= controller.updated_at
  claim result

  before = controller.pack_at(at_swap)
  if before.obstacle() is not none or before.division.levels[place] == 0 { return true }
  if controller.swap(number, place, at_swap) is not :fresh(_) { return true }

  var pack = controller.pack_at(Conditions { ..at_swap, now })
  flash = pack.fire()
  if now - at_swap.now < before.spare.ready_in() {
    flash.outputs[place] == 0
  } else {
    flash.verdict is :full
  }
}

pub type Place = Int where 0 <= it <= spare_place

fn head_in(controller: Controller, place: Place) -> Head {
  if place == spare_place { controller.pack.spare } else { controller.pack.heads[place] }
}

// A head that has reached 12,000 J gives no light for the next minute, which is how long 100 W
// takes to remove 6,000 J. One that's hotter, or partway through its wait, gives none until it's at
// 6,000 J. That's so wherever it begins, and however it's swapped around.
pub fn hot_head_stays_dark(
  take controller: Controller,
  first_place: Place,
  events: [Event],
) -> Bool {
  claim result

  heat = head_in(controller, first_place).heat
  if heat < 12_000_000 and not head_in(controller, first_place).is_overheated { return true }

  start = controller.updated_at
  var place: Place = first_place
  for event in events {
    invariant controller.updated_at >= start and head_in(controller, place).is_overheated
    invariant head_in(controller, place).heat == heat - 100 * (controller.updated_at - start)

    has_cooled = heat - 100 * (event.conditions.now - start) <= 6_000_000
    if has_cooled { break }
    if event.action is :swap(number, swapped) and number > controller.last_swap() {
      if place == swapped { place = spare_place } else if place == spare_place { place = swapped }
    }

    light = play(edit controller, event)
    if place != spare_place and light[place] > 0 { return false }
  }

  true
}

// By any time, a pack has given no more light than the charge that it began with, and what its
// outlet could supply since.
pub fn light_is_paid_for(
  take controller: Controller,
  limit: Watts,
  end: Milliseconds,
  events: [Event],
) -> Bool {
  require end >= controller.updated_at
  claim result

  start = controller.updated_at
  charge = controller.pack.charge
  var light = 0
  for event in events {
    invariant start <= controller.updated_at <= end
    invariant light + controller.pack.charge <= charge + limit * (controller.updated_at - start)

    if event.conditions.now > end or event.conditions.limit != limit { break }
    given = play(edit controller, event).sum()
    light += given
  }

  light <= charge + limit * (end - start)
}

// A RIG if it has a lineup, and otherwise a SHOOT. The packs may be in any state.
pub data RigEvent {
  number: Number,
  lineup: Lineup?,
  members: List<Controller>,
  conditions: Conditions,
}

// However a rig is changed or fired between a SHOOT and its copy, the copy fires nothing, and is
// never told of a frame other than the one that happened.
pub fn copy_of_shoot_is_harmless(
  take rig: Rig,
  id: RigId,
  first: RigEvent,
  between: [RigEvent],
  again: RigEvent,
) -> Bool {
  claim result

  var members = first.members
  if members.size != rig.lineup.packs.size { return true }
  :fresh(original) = rig.shoot(id, first.number, edit members, first.conditions) else return true
  for event in between {
    invariant rig.last_shoot >= first.number
    invariant every kept in rig.shoot_answers { kept.number != first.number or kept == original }

    members = event.members
    if members.size != (event.lineup else rig.lineup).packs.size { continue }
    if event.lineup is some(lineup) {
      _ = rig.arrange(id, event.number, lineup, edit members, event.conditions)
    } else {
      _ = rig.shoot(id, event.number, edit members, event.conditions)
    }
  }

  members = again.members
  if members.size != rig.lineup.packs.size { return true }
  match rig.shoot(id, first.number, edit members, again.conditions) {
    :fresh(_) | :taken => false
    :repeated(answer) => answer == original and members == again.members
    :stale => members == again.members
  }
}

// After a change, a rig that's left alone is held for just as long as it said.
pub fn wait_is_exact(
  take members: List<Controller>,
  change: Conditions,
  now: Milliseconds,
) -> Bool {
  require now >= change.now and members.all(member => member.updated_at == change.now)
  claim result

  has_waited = now - change.now >= ready_in(members, change)
  light = fire_together(edit members, Conditions { ..change, now })
  has_waited == (light.verdict is :full | :held(:off))
}
