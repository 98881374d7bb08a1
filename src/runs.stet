// The harm that no run of requests can do to a pack or a rig, however long it is, and in whatever
// order its numbers and times come. The server doesn't use this module. Each function makes such a
// run, and is proved always to return true.
must not panic

import ./bank { Energy, HeadIndex, head_count }
import ./controller { Conditions, Controller, Number, RigId }
import ./division { Division }
import ./lineup { Lineup, fire_together, ready_in }
import ./pack { Backlog, Mode }
import ./quantities { Milliseconds, Watts }
import ./rig { Rig }

pub type Action =
  | set(Number, Mode, Division)
  | trigger(Number)
  | catch_up
  | move(RigId?, Backlog)
  | shoot

pub data Event { action: Action, conditions: Conditions }

// Returns the light that each head gave.
fn play(edit controller: Controller, event: Event) -> [Energy; head_count] {
  match event.action {
    :set(number, mode, division) => _ = controller.set(number, mode, division, event.conditions)
    :catch_up => controller.catch_up(event.conditions)
    :move(rig, backlog) => controller.move_to(rig, backlog, event.conditions)
    :shoot => if controller.pack_at(event.conditions).obstacle() is none {
      return controller.fire_for_rig(event.conditions)
    }
    :trigger(number) => if controller.trigger(number, event.conditions) is :fresh(shot) {
      return shot.flash.outputs
    }
  }

  [0; head_count]
}

// Whatever comes between a trigger and its copy, the copy fires nothing, and is never told of a
// flash other than the one that happened.
pub fn copy_is_harmless(
  take controller: Controller,
  number: Number,
  first: Conditions,
  between: [Event],
  again: Conditions,
) -> Bool {
  claim result

  :fresh(shot) = controller.trigger(number, first) else return true
  for event in between {
    invariant controller.last_trigger >= number
    invariant every kept in controller.shots { kept.number != number or kept == shot }

    _ = play(edit controller, event)
  }

  match controller.trigger(number, again) {
    :fresh(_) | :taken => false
    :repeated(answer) => answer == shot
    :stale => true
  }
}

// A head that has reached 12,000 J gives no light for the next minute, which is how long 100 W
// takes to remove 6,000 J. One that's hotter, or partway through its wait, gives none until it's at
// 6,000 J.
pub fn hot_head_stays_dark(take controller: Controller, head: HeadIndex, events: [Event]) -> Bool {
  claim result

  heat = controller.pack.heads[head].heat
  if heat < 12_000_000 and not controller.pack.heads[head].is_overheated { return true }

  start = controller.updated_at
  for event in events {
    invariant controller.updated_at >= start and controller.pack.heads[head].is_overheated
    invariant controller.pack.heads[head].heat == heat - 100 * (controller.updated_at - start)

    has_cooled = heat - 100 * (event.conditions.now - start) <= 6_000_000
    if has_cooled { break }
    if play(edit controller, event)[head] > 0 { return false }
  }

  true
}

// By any time, a pack has given no more light than the charge that it began with, and what its
// outlet could supply since.
pub fn light_is_paid_for(
  take controller: Controller,
  outlet: Watts,
  end: Milliseconds,
  events: [Event],
) -> Bool {
  require end >= controller.updated_at
  claim result

  start = controller.updated_at
  charge = controller.pack.charge
  var light = 0
  for event in events {
    invariant start <= controller.updated_at <= end
    invariant light + controller.pack.charge <= charge + outlet * (controller.updated_at - start)

    if event.conditions.now > end or event.conditions.outlet != outlet { break }
    spec was = controller
    given = play(edit controller, event).sum()
    prove controller.pack.charge + given
      <= was.pack.charge + outlet * (controller.updated_at - was.updated_at)
    light += given
  }

  light <= charge + outlet * (end - start)
}

// A RIG if it has a lineup, and otherwise a SHOOT. The packs may be in any state.
pub data RigEvent {
  number: Number,
  lineup: Lineup?,
  members: List<Controller>,
  conditions: Conditions,
}

// However a rig is changed or fired between a SHOOT and its copy, the copy fires nothing, and is
// never told of a frame other than the one that happened.
pub fn copy_of_shoot_is_harmless(
  take rig: Rig,
  id: RigId,
  first: RigEvent,
  between: [RigEvent],
  again: RigEvent,
) -> Bool {
  claim result

  var members = first.members
  if members.size != rig.lineup.packs.size { return true }
  :fresh(volley) = rig.shoot(id, first.number, edit members, first.conditions) else return true
  for event in between {
    invariant rig.last_shoot >= first.number
    invariant every kept in rig.volleys { kept.number != first.number or kept == volley }

    members = event.members
    if members.size != (event.lineup else rig.lineup).packs.size { continue }
    if event.lineup is some(lineup) {
      _ = rig.arrange(id, event.number, lineup, edit members, event.conditions)
    } else {
      _ = rig.shoot(id, event.number, edit members, event.conditions)
    }
  }

  members = again.members
  if members.size != rig.lineup.packs.size { return true }
  match rig.shoot(id, first.number, edit members, again.conditions) {
    :fresh(_) | :taken => false
    :repeated(answer) => answer == volley and members == again.members
    :stale => members == again.members
  }
}

// After a change, a rig that's left alone is held for just as long as it said.
pub fn wait_is_exact(
  take members: List<Controller>,
  change: Conditions,
  now: Milliseconds,
) -> Bool {
  require now >= change.now and members.all(member => member.updated_at == change.now)
  claim result

  has_waited = now - change.now >= ready_in(members, change)
  light = fire_together(edit members, Conditions { ..change, now })
  has_waited == (light.verdict is :full | :held(:off))
}
