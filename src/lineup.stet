// The packs of a rig, in order: how they take turns at an outlet, and how they fire together.
//
// Each pack keeps the backlog that's ahead of it, so it can be brought up to date without looking
// at the others. That stays right as time passes, but any other change to a pack on a shared outlet
// has to be followed by `seat`.
must not panic

import server/store
import ./bank { Energy, head_count }
import ./controller { Conditions, Controller, PackId, RigId }
import ./pack { Backlog, Obstacle, Verdict, max_rig_size }
import ./quantities { Milliseconds, Watts }

pub type Sharing =
  | shared    // One outlet gives all it can to the first pack that's short of charge.
  | separate  // Each pack has its own.

pub data Lineup { sharing: Sharing = :separate, packs: List<PackId> = [] }
  where can_be_rigged(packs)

pub Lineup is store.Row

pub fn can_be_rigged(packs: [PackId]) -> Bool {
  packs.size <= max_rig_size and every j in 0..packs.size {
    every i in 0..j { packs[i] != packs[j] }
  }
}

// Brings a rig's packs up to date as things stood, and then gives each its place in the rig.
pub fn seat(edit members: [Controller], rig: RigId, sharing: Sharing, conditions: Conditions) {
  proved require members.size <= max_rig_size

  var backlog: Backlog = 0
  for edit member in members {
    member.move_to(rig, backlog, conditions)
    if sharing is :shared { backlog += member.pack.shortfall() }
  }
}

// How long until all of these packs can give their set levels.
pub fn ready_in(members: [Controller], conditions: Conditions) -> Milliseconds {
  members.map(member => member.pack_at(conditions).ready_in(conditions.outlet)).max() else 0
}

// What a rig's packs gave, in the rig's order.
pub data Light { verdict: Verdict, outputs: List<[Energy; head_count]> }

// Fires all of these packs at their set levels, or none of them.
pub fn fire_together(edit members: [Controller], conditions: Conditions) -> Light {
  for edit member in members { member.catch_up(conditions) }

  if obstacle(members) is some(cause) {
    return Light { verdict: :held(cause), outputs: List.filled(members.size, [0; head_count]) }
  }

  var outputs = List<[Energy; head_count]>()
  for edit member in members { outputs.push(member.fire_for_rig()) }

  Light { verdict: :full, outputs }
}

// A pack with every head off holds nothing up, unless they all are.
fn obstacle(members: [Controller]) -> Obstacle? {
  if members.all(member => member.pack.obstacle() == :off) { return :off }
  if members.any(member => member.pack.obstacle() == :hot) { return :hot }
  if members.any(member => member.pack.obstacle() == :charging) { :charging } else { none }
}
