// The packs of a rig, in order, and how they take turns at an outlet.
//
// Each pack keeps the backlog that's ahead of it, so it can be brought up to date without looking
// at the others. That stays right as time passes, but any other change to a pack on a shared outlet
// has to be followed by `seat`.
must not panic

import server/store
import ./controller { Conditions, Controller, PackId, RigId }
import ./pack { Backlog, max_rig_size }
import ./quantities { Milliseconds, Watts }

pub type Sharing =
  | shared    // One outlet gives all it can to the first pack that's short of charge.
  | separate  // Each pack has its own.

pub data Lineup { sharing: Sharing = :separate, packs: List<PackId> = [] }
  where can_be_rigged(packs)

pub Lineup is store.Row

pub fn can_be_rigged(packs: [PackId]) -> Bool {
  packs.size <= max_rig_size and every j in 0..packs.size {
    every i in 0..j { packs[i] != packs[j] }
  }
}

// Brings a rig's packs up to date as things stood, and then gives each its place in the rig.
pub fn seat(edit members: [Controller], rig: RigId, sharing: Sharing, conditions: Conditions) {
  proved require members.size <= max_rig_size

  var backlog: Backlog = 0
  for edit member in members {
    member.move_to(rig, backlog, conditions)
    if sharing is :shared { backlog += member.pack.shortfall() }
  }
}

// How long until all of these packs can give their set levels.
pub fn ready_in(members: [Controller], conditions: Conditions) -> Milliseconds {
  members.map(member => member.pack_at(conditions).ready_in(conditions.outlet)).max() else 0
}
