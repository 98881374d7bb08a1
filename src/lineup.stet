// The packs of a rig, in order: how they take turns at an outlet, and how they fire together.
//
// Each pack keeps the backlog that's ahead of it, so it can be brought up to date without looking
// at the others. That stays right as time passes, but any other change to a pack on a shared outlet
// has to be followed by `seat`.
must not panic

import server/store
import ./bank { Energy, head_count, max_charge }
import ./controller { Conditions, Controller }
import ./ids { PackId, RigId }
import ./pack { Backlog, Obstacle, Verdict, max_rig_size }
import ./quantities { Milliseconds, Watts }

pub type Sharing =
  | shared    // One outlet gives all it can to the first pack that's short of charge.
  | separate  // Each pack has its own.

pub data Lineup { sharing: Sharing = :separate, packs: List<PackId> = [] }
  where can_be_rigged(packs)

pub Lineup is store.Row

pub fn can_be_rigged(packs: [PackId]) -> Bool {
  claim if packs.is_empty() { result }

  packs.size <= max_rig_size and every j in 0..packs.size {
    every i in 0..j { packs[i] != packs[j] }
  }
}

// Whether a pack on a shared outlet waits for just what the pack before it does, and then for that
// pack.
pub spec fn is_next(member: Controller, before: Controller) -> Bool {
  member.pack.backlog == before.pack.backlog + before.pack.shortfall()
}

// Brings a rig's packs up to date as things stood, and then gives each its place in the rig.
pub fn seat(edit members: [Controller], rig: RigId, sharing: Sharing, conditions: Conditions) {
  proved require members.size <= max_rig_size
  claim every i in 0..members.size { members[i].is_rested((old members)[i], conditions) }
  claim every i in 0..members.size { is_seated(members, i, rig, sharing) }

  var backlog: Backlog = 0
  for index in 0..members.size {
    invariant backlog
      == if sharing is :shared and index > 0 {
        members[index - 1].pack.backlog + members[index - 1].pack.shortfall()
      } else {
        0
      }

    members[index].move_to(rig, backlog, conditions)
    if sharing is :shared { backlog += members[index].pack.shortfall() }
  }
}

pub spec fn is_seated(members: [Controller], index: Int, rig: RigId, sharing: Sharing) -> Bool {
  0 <= index < members.size
    and members[index].rig == rig
    and if sharing is :shared and index > 0 {
      is_next(members[index], members[index - 1])
    } else {
      members[index].pack.backlog == 0
    }
}

// How long until all of these packs can give their set levels.
pub fn ready_in(members: [Controller], conditions: Conditions) -> Milliseconds {
  claim every member in members {
    member.pack_at(conditions).ready_in(conditions.limit) <= result
  }

  claim result == 0 or any member in members {
    member.pack_at(conditions).ready_in(conditions.limit) == result
  }

  members.map(member => member.pack_at(conditions).ready_in(conditions.limit)).max() else 0
}

// What a rig's packs gave, in the rig's order.
pub data Light { verdict: Verdict, outputs: List<[Energy; head_count]> }

// Whether this is the light that a SHOOT is due from these packs.
pub spec fn Light.is_due_from(self, members: [Controller], conditions: Conditions) -> Bool {
  is_off = every member in members { member.pack_at(conditions).is_off() }
  is_ready = every member in members { member.pack_at(conditions).is_ready() }
  is_hot = any member in members { member.pack_at(conditions).has_hot_head() }
  is_true = match @verdict {
    :full => is_ready and not is_off
    :weak(_) => false
    :held(:off) => is_off
    :held(:hot) => is_hot
    :held(:charging) => not is_ready and not is_hot
  }

  is_true and @outputs.size == members.size and every i in 0..members.size {
    every head in 0..head_count {
      @outputs[i][head] == if @verdict is :full { members[i].pack.division.output(head) } else { 0 }
    }
  }
}

// Fires all of these packs at their set levels, or none of them.
pub fn fire_together(edit members: [Controller], conditions: Conditions) -> Light {
  claim result.is_due_from(old members, conditions)
  claim result.outputs.size == members.size
  claim every i in 0..members.size {
    members[i].follows((old members)[i], conditions, result.outputs[i])
  }

  if obstacle(members, conditions) is some(cause) {
    for edit member in members { member.catch_up(conditions) }
    return Light { verdict: :held(cause), outputs: List.filled(members.size, [0; head_count]) }
  }

  var outputs = List<[Energy; head_count]>()
  for index in 0..members.size {
    invariant outputs.size == index
    invariant every i in index..members.size { identical(members[i], (old members)[i]) }

    outputs.push(members[index].fire_for_rig(conditions))
  }

  Light { verdict: :full, outputs }
}

// A pack with every head off holds nothing up, unless they all are.
fn obstacle(members: [Controller], conditions: Conditions) -> Obstacle? {
  causes = members.map(member => member.pack_at(conditions).obstacle())
  if causes.all(cause => cause == :off) { return :off }
  if causes.has(:hot) { :hot } else if causes.has(:charging) { :charging } else { none }
}
