// Why no pack is in two rigs, and why packs that share an outlet don't beat its limit.
// `State.rules` proves that every change keeps `is_valid`.
part of state

// Rigs and packs agree on who is where, and each pack waits for just those before it.
spec fn State.is_valid(self) -> Bool {
  every id: RigId { @is_in_order(id) } and every id: PackId {
    match @controller(id).rig {
      some(rig) => @rig(rig).lineup.packs.has(id)
      none => @controller(id).pack.backlog == 0
    }
  }
}

spec fn State.is_in_order(self, id: RigId) -> Bool {
  every index in 0..@rig(id).lineup.packs.size { @is_in_place(id, index) }
}

spec fn State.is_in_place(self, id: RigId, index: Int) -> Bool {
  lineup = @rig(id).lineup
  if not (0 <= index < lineup.packs.size) { return false }

  member = @controller(lineup.packs[index])
  member.rig == id
    and if lineup.sharing is :shared and index > 0 {
      is_next(member, @controller(lineup.packs[index - 1]))
        and member.updated_at == @controller(lineup.packs[0]).updated_at
    } else {
      member.pack.backlog == 0
    }
}

// This covers a new server, and data that was saved before there were rigs.
pub proof fn valid_without_rigs(state: State) {
  require every id: RigId { state.rigs.row(id) is none }
  require every id: PackId {
    state.controller(id).rig is none and state.controller(id).pack.backlog == 0
  }

  claim state.is_valid()
}

pub proof fn new_state_is_valid() { claim State {}.is_valid() }

pub proof fn no_pack_is_in_two_rigs(state: State, id: PackId, a: RigId, b: RigId) {
  require state.is_valid(), state.rig(a).lineup.packs.has(id), state.rig(b).lineup.packs.has(id)
  claim a == b and state.controller(id).rig == a
}

// By any time, the packs on a shared outlet have gained all that it could give, unless they needed
// less, and no more.
pub proof fn shared_outlet_gives_its_limit(state: State, id: RigId, now: Milliseconds) {
  spec lineup = state.rig(id).lineup
  spec conditions = state.conditions(now)

  require state.is_valid(), lineup.sharing is :shared, lineup.packs.size > 0

  spec time = max(now - state.controller(lineup.packs[0]).updated_at, 0)
  claim lineup.packs.sum(pack => state.controller(pack).gain(conditions))
    == min(state.limit() * time, lineup.packs.sum(pack => state.controller(pack).pack.shortfall()))

  turns_add_up(state, id, now, lineup.packs.size - 1)
}

proof fn turns_add_up(state: State, id: RigId, now: Milliseconds, last: Int) {
  spec packs = state.rig(id).lineup.packs
  spec conditions = state.conditions(now)

  require state.is_in_order(id), state.rig(id).lineup.sharing is :shared, 0 <= last < packs.size
  decreases last

  spec member = state.controller(packs[last])
  spec needed = member.pack.backlog + member.pack.shortfall()
  claim packs[..last + 1].sum(pack => state.controller(pack).pack.shortfall()) == needed
  claim packs[..last + 1].sum(pack => state.controller(pack).gain(conditions))
    == min(state.controller(packs[0]).supply(conditions), needed)

  prove state.is_in_place(id, last)
  if last > 0 { turns_add_up(state, id, now, last - 1) }
}

// A change keeps the state valid if it puts one rig in order, takes no pack from another, and frees
// the packs that it drops.
proof fn reseating_keeps_valid(before: State, after: State, id: RigId) {
  require before.is_valid(), after.is_in_order(id)
  require every other: RigId {
    other == id or after.rig(other).lineup == before.rig(other).lineup
  }

  require every pack: PackId {
    if after.rig(id).lineup.packs.has(pack) {
      before.controller(pack).rig is none or before.controller(pack).rig == id
    } else if before.rig(id).lineup.packs.has(pack) {
      after.controller(pack).rig is none and after.controller(pack).pack.backlog == 0
    } else {
      identical(after.controller(pack), before.controller(pack))
    }
  }

  claim after.is_valid()

  prove every other: RigId {
    every index in 0..after.rig(other).lineup.packs.size {
      other == id or (before.is_in_place(other, index) and after.is_in_place(other, index))
    }
  }
}

// A pack's turn depends only on the packs before it, so a change to that pack doesn't move it.
proof fn own_turn_stays(before: State, after: State, id: RigId, index: Int, now: Milliseconds) {
  spec lineup = before.rig(id).lineup
  spec conditions = before.conditions(now)

  require before.is_in_order(id), after.is_in_order(id), after.rig(id).lineup == lineup
  require 0 <= index < lineup.packs.size
  require every i in 0..index {
    after.controller(lineup.packs[i]).is_rested(before.controller(lineup.packs[i]), conditions)
  }

  decreases index

  spec was = before.controller(lineup.packs[index])
  claim after.controller(lineup.packs[index]).pack.backlog
    == max(was.pack.backlog - was.supply(conditions), 0)

  if index > 0 { own_turn_stays(before, after, id, index - 1, now) }
}
