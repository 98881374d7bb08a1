// What's saved, and how to look a pack or a rig up in it. The files in state/ have the changes that
// requests and restarts make to it, and the rules that every change has to follow.
part state/packs, state/rigs, state/restarts, state/rules, proofs/seating

import server/saved_state
import server/store
import ./bank { Energy, HeadIndex, head_count }
import ./controller {
  Conditions, Controller, FireAnswer, SetAnswer, SwapAnswer, no_time_changes_nothing,
}
import ./division { Division }
import ./head { Head }
import ./ids { PackId, RigId, pack_count, rig_count }
import ./lineup { Lineup, is_next, seat }
import ./numbering { Handled, Number }
import ./pack { Mode }
import ./quantities { Milliseconds, Watts }
import ./rig { Rig, RigAnswer, ShootAnswer, starting_conditions }

// The outlets' limit, or 0 if none has been saved. It isn't a `Watts?`, since the store won't read
// a saved `Watts` as one.
type SavedWatts = Int where 0 <= it <= 10_000

pub type State {
  // A pack has no row until its first change.
  packs: store.Table<PackId, Controller> = store.Table(max_rows: pack_count),

  // Nor has a rig.
  rigs: store.Table<RigId, Rig> = store.Table(max_rows: rig_count),

  // `saved_limit` and `limit` say what this means.
  saved_watts: SavedWatts = 0,
}

// Saved data still has this field's first name.
pub State is store.Tables { saved_watts as "outlet" }

pub const database = saved_state.Database<State>.new()

// New data has none, and nor has data from a build that didn't save its limit.
pub fn State.saved_limit(self) -> Watts? { Watts.of(@saved_watts) }

// The limit that every pack has charged at since its last change. Until one is saved it's the least
// there is, so that no pack is ready early.
pub fn State.limit(self) -> Watts { @saved_limit() else 1 }

pub fn State.conditions(self, now: Milliseconds) -> Conditions {
  // Other claims call this, so they'd share a slip in it.
  claim result.now == now and result.limit == @limit()

  Conditions { now, limit: @limit() }
}

pub fn State.controller(self, id: PackId) -> Controller { @packs.get(id) else Controller() }

fn State.put(edit self, id: PackId, take controller: Controller) { @packs.put(id, controller) }

pub fn State.rig(self, id: RigId) -> Rig { @rigs.get(id) else Rig() }

pub fn State.members(self, lineup: Lineup) -> List<Controller> {
  claim result.size == lineup.packs.size
  claim every i in 0..result.size { identical(result[i], @controller(lineup.packs[i])) }

  lineup.packs.map(id => @controller(id))
}

fn State.put_members(edit self, lineup: Lineup, members: [Controller]) {
  proved require members.size == lineup.packs.size
  claim every i in 0..members.size { identical(@packs.row(lineup.packs[i]), some(members[i])) }
  claim every id: PackId {
    lineup.packs.has(id) or identical(@packs.row(id), (old @packs).row(id))
  }

  claim identical(self, State { ..old self, packs: @packs })

  for index, id in lineup.packs {
    invariant every i in 0..index { identical(@packs.row(lineup.packs[i]), some(members[i])) }

    @put(id, members[index])
  }
}
