// What's saved, and the rules that every change to it has to follow.
import server/saved_state
import server/store
import ./controller { Controller, PackId, pack_count }
import ./quantities { Milliseconds }

pub type State {
  // A pack has no row until its first change.
  packs: store.Table<PackId, Controller> = store.Table(max_rows: pack_count),
}

pub State is store.Tables

pub const database = saved_state.Database<State>.new()

pub State is saved_state.Stored {
  fn rules(before: State, after: State, edit tx: saved_state.Tx) {
    triggers_stay_used = after.packs.all_changes(before.packs, (_, old_pack, new_pack) => {
      (new_pack?.last_trigger else 0) >= (old_pack?.last_trigger else 0)
    })

    kept = tx.keeps_rule("a trigger's number can't be used again", triggers_stay_used)
    proved require kept
  }
}

pub fn State.controller(self, id: PackId) -> Controller { @packs.get(id) else Controller() }

pub fn State.put(edit self, id: PackId, take controller: Controller) { @packs.put(id, controller) }

// The simulated time of the last change to any pack.
pub fn State.latest_update(self) -> Milliseconds {
  // A pack that's ahead of this would stand still after a restart, until the time caught up.
  claim every id: PackId {
    if @packs.row(id) is some(pack) { pack.updated_at <= result }
  }

  // A time that's later than every pack's would charge and cool them for free.
  claim result == 0 or any id: PackId { @packs.row(id)?.updated_at == result }

  @packs.all().values().map(controller => controller.updated_at).max() else 0
}
