// What a start needs of the state: the time to go on from, and a way to change the outlets' limit.
part of state

// The simulated time of the last change to any pack or rig.
pub fn State.latest_update(self) -> Milliseconds {
  // A pack that's ahead of this would stand still after a restart, until the time caught up.
  claim every id: PackId {
    if @packs.row(id) is some(pack) { pack.updated_at <= result }
  }

  claim every id: RigId {
    if @rigs.row(id) is some(rig) { rig.updated_at <= result }
  }

  // A time that's later than every change's would charge and cool the packs for free.
  claim result == 0
    or any id: PackId { @packs.row(id)?.updated_at == result }
    or any id: RigId { @rigs.row(id)?.updated_at == result }

  of_packs = @packs.all().values().map(controller => controller.updated_at).max() else 0
  of_rigs = @rigs.all().values().map(rig => rig.updated_at).max() else 0
  max(of_packs, of_rigs)
}

// Moves the packs to other outlets. Each is first brought up to date on its old one, or the time
// that it has been idle would count at the new rate.
pub fn State.plug_in(edit self, limit: Watts) {
  claim @saved_limit() == limit and identical(@rigs, old @rigs)
  claim if (old self).is_valid() { @is_valid() }

  spec at_start = (old self).conditions((old self).latest_update())
  claim every id: PackId {
    if (old @packs).row(id) is some(was) {
      @packs.row(id) is some(saved) and saved.is_caught_up(was, at_start)
    } else {
      @packs.row(id) is none
    }
  }

  claim every id: PackId {
    keeps_pack_rules((old self).controller(id), @controller(id), (old self).limit())
  } by {
    resting_keeps_rules((old self).controller(id), @controller(id), at_start)
  }

  conditions = @conditions(@latest_update())
  for next in 1..pack_count + 1 {
    invariant every id: PackId {
      if id < next and (old @packs).row(id) is some(was) {
        @packs.row(id) is some(saved) and saved.is_caught_up(was, conditions)
      } else {
        identical(@packs.row(id), (old @packs).row(id))
      }
    }

    _ = @packs.update(next, controller => controller.catch_up(conditions))
  }

  @saved_watts = limit
}
