// How a SET, a FIRE or a SWAP changes the state. Each hands the request to the pack's controller,
// and saves the pack if the request was fresh.
part of state

pub fn State.set(
  edit self,
  id: PackId,
  number: Number,
  mode: Mode,
  division: Division,
  now: Milliseconds,
) -> Handled<SetAnswer> {
  spec was = (old self).controller(id)
  claim (result is :fresh(_)) == (number > was.last_setting())
  claim @follows_pack_request(old self, id, now, is_fresh: result is :fresh(_))
  claim if result is :fresh(answer) { @confirms_wait(old self, id, answer.ready_in) }

  // The answer is the pack's own, so a repeat gets its first one.
  claim Controller.set.calls.size == 1
  claim before Controller.set(asked, _, _, _, conditions) {
    asked == was and conditions == (old self).conditions(now)
  }

  claim any Controller.set(_, _, _, _, _) returned handled { handled == result }

  // The division that was chosen is the one that's put in force.
  claim if result is :fresh(_) { @controller(id).pack.division == division }

  // Settings that are confirmed are the ones that this pack has saved.
  claim if result is :fresh(answer) | :repeated(answer) {
    @packs.row(id) is some(saved)
      and saved.set_answer == answer
      and answer.number == number
      and saved.pack.mode == mode
      and saved.pack.division.levels == division.levels
  }

  var controller = @controller(id)
  handled = controller.set(number, mode, division, @conditions(now))
  if handled is :fresh(_) { @put_changed(id, controller, now) }
  handled
}

pub fn State.trigger(
  edit self,
  id: PackId,
  number: Number,
  now: Milliseconds,
) -> Handled<FireAnswer> {
  spec was = (old self).controller(id)
  claim (result is :fresh(_)) == (number > was.last_trigger)
  claim @follows_pack_request(old self, id, now, is_fresh: result is :fresh(_))
  claim if result is :fresh(answer) { @confirms_wait(old self, id, answer.ready_in) }

  // The answer is the pack's own, so a repeat gets its first one.
  claim Controller.trigger.calls.size == 1
  claim before Controller.trigger(asked, _, conditions) {
    asked == was and conditions == (old self).conditions(now)
  }

  claim any Controller.trigger(_, _, _) returned handled { handled == result }

  // Whatever it answers, dark frames too, is what this pack has saved.
  claim if result is :fresh(answer) | :repeated(answer) {
    @packs.row(id) is some(saved) and saved.fire_answers.has(answer) and answer.number == number
  }

  var controller = @controller(id)
  handled = controller.trigger(number, @conditions(now))
  if handled is :fresh(_) { @put_changed(id, controller, now) }
  handled
}

pub fn State.swap(
  edit self,
  id: PackId,
  number: Number,
  place: HeadIndex,
  now: Milliseconds,
) -> Handled<SwapAnswer> {
  spec was = (old self).controller(id)
  claim (result is :fresh(_)) == (number > was.last_swap())
  claim @follows_pack_request(old self, id, now, is_fresh: result is :fresh(_))
  claim if result is :fresh(answer) { @confirms_wait(old self, id, answer.ready_in) }

  // A repeat of the latest SWAP, with the same head, gets its first answer.
  claim if was.swap_answer is some(first) and first.number == number and first.place == place {
    result == :repeated(first)
  }

  // A SWAP that's confirmed is the one that this pack has saved.
  claim if result is :fresh(answer) | :repeated(answer) {
    @packs.row(id) is some(saved)
      and saved.swap_answer == answer
      and answer.number == number
      and answer.place == place
  }

  // The two heads are exchanged, and the pack keeps its turn.
  claim if (old self).is_valid() and result is :fresh(_) {
    @controller(id).pack.is_swap_of(was.pack_at((old self).conditions(now)), place)
  }

  var controller = @controller(id)
  handled = controller.swap(number, place, @conditions(now))
  if handled is :fresh(_) { @put_changed(id, controller, now) }
  handled
}

// What a SET, a FIRE and a SWAP all promise. One that's fresh saves its pack as it is now, and not
// as it will be later. It touches only that pack and those on its outlet, and keeps the store's
// rules. Any other changes nothing.
spec fn State.follows_pack_request(
  self,
  was: State,
  id: PackId,
  now: Milliseconds,
  is_fresh: Bool,
) -> Bool {
  if not is_fresh { return identical(self, was) }

  @controller(id).updated_at == max(was.controller(id).updated_at, now)
    and identical(self, State { ..was, packs: @packs })
    and @only_rested_beside(was, id, was.controller(id).rig, now)
    and every pack: PackId {
      keeps_pack_rules(was.controller(pack), @controller(pack), @limit())
    }
    and if was.is_valid() { @is_valid() }
}

// Whether the wait in a pack's answer still holds, once the others have been given their new turns.
spec fn State.confirms_wait(self, was: State, id: PackId, ready_in: Milliseconds) -> Bool {
  if was.is_valid() { ready_in == @controller(id).pack.ready_in(@limit()) }
}

// Saves a pack after a request of its own. If it shares an outlet, the others' turns may change.
fn State.put_changed(edit self, id: PackId, controller: Controller, now: Milliseconds) {
  proved require controller.updated_at >= now
  proved require keeps_pack_rules(@controller(id), controller, @limit())
  spec conditions = (old self).conditions(now)
  claim @packs.row(id) is some(saved) and saved.is_rested(controller, conditions)
  claim @only_rested_beside(old self, id, controller.rig, now)
  claim identical(self, State { ..old self, packs: @packs })
  claim every pack: PackId {
    keeps_pack_rules((old self).controller(pack), @controller(pack), @limit())
  } by {
    resting_keeps_rules((old self).controller(pack), @controller(pack), conditions)
  }

  spec was = (old self).controller(id)
  spec was_valid = (old self).is_valid()
    and controller.rig == was.rig
    and controller.pack.backlog == was.pack_at(conditions).backlog
    and controller.updated_at == max(was.updated_at, now)
  claim if was_valid { @is_valid() and @controller(id).pack == controller.pack }

  @put(id, controller)
  rig = controller.rig else return
  lineup = @rig(rig).lineup
  if lineup.sharing is :separate { return }

  var members = @members(lineup)
  seat(edit members, rig, lineup.sharing, @conditions(now))
  @put_members(lineup, members)

  // The pack is one of this rig's, so no pack outside the rig has changed.
  prove if was_valid { lineup.packs.has(id) }
  prove every pack: PackId {
    pack == id
      or lineup.packs.has(pack)
      or identical(@controller(pack), (old self).controller(pack))
  }

  prove if was_valid { @is_in_order(rig) }
  prove if was_valid { @is_valid() } by { reseating_keeps_valid(old self, self, rig) }
  prove if was_valid { @controller(id).pack.backlog == controller.pack.backlog } by {
    // Those before it are other packs, which were only brought up to date.
    prove every i in 0..lineup.packs.size {
      lineup.packs[i] == id
        or @controller(lineup.packs[i])
          .is_rested((old self).controller(lineup.packs[i]), conditions)
    }

    own_turn_stays(old self, self, rig, lineup.packs.find(id) else 0, now)
  }

  prove if was_valid { @controller(id).pack == controller.pack } by {
    no_time_changes_nothing(@controller(id), controller, conditions)
  }
}

// Whether the other packs are as they were, except that those which share an outlet in `rig` may
// have been brought up to date and given new turns.
spec fn State.only_rested_beside(
  self,
  was: State,
  id: PackId,
  rig: RigId?,
  now: Milliseconds,
) -> Bool {
  every other: PackId {
    other == id
      or identical(@packs.row(other), was.packs.row(other))
      or (was.shares_outlet(rig, other)
        and @packs.row(other) is some(saved)
        and saved.is_rested(was.controller(other), was.conditions(now)))
  }
}

spec fn State.shares_outlet(self, rig: RigId?, id: PackId) -> Bool {
  rig is some(number)
    and @rig(number).lineup is Lineup { sharing: :shared, packs }
    and packs.has(id)
}
