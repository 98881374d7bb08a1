// How a RIG or a SHOOT changes the state. Each hands the request to the rig, along with its packs,
// and saves them all if the request was fresh.
part of state

pub fn State.arrange(
  edit self,
  id: RigId,
  number: Number,
  lineup: Lineup,
  now: Milliseconds,
) -> Handled<RigAnswer> {
  spec was = (old self).rig(id)
  claim @follows_rig_request(old self, id, now, is_fresh: result is :fresh(_))

  // The answer is the rig's own, and a lineup that's confirmed is the one that it has saved.
  claim Rig.arrange.calls.size == 1
  claim before Rig.arrange(asked, rig_id, given_number, wanted, members, conditions) {
    asked == was
      and rig_id == id
      and given_number == number
      and wanted == lineup
      and members == (old self).members(lineup)
      and conditions == (old self).conditions(now)
  }

  claim any Rig.arrange(_, _, _, _, _, _) returned handled { handled == result }
  claim if result is :fresh(answer) | :repeated(answer) {
    @rigs.row(id) is some(saved) and saved.rig_answer == answer and saved.lineup == lineup
  }

  claim if result is :fresh(_) {
    number > was.last_rig()
      and @rig(id).last_rig() == number
      and @rig(id).last_shoot == was.last_shoot
      and @rig(id).shoot_answers == was.shoot_answers
  }

  // The packs that join, stay or leave are only brought up to date, and no other is touched.
  spec start = starting_conditions((old self).members(lineup), (old self).conditions(now))
  claim if result is :fresh(_) {
    every pack: PackId {
      if lineup.packs.has(pack) {
        @controller(pack).is_rested((old self).controller(pack), start)
          and @controller(pack).rig == id
      } else if was.lineup.packs.has(pack) {
        @controller(pack).is_rested((old self).controller(pack), (old self).conditions(now))
          and @controller(pack).rig is none
          and @controller(pack).pack.backlog == 0
      } else {
        identical(@packs.row(pack), (old @packs).row(pack))
      }
    }
  }

  claim every pack: PackId {
    keeps_pack_rules((old self).controller(pack), @controller(pack), @limit())
  } by {
    resting_keeps_rules((old self).controller(pack), @controller(pack), start)
    resting_keeps_rules((old self).controller(pack), @controller(pack), (old self).conditions(now))
  }

  var rig = @rig(id), members = @members(lineup)
  former = rig.lineup
  conditions = @conditions(now)
  handled = rig.arrange(id, number, lineup, edit members, conditions)
  if handled is :fresh(_) {
    @release(former, conditions)
    @put_members(lineup, members)  // This takes back any that stay.
    @rigs.put(id, rig)
    prove if (old self).is_valid() { @is_valid() } by { reseating_keeps_valid(old self, self, id) }
  }

  handled
}

pub fn State.shoot(
  edit self,
  id: RigId,
  number: Number,
  now: Milliseconds,
) -> Handled<ShootAnswer> {
  spec was = (old self).rig(id)
  spec lineup = was.lineup
  claim (result is :fresh(_)) == (number > was.last_shoot)
  claim @follows_rig_request(old self, id, now, is_fresh: result is :fresh(_))

  // The answer is the rig's own and is saved with it, so a repeat gets its first one.
  claim any Rig.shoot(_, _, _, _, _) returned handled { handled == result }
  claim if result is :fresh(answer) | :repeated(answer) {
    @rigs.row(id) is some(saved) and saved.shoot_answers.has(answer) and answer.number == number
  }

  claim every answer in was.shoot_answers {
    if answer.number == number { result == :repeated(answer) }
  }

  claim @rig(id).lineup == lineup and @rig(id).rig_answer == was.rig_answer
  claim keeps_shoots(was, @rig(id))

  // Each pack is saved as the light that's reported left it, and no other is touched.
  claim if result is :fresh(answer) {
    answer.light.is_due_from((old self).members(lineup), (old self).conditions(now))
      and every i in 0..lineup.packs.size {
        @controller(lineup.packs[i]).follows(
          (old self).controller(lineup.packs[i]),
          (old self).conditions(now),
          answer.light.outputs[i],
        )
      }
  }

  claim every pack: PackId {
    lineup.packs.has(pack) or identical(@packs.row(pack), (old @packs).row(pack))
  }

  claim every pack: PackId {
    keeps_pack_rules((old self).controller(pack), @controller(pack), @limit())
  }

  var rig = @rig(id)
  var members = @members(rig.lineup)
  handled = rig.shoot(id, number, edit members, @conditions(now))
  if handled is :fresh(fresh) {
    @put_members(rig.lineup, members)
    @rigs.put(id, rig)
    prove every i, pack in lineup.packs {
      keeps_pack_rules((old self).controller(pack), @controller(pack), @limit())
    } by {
      firing_keeps_rules(
        (old self).controller(pack),
        @controller(pack),
        @conditions(now),
        fresh.light.outputs[i],
      )
    }

    prove if (old self).is_valid() { @is_in_order(id) }
    prove if (old self).is_valid() { @is_valid() } by { reseating_keeps_valid(old self, self, id) }
  }

  handled
}

// What a RIG and a SHOOT both promise. One that's fresh saves its rig as it is now, and touches no
// other rig. Any other changes nothing.
spec fn State.follows_rig_request(
  self,
  was: State,
  id: RigId,
  now: Milliseconds,
  is_fresh: Bool,
) -> Bool {
  if not is_fresh { return identical(self, was) }

  @rig(id).updated_at == max(was.rig(id).updated_at, now)
    and @saved_watts == was.saved_watts
    and @rigs.differs_only_at(was.rigs, id)
    and if was.is_valid() { @is_valid() }
}

// Takes these packs out of their rig, and gives each its own outlet.
fn State.release(edit self, lineup: Lineup, conditions: Conditions) {
  claim every id: PackId {
    if lineup.packs.has(id) {
      @packs.row(id) is some(saved)
        and saved.is_rested((old self).controller(id), conditions)
        and saved.rig is none
        and saved.pack.backlog == 0
    } else {
      identical(@packs.row(id), (old @packs).row(id))
    }
  }

  claim identical(self, State { ..old self, packs: @packs })

  var members = @members(lineup)
  for edit member in members { member.move_to(none, 0, conditions) }
  @put_members(lineup, members)
}
