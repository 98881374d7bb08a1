// What's saved, and the rules that every change to it has to follow.
part proofs/seating

import server/saved_state
import server/store
import ./bank { Energy, HeadIndex, head_count }
import ./controller {
  Conditions, Controller, FireAnswer, SetAnswer, SwapAnswer, no_time_changes_nothing,
}
import ./division { Division }
import ./head { Head }
import ./ids { PackId, RigId, pack_count, rig_count }
import ./lineup { Lineup, is_next, seat }
import ./numbering { Handled, Number }
import ./pack { Mode }
import ./quantities { Milliseconds, Watts }
import ./rig { Rig, RigAnswer, ShootAnswer, starting_conditions }

// The outlets' limit, or 0 if none has been saved. It isn't a `Watts?`, since the store won't read
// a saved `Watts` as one.
type SavedWatts = Int where 0 <= it <= 10_000

pub type State {
  // A pack has no row until its first change.
  packs: store.Table<PackId, Controller> = store.Table(max_rows: pack_count),

  // Nor has a rig.
  rigs: store.Table<RigId, Rig> = store.Table(max_rows: rig_count),

  // `saved_limit` and `limit` say what this means.
  saved_watts: SavedWatts = 0,
}

// Saved data still has this field's first name.
pub State is store.Tables { saved_watts as "outlet" }

pub const database = saved_state.Database<State>.new()

pub State is saved_state.Stored {
  fn rules(before: State, after: State, edit tx: saved_state.Tx) {
    kept_triggers = tx.keeps_rule(
      "a trigger's number can't be used again",
      all_packs(before, after, keeps_triggers),
    )
    proved require kept_triggers

    kept_settings =
      tx.keeps_rule("a SET's number can't be used again", all_packs(before, after, keeps_settings))
    proved require kept_settings

    kept_swaps =
      tx.keeps_rule("a SWAP's number can't be used again", all_packs(before, after, keeps_swaps))
    proved require kept_swaps

    kept_time = tx.keeps_rule("a pack's time can't go back", all_packs(before, after, keeps_time))
    proved require kept_time

    kept_answers = tx.keeps_rule(
      "a trigger's answer can't be rewritten",
      all_packs(before, after, keeps_answers),
    )
    proved require kept_answers

    kept_heat = tx.keeps_rule("only time cools a head", all_packs(before, after, keeps_heat))
    proved require kept_heat

    kept_charge = tx.keeps_rule(
      "a pack can't charge faster than its outlet allows",
      all_packs(before, after, (was, changed) => keeps_charge(was, changed, before.limit())),
    )
    proved require kept_charge

    kept_lineups =
      tx.keeps_rule("a RIG's number can't be used again", all_rigs(before, after, keeps_lineup))
    proved require kept_lineups

    kept_shoots = tx.keeps_rule(
      "a SHOOT's number can't be used again, or its answer rewritten",
      all_rigs(before, after, keeps_shoots),
    )
    proved require kept_shoots

    kept_rig_time =
      tx.keeps_rule("a rig's time can't go back", all_rigs(before, after, keeps_rig_time))
    proved require kept_rig_time

    if not tx.skips_proof {
      proved require if before.is_valid() { after.is_valid() }
    }
  }
}

// Whether every pack that changed keeps a rule. One that has no row counts as new.
inline fn all_packs(before: State, after: State, rule: fn(Controller, Controller) -> Bool) -> Bool {
  after.packs.all_changes(before.packs, (_, was, changed) => {
    rule(was else Controller(), changed else Controller())
  })
}

fn keeps_triggers(was: Controller, changed: Controller) -> Bool {
  changed.last_trigger >= was.last_trigger
}

// Other settings take a higher number.
fn keeps_settings(was: Controller, changed: Controller) -> Bool {
  changed.last_setting() > was.last_setting()
    or (changed.set_answer == was.set_answer
      and changed.pack.mode == was.pack.mode
      and changed.pack.division == was.pack.division)
}

fn keeps_swaps(was: Controller, changed: Controller) -> Bool {
  changed.last_swap() > was.last_swap() or changed.swap_answer == was.swap_answer
}

fn keeps_time(was: Controller, changed: Controller) -> Bool { changed.updated_at >= was.updated_at }

fn keeps_answers(was: Controller, changed: Controller) -> Bool {
  changed.fire_answers.all(
    answer => answer.number > was.last_trigger or was.fire_answers.has(answer)
  )
}

// Each head is looked for in its old place, unless a SWAP with a new number has moved it.
fn keeps_heat(was: Controller, changed: Controller) -> Bool {
  var heads = changed.pack.heads, spare = changed.pack.spare
  if changed.swap_answer is some(latest) and latest.number > was.last_swap() {
    swap(edit heads[latest.place], edit spare)
  }

  time = changed.updated_at - was.updated_at
  head_keeps_heat(was.pack.spare, spare, time)
    and every index, head in was.pack.heads { head_keeps_heat(head, heads[index], time) }
}

// This has its own copy of README.md's figures, so it doesn't share a slip with the heads.
fn head_keeps_heat(was: Head, changed: Head, time: Int) -> Bool {
  left = was.heat - 100 * time
  changed.heat >= left and (changed.is_overheated or not was.is_overheated or left <= 6_000_000)
}

// A pack gets nothing until those ahead of it have had their turns.
fn keeps_charge(was: Controller, changed: Controller, limit: Watts) -> Bool {
  supply = limit * (changed.updated_at - was.updated_at)
  changed.pack.charge <= was.pack.charge + supply - min(supply, was.pack.backlog)
}

inline fn all_rigs(before: State, after: State, rule: fn(Rig, Rig) -> Bool) -> Bool {
  after.rigs.all_changes(before.rigs, (_, was, changed) => rule(was else Rig(), changed else Rig()))
}

fn keeps_lineup(was: Rig, changed: Rig) -> Bool {
  changed.last_rig() > was.last_rig()
    or (changed.rig_answer == was.rig_answer and changed.lineup == was.lineup)
}

fn keeps_shoots(was: Rig, changed: Rig) -> Bool {
  changed.last_shoot >= was.last_shoot
    and changed.shoot_answers.all(
      answer => answer.number > was.last_shoot or was.shoot_answers.has(answer)
    )
}

fn keeps_rig_time(was: Rig, changed: Rig) -> Bool { changed.updated_at >= was.updated_at }

// New data has none, and nor has data from a build that didn't save its limit.
pub fn State.saved_limit(self) -> Watts? { Watts.of(@saved_watts) }

// The limit that every pack has charged at since its last change. Until one is saved it's the least
// there is, so that no pack is ready early.
pub fn State.limit(self) -> Watts { @saved_limit() else 1 }

pub fn State.conditions(self, now: Milliseconds) -> Conditions {
  Conditions { now, limit: @limit() }
}

pub fn State.controller(self, id: PackId) -> Controller { @packs.get(id) else Controller() }

fn State.put(edit self, id: PackId, take controller: Controller) { @packs.put(id, controller) }

pub fn State.rig(self, id: RigId) -> Rig { @rigs.get(id) else Rig() }

// Whether the other packs are as they were, except that those which share an outlet in `rig` may
// have been brought up to date and given new turns.
spec fn State.only_rested_beside(
  self,
  was: State,
  id: PackId,
  rig: RigId?,
  now: Milliseconds,
) -> Bool {
  every other: PackId {
    other == id
      or identical(@packs.row(other), was.packs.row(other))
      or (was.shares_outlet(rig, other)
        and @packs.row(other) is some(saved)
        and saved.is_rested(was.controller(other), was.conditions(now)))
  }
}

spec fn State.shares_outlet(self, rig: RigId?, id: PackId) -> Bool {
  rig is some(number)
    and @rig(number).lineup is Lineup { sharing: :shared, packs }
    and packs.has(id)
}

pub fn State.members(self, lineup: Lineup) -> List<Controller> {
  claim result.size == lineup.packs.size
  claim every i in 0..result.size { identical(result[i], @controller(lineup.packs[i])) }

  lineup.packs.map(id => @controller(id))
}

fn State.put_members(edit self, lineup: Lineup, members: [Controller]) {
  proved require members.size == lineup.packs.size
  claim every i in 0..members.size { identical(@packs.row(lineup.packs[i]), some(members[i])) }
  claim every id: PackId {
    lineup.packs.has(id) or identical(@packs.row(id), (old @packs).row(id))
  }

  claim identical(self, State { ..old self, packs: @packs })

  for index, id in lineup.packs {
    invariant every i in 0..index { identical(@packs.row(lineup.packs[i]), some(members[i])) }

    @put(id, members[index])
  }
}

// Saves a pack after a request of its own. If it shares an outlet, the others' turns may change.
fn State.put_changed(edit self, id: PackId, controller: Controller, now: Milliseconds) {
  proved require controller.updated_at >= now
  spec conditions = (old self).conditions(now)
  claim @packs.row(id) is some(saved) and saved.is_rested(controller, conditions)
  claim @only_rested_beside(old self, id, controller.rig, now)
  claim identical(self, State { ..old self, packs: @packs })

  spec was = (old self).controller(id)
  spec was_valid = (old self).is_valid()
    and controller.rig == was.rig
    and controller.pack.backlog == was.pack_at(conditions).backlog
    and controller.updated_at == max(was.updated_at, now)
  claim if was_valid { @is_valid() and @controller(id).pack == controller.pack }

  @put(id, controller)
  rig = controller.rig else return
  lineup = @rig(rig).lineup
  if lineup.sharing is :separate { return }

  var members = @members(lineup)
  seat(edit members, rig, lineup.sharing, @conditions(now))
  @put_members(lineup, members)
  prove if was_valid { @is_in_order(rig) }
  prove if was_valid { @is_valid() } by { reseating_keeps_valid(old self, self, rig) }
  prove if was_valid { @controller(id).pack.backlog == controller.pack.backlog } by {
    // Those before it are other packs, which were only brought up to date.
    prove every i in 0..lineup.packs.size {
      lineup.packs[i] == id
        or @controller(lineup.packs[i])
          .is_rested((old self).controller(lineup.packs[i]), conditions)
    }

    own_turn_stays(old self, self, rig, lineup.packs.find(id) else 0, now)
  }

  prove if was_valid { @controller(id).pack == controller.pack } by {
    no_time_changes_nothing(@controller(id), controller, conditions)
  }
}

pub fn State.set(
  edit self,
  id: PackId,
  number: Number,
  mode: Mode,
  division: Division,
  now: Milliseconds,
) -> Handled<SetAnswer> {
  claim (result is :fresh(_)) == (number > (old self).controller(id).last_setting())
  claim Controller.set.calls.size == 1
  claim before Controller.set(was, _, _, _, conditions) {
    was == (old self).controller(id) and conditions == Conditions { now, limit: (old self).limit() }
  }

  // The pack is saved as it is now, and not as it will be later.
  claim if result is :fresh(_) {
    @controller(id).updated_at == max((old self).controller(id).updated_at, now)
  }

  // The answer is the pack's own, so a repeat gets its first one.
  claim any Controller.set(_, _, _, _, _) returned handled { handled == result }

  // The division that was chosen is the one that's put in force.
  claim if result is :fresh(_) { @controller(id).pack.division == division }

  // Settings that are confirmed are the ones that this pack has saved.
  claim if result is :fresh(answer) | :repeated(answer) {
    @packs.row(id) is some(saved)
      and saved.set_answer == answer
      and answer.number == number
      and saved.pack.mode == mode
      and saved.pack.division.levels == division.levels
  }

  claim every pack: PackId {
    keeps_charge((old self).controller(pack), @controller(pack), @limit())
  }

  claim identical(self, State { ..old self, packs: @packs })
  claim @only_rested_beside(old self, id, (old self).controller(id).rig, now)
  claim if result is not :fresh(_) { identical(self, old self) }
  claim if (old self).is_valid() { @is_valid() }

  // The wait still holds once the others have been given their new turns.
  claim if (old self).is_valid() and result is :fresh(answer) {
    answer.ready_in == @controller(id).pack.ready_in(@limit())
  }

  var controller = @controller(id)
  handled = controller.set(number, mode, division, @conditions(now))
  if handled is :fresh(_) { @put_changed(id, controller, now) }
  handled
}

pub fn State.trigger(
  edit self,
  id: PackId,
  number: Number,
  now: Milliseconds,
) -> Handled<FireAnswer> {
  claim (result is :fresh(_)) == (number > (old self).controller(id).last_trigger)
  claim Controller.trigger.calls.size == 1
  claim before Controller.trigger(was, _, conditions) {
    was == (old self).controller(id) and conditions == Conditions { now, limit: (old self).limit() }
  }

  // The pack is saved as it is now, and not as it will be later.
  claim if result is :fresh(_) {
    @controller(id).updated_at == max((old self).controller(id).updated_at, now)
  }

  // Whatever it answers, dark frames too, is what this pack has saved.
  claim any Controller.trigger(_, _, _) returned handled { handled == result }
  claim if result is :fresh(answer) | :repeated(answer) {
    @packs.row(id) is some(saved) and saved.fire_answers.has(answer) and answer.number == number
  }

  claim every pack: PackId {
    keeps_charge((old self).controller(pack), @controller(pack), @limit())
  }

  claim identical(self, State { ..old self, packs: @packs })
  claim @only_rested_beside(old self, id, (old self).controller(id).rig, now)
  claim if result is not :fresh(_) { identical(self, old self) }
  claim if (old self).is_valid() { @is_valid() }

  // The wait still holds once the others have been given their new turns.
  claim if (old self).is_valid() and result is :fresh(answer) {
    answer.ready_in == @controller(id).pack.ready_in(@limit())
  }

  var controller = @controller(id)
  handled = controller.trigger(number, @conditions(now))
  if handled is :fresh(_) { @put_changed(id, controller, now) }
  handled
}

pub fn State.swap(
  edit self,
  id: PackId,
  number: Number,
  place: HeadIndex,
  now: Milliseconds,
) -> Handled<SwapAnswer> {
  spec was = (old self).controller(id)
  claim (result is :fresh(_)) == (number > was.last_swap())
  claim if was.swap_answer is some(first) and first.number == number and first.place == place {
    result == :repeated(first)
  }

  // A SWAP that's confirmed is the one that this pack has saved.
  claim if result is :fresh(answer) | :repeated(answer) {
    @packs.row(id) is some(saved)
      and saved.swap_answer == answer
      and answer.number == number
      and answer.place == place
  }

  // The pack is saved as it is now, with the two heads exchanged. It keeps its turn, and the wait
  // still holds once the others have been brought up to date.
  claim if result is :fresh(_) { @controller(id).updated_at == max(was.updated_at, now) }
  claim if (old self).is_valid() and result is :fresh(answer) {
    @controller(id).pack.is_swap_of(was.pack_at((old self).conditions(now)), place)
      and answer.ready_in == @controller(id).pack.ready_in(@limit())
  }

  claim identical(self, State { ..old self, packs: @packs })
  claim @only_rested_beside(old self, id, was.rig, now)
  claim if result is not :fresh(_) { identical(self, old self) }
  claim if (old self).is_valid() { @is_valid() }

  var controller = @controller(id)
  handled = controller.swap(number, place, @conditions(now))
  if handled is :fresh(_) { @put_changed(id, controller, now) }
  handled
}

// Takes these packs out of their rig, and gives each its own outlet.
fn State.release(edit self, lineup: Lineup, conditions: Conditions) {
  claim every id: PackId {
    if lineup.packs.has(id) {
      @packs.row(id) is some(saved)
        and saved.is_rested((old self).controller(id), conditions)
        and saved.rig is none
        and saved.pack.backlog == 0
    } else {
      identical(@packs.row(id), (old @packs).row(id))
    }
  }

  claim identical(self, State { ..old self, packs: @packs })

  var members = @members(lineup)
  for edit member in members { member.move_to(none, 0, conditions) }
  @put_members(lineup, members)
}

pub fn State.arrange(
  edit self,
  id: RigId,
  number: Number,
  lineup: Lineup,
  now: Milliseconds,
) -> Handled<RigAnswer> {
  claim Rig.arrange.calls.size == 1
  claim before Rig.arrange(was, rig_id, asked, wanted, members, conditions) {
    was == (old self).rig(id)
      and rig_id == id
      and asked == number
      and wanted == lineup
      and members == (old self).members(lineup)
      and conditions == Conditions { now, limit: (old self).limit() }
  }

  claim any Rig.arrange(_, _, _, _, _, _) returned handled { handled == result }
  claim if result is :fresh(answer) | :repeated(answer) {
    @rigs.row(id) is some(saved) and saved.rig_answer == answer and saved.lineup == lineup
  }

  claim @saved_watts == old @saved_watts and @rigs.differs_only_at(old @rigs, id)
  claim if result is not :fresh(_) { identical(self, old self) }

  claim if result is :fresh(_) {
    number > (old self).rig(id).last_rig()
      and @rig(id).last_rig() == number
      and @rig(id).updated_at == max((old self).rig(id).updated_at, now)
      and @rig(id).last_shoot == (old self).rig(id).last_shoot
      and @rig(id).shoot_answers == (old self).rig(id).shoot_answers
  }

  // The packs that join, stay or leave are only brought up to date, and no other is touched.
  spec start = starting_conditions((old self).members(lineup), (old self).conditions(now))
  claim if result is :fresh(_) {
    every pack: PackId {
      if lineup.packs.has(pack) {
        @controller(pack).is_rested((old self).controller(pack), start)
          and @controller(pack).rig == id
      } else if (old self).rig(id).lineup.packs.has(pack) {
        @controller(pack).is_rested((old self).controller(pack), (old self).conditions(now))
          and @controller(pack).rig is none
          and @controller(pack).pack.backlog == 0
      } else {
        identical(@packs.row(pack), (old @packs).row(pack))
      }
    }
  }

  claim every pack: PackId {
    keeps_charge((old self).controller(pack), @controller(pack), @limit())
  }

  claim if (old self).is_valid() { @is_valid() }

  var rig = @rig(id), members = @members(lineup)
  former = rig.lineup
  conditions = @conditions(now)
  handled = rig.arrange(id, number, lineup, edit members, conditions)
  if handled is :fresh(_) {
    @release(former, conditions)
    @put_members(lineup, members)  // This takes back any that stay.
    @rigs.put(id, rig)
    prove if (old self).is_valid() { @is_valid() } by { reseating_keeps_valid(old self, self, id) }
  }

  handled
}

pub fn State.shoot(
  edit self,
  id: RigId,
  number: Number,
  now: Milliseconds,
) -> Handled<ShootAnswer> {
  spec lineup = (old self).rig(id).lineup
  claim (result is :fresh(_)) == (number > (old self).rig(id).last_shoot)
  claim any Rig.shoot(_, _, _, _, _) returned handled { handled == result }
  claim if result is :fresh(answer) | :repeated(answer) {
    @rigs.row(id) is some(saved) and saved.shoot_answers.has(answer) and answer.number == number
  }

  claim every answer in (old self).rig(id).shoot_answers {
    if answer.number == number { result == :repeated(answer) }
  }

  claim if result is :fresh(_) {
    @rig(id).updated_at == max((old self).rig(id).updated_at, now)
  }

  claim @rig(id).lineup == lineup and @rig(id).rig_answer == (old self).rig(id).rig_answer
  claim keeps_shoots((old self).rig(id), @rig(id))

  // Each pack is saved as the light that's reported left it, and no other is touched.
  claim if result is :fresh(answer) {
    answer.light.is_due_from((old self).members(lineup), (old self).conditions(now))
      and every i in 0..lineup.packs.size {
        @controller(lineup.packs[i]).follows(
          (old self).controller(lineup.packs[i]),
          (old self).conditions(now),
          answer.light.outputs[i],
        )
      }
  }

  claim every pack: PackId {
    lineup.packs.has(pack) or identical(@packs.row(pack), (old @packs).row(pack))
  }

  claim every pack: PackId { keeps_heat((old self).controller(pack), @controller(pack)) }
  claim every pack: PackId {
    keeps_charge((old self).controller(pack), @controller(pack), @limit())
  }

  claim @saved_watts == old @saved_watts and @rigs.differs_only_at(old @rigs, id)
  claim if result is not :fresh(_) { identical(self, old self) }
  claim if (old self).is_valid() { @is_valid() }

  var rig = @rig(id)
  var members = @members(rig.lineup)
  handled = rig.shoot(id, number, edit members, @conditions(now))
  if handled is :fresh(_) {
    @put_members(rig.lineup, members)
    @rigs.put(id, rig)
    prove if (old self).is_valid() { @is_in_order(id) }
    prove if (old self).is_valid() { @is_valid() } by { reseating_keeps_valid(old self, self, id) }
  }

  handled
}

// The simulated time of the last change to any pack or rig.
pub fn State.latest_update(self) -> Milliseconds {
  // A pack that's ahead of this would stand still after a restart, until the time caught up.
  claim every id: PackId {
    if @packs.row(id) is some(pack) { pack.updated_at <= result }
  }

  claim every id: RigId {
    if @rigs.row(id) is some(rig) { rig.updated_at <= result }
  }

  // A time that's later than every change's would charge and cool the packs for free.
  claim result == 0
    or any id: PackId { @packs.row(id)?.updated_at == result }
    or any id: RigId { @rigs.row(id)?.updated_at == result }

  of_packs = @packs.all().values().map(controller => controller.updated_at).max() else 0
  of_rigs = @rigs.all().values().map(rig => rig.updated_at).max() else 0
  max(of_packs, of_rigs)
}

// Moves the packs to other outlets. Each is first brought up to date on its old one, or the time
// that it has been idle would count at the new rate.
pub fn State.plug_in(edit self, limit: Watts) {
  claim @saved_limit() == limit and identical(@rigs, old @rigs)
  claim if (old self).is_valid() { @is_valid() }
  claim every id: PackId {
    if (old @packs).row(id) is some(was) {
      @packs.row(id) is some(saved)
        and saved.is_caught_up(was, (old self).conditions((old self).latest_update()))
    } else {
      @packs.row(id) is none
    }
  }

  conditions = @conditions(@latest_update())
  for next in 1..pack_count + 1 {
    invariant every id: PackId {
      if id < next and (old @packs).row(id) is some(was) {
        @packs.row(id) is some(saved) and saved.is_caught_up(was, conditions)
      } else {
        identical(@packs.row(id), (old @packs).row(id))
      }
    }

    _ = @packs.update(next, controller => controller.catch_up(conditions))
  }

  @saved_watts = limit
}
