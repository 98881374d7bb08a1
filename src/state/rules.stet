// The rules that every change to the state has to follow. Each is proved, and is also checked on
// every save. A `keeps_` function compares a pack or a rig as it `was` with the `changed` one.
part of state

pub State is saved_state.Stored {
  fn rules(before: State, after: State, edit tx: saved_state.Tx) {
    kept_triggers = tx.keeps_rule(
      "a trigger's number can't be used again",
      all_packs(before, after, keeps_triggers),
    )
    proved require kept_triggers

    kept_settings =
      tx.keeps_rule("a SET's number can't be used again", all_packs(before, after, keeps_settings))
    proved require kept_settings

    kept_swaps =
      tx.keeps_rule("a SWAP's number can't be used again", all_packs(before, after, keeps_swaps))
    proved require kept_swaps

    kept_time = tx.keeps_rule("a pack's time can't go back", all_packs(before, after, keeps_time))
    proved require kept_time

    kept_answers = tx.keeps_rule(
      "a trigger's answer can't be rewritten",
      all_packs(before, after, keeps_answers),
    )
    proved require kept_answers

    kept_heat = tx.keeps_rule("only time cools a head", all_packs(before, after, keeps_heat))
    proved require kept_heat

    kept_charge = tx.keeps_rule(
      "a pack can't charge faster than its outlet allows",
      all_packs(before, after, (was, changed) => keeps_charge(was, changed, before.limit())),
    )
    proved require kept_charge

    kept_lineups =
      tx.keeps_rule("a RIG's number can't be used again", all_rigs(before, after, keeps_lineup))
    proved require kept_lineups

    kept_shoots = tx.keeps_rule(
      "a SHOOT's number can't be used again, or its answer rewritten",
      all_rigs(before, after, keeps_shoots),
    )
    proved require kept_shoots

    kept_rig_time =
      tx.keeps_rule("a rig's time can't go back", all_rigs(before, after, keeps_rig_time))
    proved require kept_rig_time

    if not tx.skips_proof {
      proved require if before.is_valid() { after.is_valid() }
    }
  }
}

// Whether every pack that changed keeps a rule. One that has no row counts as new.
inline fn all_packs(before: State, after: State, rule: fn(Controller, Controller) -> Bool) -> Bool {
  after.packs.all_changes(before.packs, (_, was, changed) => {
    rule(was else Controller(), changed else Controller())
  })
}

fn keeps_triggers(was: Controller, changed: Controller) -> Bool {
  changed.last_trigger >= was.last_trigger
}

// Other settings take a higher number.
fn keeps_settings(was: Controller, changed: Controller) -> Bool {
  changed.last_setting() > was.last_setting()
    or (changed.set_answer == was.set_answer
      and changed.pack.mode == was.pack.mode
      and changed.pack.division == was.pack.division)
}

fn keeps_swaps(was: Controller, changed: Controller) -> Bool {
  changed.last_swap() > was.last_swap() or changed.swap_answer == was.swap_answer
}

fn keeps_time(was: Controller, changed: Controller) -> Bool { changed.updated_at >= was.updated_at }

fn keeps_answers(was: Controller, changed: Controller) -> Bool {
  changed.fire_answers.all(
    answer => answer.number > was.last_trigger or was.fire_answers.has(answer)
  )
}

// Each head is looked for in its old place, unless a SWAP with a new number has moved it.
fn keeps_heat(was: Controller, changed: Controller) -> Bool {
  var heads = changed.pack.heads, spare = changed.pack.spare
  if changed.swap_answer is some(latest) and latest.number > was.last_swap() {
    swap(edit heads[latest.place], edit spare)
  }

  time = changed.updated_at - was.updated_at
  head_keeps_heat(was.pack.spare, spare, time)
    and every index, head in was.pack.heads { head_keeps_heat(head, heads[index], time) }
}

// This has its own copy of README.md's figures, so it doesn't share a slip with the heads.
fn head_keeps_heat(was: Head, changed: Head, time: Int) -> Bool {
  left = was.heat - 100 * time
  changed.heat >= left and (changed.is_overheated or not was.is_overheated or left <= 6_000_000)
}

// A pack gets nothing until those ahead of it have had their turns.
fn keeps_charge(was: Controller, changed: Controller, limit: Watts) -> Bool {
  supply = limit * (changed.updated_at - was.updated_at)
  changed.pack.charge <= was.pack.charge + supply - min(supply, was.pack.backlog)
}

// All of the rules for one pack. The changes claim this, and the proof of each rule rests on it.
spec fn keeps_pack_rules(was: Controller, changed: Controller, limit: Watts) -> Bool {
  keeps_triggers(was, changed)
    and keeps_settings(was, changed)
    and keeps_swaps(was, changed)
    and keeps_time(was, changed)
    and keeps_answers(was, changed)
    and keeps_heat(was, changed)
    and keeps_charge(was, changed, limit)
}

proof fn resting_keeps_rules(was: Controller, rested: Controller, conditions: Conditions) {
  claim if rested.is_rested(was, conditions) { keeps_pack_rules(was, rested, conditions.limit) }
}

proof fn firing_keeps_rules(
  was: Controller,
  fired: Controller,
  conditions: Conditions,
  light: [Energy; head_count],
) {
  claim if fired.follows(was, conditions, light) { keeps_pack_rules(was, fired, conditions.limit) }
}

inline fn all_rigs(before: State, after: State, rule: fn(Rig, Rig) -> Bool) -> Bool {
  after.rigs.all_changes(before.rigs, (_, was, changed) => rule(was else Rig(), changed else Rig()))
}

fn keeps_lineup(was: Rig, changed: Rig) -> Bool {
  changed.last_rig() > was.last_rig()
    or (changed.rig_answer == was.rig_answer and changed.lineup == was.lineup)
}

fn keeps_shoots(was: Rig, changed: Rig) -> Bool {
  changed.last_shoot >= was.last_shoot
    and changed.shoot_answers.all(
      answer => answer.number > was.last_shoot or was.shoot_answers.has(answer)
    )
}

fn keeps_rig_time(was: Rig, changed: Rig) -> Bool { changed.updated_at >= was.updated_at }
