// A rig: packs that are fired as one. Like a pack's controller, it acts only on a number that's
// higher than any it has seen.
must not panic

import server/store
import ./controller { Conditions, Controller }
import ./ids { RigId }
import ./lineup { Light, Lineup, fire_together, is_seated, ready_in, seat }
import ./numbering { Handled, Number, remembered_answers }
import ./quantities { Milliseconds }

// What came of a RIG.
pub data RigAnswer { number: Number, ready_in: Milliseconds }

// What came of a SHOOT.
pub data ShootAnswer { number: Number, light: Light, ready_in: Milliseconds }

pub type Rig {
  pub readonly lineup: Lineup = Lineup {},
  pub readonly rig_answer: RigAnswer? = none,  // the latest
  pub readonly last_shoot: Int = 0,
  pub readonly shoot_answers: List<ShootAnswer> = [],  // The oldest is first.

  // A restart goes on from the latest change, and an empty rig has no pack to keep the time of one.
  pub readonly updated_at: Milliseconds = 0,
}
  // Only SHOOTs that have happened are remembered, and each has one answer.
  claim @shoot_answers.size <= remembered_answers
  claim every answer in @shoot_answers { answer.number <= @last_shoot }

  // allow(slow-guard): there are at most 32.
  claim every j in 0..@shoot_answers.size {
    every i in 0..j { @shoot_answers[i].number < @shoot_answers[j].number }
  }

// Saved data still has these fields' first names.
pub Rig is store.Row {
  rig_answer as "arrangement"
  shoot_answers as "volleys"
}

pub fn Rig.new() -> Rig { Rig {} }

pub fn Rig.last_rig(self) -> Int { @rig_answer?.number else 0 }

// `members` are the new lineup's packs.
pub fn Rig.arrange(
  edit self,
  id: RigId,
  number: Number,
  lineup: Lineup,
  edit members: [Controller],
  conditions: Conditions,
) -> Handled<RigAnswer> {
  proved require members.size == lineup.packs.size

  spec is_new = number > old @last_rig()
  spec is_free = every member in old members { member.rig is none or member.rig == id }
  claim (result is :fresh(_)) == (is_new and is_free)
    and (result is :taken) == (is_new and not is_free)
  claim (result is :repeated(_)) == (number == old @last_rig() and lineup == old @lineup)
  claim if result is not :fresh(_) {
    identical(self, old self) and identical(members, old members)
  }

  claim @last_shoot == old @last_shoot and @shoot_answers == old @shoot_answers

  // A lineup is confirmed only if it's the one in force, and a repeat gets its first answer.
  claim if result is :fresh(answer) | :repeated(answer) {
    @rig_answer == answer and answer.number == number and @lineup == lineup
  }

  // The packs keep their settings, charge and heat, and take their new places at one moment.
  spec start = starting_conditions(old members, conditions)
  claim if result is :fresh(answer) {
    @updated_at == max(old @updated_at, conditions.now)
      and answer.ready_in == ready_in(members, start)
      and every i in 0..members.size {
        members[i].is_rested((old members)[i], start)
          and members[i].updated_at == start.now
          and is_seated(members, i, id, lineup.sharing)
      }
  }

  if @rig_answer is some(latest) and number <= latest.number {
    return if number == latest.number and lineup == @lineup { :repeated(latest) } else { :stale }
  }

  if members.any(member => member.rig is some(other) and other != id) { return :taken }

  at_start = starting_conditions(members, conditions)
  seat(edit members, id, lineup.sharing, at_start)
  answer = RigAnswer { number, ready_in: ready_in(members, at_start) }
  @lineup = lineup
  @rig_answer = answer
  @updated_at = max(@updated_at, conditions.now)
  :fresh(answer)
}

// Packs that take turns have to count from the same moment, even if a request's time is early.
pub fn starting_conditions(members: [Controller], conditions: Conditions) -> Conditions {
  claim result.limit == conditions.limit and result.now >= conditions.now
  claim every member in members { member.updated_at <= result.now }
  claim result.now == conditions.now or any member in members { member.updated_at == result.now }

  latest_update = members.map(member => member.updated_at).max() else 0
  Conditions { ..conditions, now: max(conditions.now, latest_update) }
}

// `members` are this rig's packs.
pub fn Rig.shoot(
  edit self,
  id: RigId,
  number: Number,
  edit members: [Controller],
  conditions: Conditions,
) -> Handled<ShootAnswer> {
  proved require members.size == @lineup.packs.size
  claim (result is :fresh(_)) == (number > old @last_shoot) and result is not :taken
  claim @last_shoot == max(number, old @last_shoot)
  claim if result is not :fresh(_) {
    identical(self, old self) and identical(members, old members)
  }

  claim if result is :fresh(answer) | :repeated(answer) { answer.number == number }
  claim @lineup == old @lineup and @rig_answer == old @rig_answer

  // The answer is remembered as it was given, with the 31 before it, and a repeat gets just that.
  claim if result is :fresh(answer) {
    @shoot_answers == (old @shoot_answers).last_items(31) + [answer]
  }

  claim if result is :repeated(answer) { (old @shoot_answers).has(answer) }
  claim every answer in old @shoot_answers {
    if answer.number == number { result == :repeated(answer) }
  }

  // The light that's reported is the light that's due, and each pack gave just its part of it.
  claim if result is :fresh(answer) {
    answer.light.is_due_from(old members, conditions)
      and answer.ready_in == ready_in(members, conditions)
      and @updated_at == max(old @updated_at, conditions.now)
      and every i in 0..members.size {
        members[i].follows((old members)[i], conditions, answer.light.outputs[i])
          and is_seated(members, i, id, @lineup.sharing)
      }
  }

  if number <= @last_shoot {
    return :repeated(
      @shoot_answers.first_where(answer => answer.number == number) else return :stale
    )
  }

  light = fire_together(edit members, conditions)
  seat(edit members, id, @lineup.sharing, conditions)
  answer = ShootAnswer { number, light, ready_in: ready_in(members, conditions) }
  @last_shoot = number
  if @shoot_answers.size >= remembered_answers { _ = @shoot_answers.remove(0) }
  @shoot_answers.push(answer)
  @updated_at = max(@updated_at, conditions.now)
  :fresh(answer)
}
