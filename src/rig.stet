// A rig: packs that are fired as one. Like a pack's controller, it acts only on a number that's
// higher than any it has seen.
must not panic

import server/store
import ./controller { Conditions, Controller, Handled, Number, RigId, remembered_shots }
import ./lineup { Light, Lineup, fire_together, ready_in, seat }
import ./quantities { Milliseconds }

// What came of a new lineup.
pub data Arrangement { number: Number, ready_in: Milliseconds }

// What came of a SHOOT.
pub data Volley { number: Number, light: Light, ready_in: Milliseconds }

pub type Rig {
  pub readonly lineup: Lineup = Lineup {},
  pub readonly arrangement: Arrangement? = none,  // the latest
  pub readonly last_shoot: Int = 0,
  pub readonly volleys: List<Volley> = [],  // The oldest is first.

  // A restart goes on from the latest change, and an empty rig has no pack to keep the time of one.
  pub readonly updated_at: Milliseconds = 0,
}

pub Rig is store.Row

pub fn Rig.new() -> Rig { Rig {} }

pub fn Rig.last_arrangement(self) -> Int { @arrangement?.number else 0 }

// `members` are the new lineup's packs.
pub fn Rig.arrange(
  edit self,
  id: RigId,
  number: Number,
  lineup: Lineup,
  edit members: [Controller],
  conditions: Conditions,
) -> Handled<Arrangement> {
  proved require members.size == lineup.packs.size

  if @arrangement is some(latest) and number <= latest.number {
    return if number == latest.number and lineup == @lineup { :repeated(latest) } else { :stale }
  }

  if members.any(member => member.rig is some(other) and other != id) { return :taken }

  // Packs that take turns have to count from the same moment, even if this request's time is early.
  latest_update = members.map(member => member.updated_at).max() else 0
  start = Conditions { ..conditions, now: max(conditions.now, latest_update) }
  seat(edit members, id, lineup.sharing, start)
  arrangement = Arrangement { number, ready_in: ready_in(members, start) }
  @lineup = lineup
  @arrangement = arrangement
  @updated_at = max(@updated_at, conditions.now)
  :fresh(arrangement)
}

// `members` are this rig's packs.
pub fn Rig.shoot(
  edit self,
  id: RigId,
  number: Number,
  edit members: [Controller],
  conditions: Conditions,
) -> Handled<Volley> {
  proved require members.size == @lineup.packs.size

  if number <= @last_shoot {
    return :repeated(@volleys.first_where(volley => volley.number == number) else return :stale)
  }

  light = fire_together(edit members, conditions)
  seat(edit members, id, @lineup.sharing, conditions)
  volley = Volley { number, light, ready_in: ready_in(members, conditions) }
  @last_shoot = number
  if @volleys.size >= remembered_shots { _ = @volleys.remove(0) }
  @volleys.push(volley)
  @updated_at = max(@updated_at, conditions.now)
  :fresh(volley)
}
