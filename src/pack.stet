// One flash pack, which charges its bank, dumps what it doesn't need, and fires its heads.
must not panic

import server/store
import ./bank { Energy, Fill, head_count }
import ./division { Division }
import ./quantities { Milliseconds, Watts }

pub type Mode =
  | matched  // All heads fire at their set levels, or none does.
  | free     // Each head that can fire does, with whatever charge there is.

// Why a pack can't give a full flash.
pub type Obstacle = off | charging

pub type Verdict =
  | full            // Every head gave its set level.
  | weak(Obstacle)  // There was some light, but less than that.
  | held(Obstacle)  // Nothing fired.

pub data Flash { verdict: Verdict, outputs: [Energy; head_count] }

pub type Pack {
  pub readonly mode: Mode,
  pub readonly division: Division,

  // The connected capacitors share this in proportion to their sizes.
  pub readonly charge: Energy,
}
  // There's never a surplus, which would make a frame too bright.
  claim @charge <= @division.full_charge()

pub Pack is store.Row

pub fn Pack.new() -> Pack {
  Pack { mode: :matched, division: Division.all_off(), charge: 0 }
}

// Switches to a new division, keeping as much of the charge as it needs. Returns what was dumped.
pub fn Pack.set(edit self, mode: Mode, division: Division) -> Energy {
  claim @mode == mode and @division == division
  claim @charge + result == old @charge
  claim result == 0 or @charge == division.full_charge()

  kept = min(@charge, division.full_charge())
  dumped = @charge - kept
  @charge = kept
  @mode = mode
  @division = division
  dumped
}

// Lets time pass.
pub fn Pack.rest(edit self, time: Milliseconds, outlet: Watts) {
  claim old @charge <= @charge <= old @charge + outlet * time
  claim @charge == old @charge + outlet * time or @charge == @division.full_charge()
  claim @mode == old @mode and @division == old @division

  @charge = min(@charge + outlet * time, @division.full_charge())
}

pub fn Pack.obstacle(self) -> Obstacle? {
  if @division.full_charge() == 0 { return :off }
  if @charge < @division.full_charge() { :charging } else { none }
}

// How long it has to rest before it can give its set levels.
pub fn Pack.ready_in(self, outlet: Watts) -> Milliseconds {
  (@division.full_charge() - @charge).ceil_div(outlet)
}

pub fn Pack.fire(edit self) -> Flash {
  spec is_as_set = every head in 0..head_count {
    result.outputs[head] == (old @division).output(head)
  }

  spec is_dark = every head in 0..head_count { result.outputs[head] == 0 }

  claim @mode == old @mode and @division == old @division
  claim if @mode is :matched { is_as_set or is_dark }
  claim if old @charge == @division.full_charge() { is_as_set }
  claim (result.verdict is :full) == (is_as_set and not is_dark)
  claim (result.verdict is :held(_)) == is_dark

  // No head is brighter than it was set to be.
  claim every head in 0..head_count { result.outputs[head] <= @division.output(head) }

  // The light is exactly what left the bank, and a head gets only its own capacitors' part of it.
  claim @charge + result.outputs[0] + result.outputs[1] + result.outputs[2] + result.outputs[3]
    == old @charge
  claim every head in 0..head_count {
    result.outputs[head] * @division.units() <= old @charge * @division.wiring.units(head)
  }

  obstacle = @obstacle()
  fill = if @mode is :matched and obstacle is not none { 0 } else { @fill() }
  outputs: [Energy; head_count] = [
    @division.wiring.units(0) * fill,
    @division.wiring.units(1) * fill,
    @division.wiring.units(2) * fill,
    @division.wiring.units(3) * fill,
  ]
  spent = outputs[0] + outputs[1] + outputs[2] + outputs[3]
  @charge -= spent

  verdict: Verdict = match obstacle {
    none => :full
    some(cause) if spent == 0 => :held(cause)
    some(cause) => :weak(cause)
  }

  Flash { verdict, outputs }
}

// How far the connected capacitors are charged now.
fn Pack.fill(self) -> Fill {
  claim result <= @division.fill and result * @division.units() <= @charge

  if @division.units() == 0 { 0 } else { @charge / @division.units() }
}
