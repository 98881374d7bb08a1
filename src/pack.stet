// One flash pack, which charges its bank, dumps what it doesn't need, and fires its heads.
must not panic

import server/store
import ./bank { Energy, Fill, HeadIndex, head_count, max_charge }
import ./division { Division }
import ./head { Head }
import ./quantities { Milliseconds, Watts }

pub type Mode =
  | matched  // All heads fire at their set levels, or none does.
  | free     // Each head that can fire does, with whatever charge there is.

// Why a pack can't give a full flash.
pub type Obstacle = off | hot | charging

pub type Verdict =
  | full            // Every head gave its set level.
  | weak(Obstacle)  // There was some light, but less than that.
  | held(Obstacle)  // Nothing fired.

pub data Flash { verdict: Verdict, outputs: [Energy; head_count] }

pub spec fn Flash.total(self) -> Int { @outputs[0] + @outputs[1] + @outputs[2] + @outputs[3] }

// The most packs that a rig can have, and so the most that can share an outlet.
pub const max_rig_size = 8

// The charge that some packs on one outlet are short of, in all.
pub type Backlog = Int where 0 <= it <= max_rig_size * max_charge

pub type Pack {
  pub readonly mode: Mode,
  pub readonly division: Division,

  // The connected capacitors share this in proportion to their sizes.
  pub readonly charge: Energy,
  pub readonly heads: [Head; head_count],

  // What its outlet has to give other packs before it's this one's turn.
  pub readonly backlog: Backlog = 0,

  // The head that's in none of the four places.
  pub readonly spare: Head = Head(),
}
  // There's never a surplus, which would make a frame too bright.
  claim @charge <= @division.full_charge()

pub Pack is store.Row

pub fn Pack.new() -> Pack {
  Pack { mode: :matched, division: Division.all_off(), charge: 0, heads: [Head(); head_count] }
}

// Switches to a new division, keeping as much of the charge as it needs. Returns what was dumped.
pub fn Pack.set(edit self, mode: Mode, division: Division) -> Energy {
  claim @mode == mode and @division == division and @heads == old @heads and @spare == old @spare
  claim @charge + result == old @charge and @backlog == old @backlog
  claim result == 0 or @charge == division.full_charge()

  kept = min(@charge, division.full_charge())
  dumped = @charge - kept
  @charge = kept
  @mode = mode
  @division = division
  dumped
}

// Claims follow a head from place to place. They count the spare's as one more, after the four.
pub const spare_place = head_count

pub spec fn Pack.head_in(self, place: Int) -> Head {
  if 0 <= place < head_count { @heads[place] } else { @spare }
}

// Where the head that was in `place` is, after a swap at `swapped`.
pub spec fn place_after_swap(place: Int, swapped: HeadIndex) -> Int {
  if place == swapped { spare_place } else if place == spare_place { swapped } else { place }
}

// Whether this is `was` with the spare and the head in `place` exchanged, and nothing else changed.
pub spec fn Pack.is_swap_of(self, was: Pack, place: HeadIndex) -> Bool {
  @spare == was.heads[place]
    and every head in 0..head_count {
      @heads[head] == if head == place { was.spare } else { was.heads[head] }
    }
    and @mode == was.mode
    and @division == was.division
    and @charge == was.charge
    and @backlog == was.backlog
}

// Exchanges the spare with the head in this place. A level belongs to the place, and heat to the
// head, so a spare that's still overheated has to finish cooling before it fires.
pub fn Pack.swap(edit self, place: HeadIndex) {
  claim @is_swap_of(old self, place)

  // Any other spare leaves the next frame waiting only for charge and the other heads.
  claim if not old @spare.is_overheated {
    @is_ready()
      == (@shortfall() == 0 and every head in 0..head_count {
        head == place or not (@is_on(head) and @heads[head].is_overheated)
      })
  }

  swap(edit @heads[place], edit @spare)
}

pub fn Pack.wait_behind(edit self, backlog: Backlog) { @backlog = backlog }

// The charge that it still needs for a full flash.
pub fn Pack.shortfall(self) -> Energy { @division.full_charge() - @charge }

// Lets time pass.
pub fn Pack.rest(edit self, time: Milliseconds, limit: Watts) {
  claim @charge == min(old @charge + max(limit * time - old @backlog, 0), @division.full_charge())
  claim @backlog == max(old @backlog - limit * time, 0)
  claim @mode == old @mode and @division == old @division
  claim every head in 0..head_count { @heads[head].follows(old @heads[head], time, 0) }
  claim @spare.follows(old @spare, time, 0)

  // The wait that a client is told is long enough, and no longer than it has to be.
  claim @is_ready() == (time >= old @ready_in(limit))

  supply = limit * time
  to_others = min(supply, @backlog)
  @backlog -= to_others
  @charge += min(supply - to_others, @shortfall())
  for edit head in @heads { head.cool(time) }
  @spare.cool(time)
}

pub spec fn Pack.is_ready(self) -> Bool {
  @charge == @division.full_charge() and every head in 0..head_count {
    @division.levels[head] == 0 or not @heads[head].is_overheated
  }
}

fn Pack.is_on(self, head: HeadIndex) -> Bool { @division.levels[head] > 0 }

pub spec fn Pack.is_off(self) -> Bool {
  every head in 0..head_count { @division.levels[head] == 0 }
}

pub spec fn Pack.has_hot_head(self) -> Bool {
  any head in 0..head_count { @division.levels[head] > 0 and @heads[head].is_overheated }
}

pub fn Pack.obstacle(self) -> Obstacle? {
  claim (result == :off) == @is_off() and (result == :hot) == @has_hot_head()
  claim (result is none or result == :off) == @is_ready()

  if @division.full_charge() == 0 { return :off }
  for head in 0..head_count {
    if @is_on(head) and @heads[head].is_overheated { return :hot }
  }

  if @charge < @division.full_charge() { :charging } else { none }
}

// How long it has to rest before it can give its set levels.
pub fn Pack.ready_in(self, limit: Watts) -> Milliseconds {
  var wait: Milliseconds = if @shortfall() == 0 {
    0
  } else {
    (@backlog + @shortfall()).ceil_div(limit)
  }

  for head in 0..head_count {
    if @is_on(head) { wait = max(wait, @heads[head].ready_in()) }
  }

  wait
}

pub fn Pack.fire(edit self) -> Flash {
  spec is_as_set = every head in 0..head_count {
    result.outputs[head] == (old @division).output(head)
  }

  spec is_dark = every head in 0..head_count { result.outputs[head] == 0 }

  claim @mode == old @mode and @division == old @division and @backlog == old @backlog
  claim @spare == old @spare
  claim if @mode is :matched { is_as_set or is_dark }
  claim if old @is_ready() { is_as_set }
  claim (result.verdict is :full) == (is_as_set and not is_dark)
  claim (result.verdict is :held(_)) == is_dark

  // The reason says what to do about the frame: turn a head on, let one cool, or wait for charge.
  claim if result.verdict is :weak(reason) | :held(reason) {
    match reason {
      :off => (old self).is_off()
      :hot => (old self).has_hot_head()
      :charging => not (old self).has_hot_head() and old @charge < @division.full_charge()
    }
  }

  // An overheated head stays dark, and every other is heated by what it gives.
  claim every head in 0..head_count {
    if old @heads[head].is_overheated { result.outputs[head] == 0 and @heads[head].is_overheated }
  }

  claim every head in 0..head_count {
    @heads[head].follows(old @heads[head], 0, result.outputs[head])
  }

  // No head is brighter than it was set to be.
  claim every head in 0..head_count { result.outputs[head] <= @division.output(head) }

  // The light is exactly what left the bank, and a head gets only its own capacitors' part of it.
  claim @charge + result.total() == old @charge
  claim every head in 0..head_count {
    result.outputs[head] * @division.units() <= old @charge * @division.wiring.units(head)
  }

  // In free mode a cool head gets all of that part, but for under a millijoule in each unit.
  claim every head in 0..head_count {
    if @mode is :free and not old @heads[head].is_overheated and @division.units() > 0 {
      result.outputs[head] == @division.wiring.units(head) * (old @charge / @division.units())
    }
  }

  // Even in a weak frame, the heads that fire keep their ratios.
  claim every a in 0..head_count {
    every b in 0..head_count {
      old @heads[a].is_overheated
        or old @heads[b].is_overheated
        or result.outputs[a] * @division.wiring.units(b)
          == result.outputs[b] * @division.wiring.units(a)
    }
  }

  obstacle = @obstacle()
  fill = if @mode is :matched and obstacle is not none { 0 } else { @fill() }
  outputs = [@output(0, fill), @output(1, fill), @output(2, fill), @output(3, fill)]
  spent = outputs[0] + outputs[1] + outputs[2] + outputs[3]
  @charge -= spent
  for head in 0..head_count { @heads[head].flash(outputs[head]) }

  verdict: Verdict = match obstacle {
    none => :full
    some(cause) if spent == 0 => :held(cause)
    some(cause) => :weak(cause)
  }

  Flash { verdict, outputs }
}

// An overheated head's part of the charge stays in the bank.
fn Pack.output(self, head: HeadIndex, fill: Fill) -> Energy {
  if @heads[head].is_overheated { 0 } else { @division.wiring.units(head) * fill }
}

// How far the connected capacitors are charged now.
fn Pack.fill(self) -> Fill {
  claim result <= @division.fill and result * @division.units() <= @charge

  if @division.units() == 0 { 0 } else { @charge / @division.units() }
}
