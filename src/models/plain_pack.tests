// A plain model of a pack's charge and heat, for the tests in this folder. It follows README.md a
// millisecond at a time, with its own copy of the figures, and shares no code with the packs.
import ../bank { Energy, HeadIndex }
import ../pack { Flash, Mode, Obstacle, Pack }

// Each of these can be matched exactly.
pub table Look | levels: [Energy; 4] {
  dark         | [0, 0, 0, 0]
  soft         | [0, 50_000, 25_000, 0]
  portrait     | [800_000, 400_000, 200_000, 100_000]
  group        | [2_000_000, 250_000, 0, 250_000]
}

pub data PlainPack {
  is_matched: Bool = true,
  levels: [Energy; 4] = [0; 4],
  charge: Int = 0,

  // The fifth is the spare.
  heat: [Int; 5] = [0; 5],
  is_hot: [Bool; 5] = [false; 5],
}

pub fn PlainPack.is_blocked(self) -> Bool {
  [0, 1, 2, 3].any(head => @is_hot[head] and @levels[head] > 0)
}

pub fn PlainPack.is_ready(self) -> Bool { @charge == @levels.sum() and not @is_blocked() }

// Lets a millisecond pass, and returns what it took of this supply.
pub fn PlainPack.tick(edit self, supply: Int) -> Int {
  for head in 0..5 {
    @heat[head] = max(@heat[head] - 100, 0)
    if @heat[head] <= 6_000_000 { @is_hot[head] = false }
  }

  drawn = min(supply, @levels.sum() - @charge)
  @charge += drawn
  drawn
}

// Returns the surplus that it dumps.
pub fn PlainPack.set(edit self, mode: Mode, look: Look) -> Int {
  surplus = max(@charge - look.levels.sum(), 0)
  @is_matched = mode is :matched
  @levels = look.levels
  @charge -= surplus
  surplus
}

pub fn PlainPack.swap(edit self, place: HeadIndex) {
  @heat.swap(place, 4)
  @is_hot.swap(place, 4)
}

pub fn PlainPack.give(edit self, outputs: [Energy; 4]) {
  for head, output in outputs {
    @charge -= output
    @heat[head] += output
    if @heat[head] >= 12_000_000 { @is_hot[head] = true }
  }
}

// Checks the flash that the real pack gave on a trigger, and then takes its effects.
pub fn PlainPack.witness(edit self, flash: Flash) {
  wanted = @levels.sum()
  is_full = wanted > 0 and @is_ready()
  for head, output in flash.outputs {
    if @levels[head] == 0 or @is_hot[head] or (@is_matched and not is_full) {
      expect output == 0
    } else if @charge == wanted {
      expect output == @levels[head]
    } else {
      // Each unit of capacitance may keep a fraction of a millijoule.
      share = @charge * @levels[head] / wanted
      expect share - 252 <= output <= share
    }
  }

  obstacle: Obstacle = if wanted == 0 { :off } else if @is_blocked() { :hot } else { :charging }
  is_lit = flash.outputs.sum() > 0
  expect flash.verdict
    == if is_full { :full } else if is_lit { :weak(obstacle) } else { :held(obstacle) }

  @give(flash.outputs)
}

pub fn PlainPack.check_charge_and_heat(self, real: Pack) {
  expect real.charge == @charge
  for index, head in real.heads[..] + [real.spare] {
    expect head.heat == @heat[index] and head.is_overheated == @is_hot[index]
  }
}
