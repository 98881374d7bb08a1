// A pack's controller. Datagrams can be repeated and can arrive out of order, so requests are
// numbered, and the controller acts only on a number that's higher than any it has seen.
must not panic

import server/store
import ./bank { Energy, head_count }
import ./division { Division }
import ./pack { Mode, Pack }

// A repeat of one of this many latest triggers gets its first answer again.
const remembered_shots = 32

pub type Number = Int where it >= 1

// How a numbered request was handled. Only a `fresh` one changes the pack.
pub type Handled<T> = fresh(T) | repeated(T) | stale

// What came of new settings. `outputs` is what the heads will give in a full flash.
pub data Setup { number: Number, outputs: [Energy; head_count], dumped: Energy }

pub data Shot { number: Number }

pub type Controller {
  pub readonly pack: Pack = Pack(),
  pub readonly setup: Setup? = none,  // the latest
  pub readonly last_trigger: Int = 0,
  shots: List<Shot> = [],  // The oldest is first.
}

pub Controller is store.Row

pub fn Controller.new() -> Controller { Controller {} }

pub fn Controller.last_setting(self) -> Int { @setup?.number else 0 }

// Settings are numbered apart from triggers. A late copy of old ones mustn't change the lighting.
pub fn Controller.set(edit self, number: Number, mode: Mode, division: Division) -> Handled<Setup> {
  claim (result is :fresh(_)) == (number > old @last_setting())
  claim @last_setting() == max(number, old @last_setting())
  claim if result is not :fresh(_) { identical(self, old self) }

  // Settings are confirmed only if they're the ones in force.
  claim if result is not :stale {
    @pack.mode == mode and @pack.division.levels == division.levels
  }

  if @setup is some(latest) and number <= latest.number {
    is_repeat =
      number == latest.number and mode == @pack.mode and division.levels == @pack.division.levels
    return if is_repeat { :repeated(latest) } else { :stale }
  }

  dumped = @pack.set(mode, division)
  setup = Setup { number, outputs: division.outputs(), dumped }
  @setup = setup
  :fresh(setup)
}

pub fn Controller.trigger(edit self, number: Number) -> Handled<Shot> {
  claim (result is :fresh(_)) == (number > old @last_trigger)
  claim @last_trigger == max(number, old @last_trigger)
  claim if result is not :fresh(_) { identical(self, old self) }

  if number <= @last_trigger {
    return :repeated(@shots.first_where(shot => shot.number == number) else return :stale)
  }

  shot = Shot { number }
  @last_trigger = number
  if @shots.size >= remembered_shots { _ = @shots.remove(0) }
  @shots.push(shot)
  :fresh(shot)
}
