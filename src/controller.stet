// A pack's controller. Datagrams can be repeated and can arrive out of order, so requests are
// numbered, and the controller acts only on a number that's higher than any it has seen.
must not panic

import server/store

// A repeat of one of this many latest triggers gets its first answer again.
const remembered_shots = 32

pub type Number = Int where it >= 1

// How a numbered request was handled. Only a `fresh` one changes the pack.
pub type Handled<T> = fresh(T) | repeated(T) | stale

pub data Shot { number: Number }

pub type Controller {
  pub readonly last_trigger: Int = 0,
  shots: List<Shot> = [],  // The oldest is first.
}

pub Controller is store.Row

pub fn Controller.new() -> Controller { Controller {} }

pub fn Controller.trigger(edit self, number: Number) -> Handled<Shot> {
  claim (result is :fresh(_)) == (number > old @last_trigger)
  claim @last_trigger == max(number, old @last_trigger)
  claim if result is not :fresh(_) { identical(self, old self) }

  if number <= @last_trigger {
    return :repeated(@shots.first_where(shot => shot.number == number) else return :stale)
  }

  shot = Shot { number }
  @last_trigger = number
  if @shots.size >= remembered_shots { _ = @shots.remove(0) }
  @shots.push(shot)
  :fresh(shot)
}
