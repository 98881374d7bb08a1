// A pack's controller, which keeps it up to date and answers its numbered requests.
must not panic

import server/store
import ./bank { Energy, HeadIndex, head_count }
import ./division { Division }
import ./ids { RigId }
import ./numbering { Handled, Number, remembered_answers }
import ./pack { Backlog, Flash, Mode, Pack, place_after_swap, spare_place }
import ./quantities { Milliseconds, Watts }

// The time of a request, and the most that each outlet gives.
pub data Conditions { now: Milliseconds, limit: Watts }

// What came of a SET. `outputs` is what the heads will give in a full flash.
pub data SetAnswer {
  number: Number,
  outputs: [Energy; head_count],
  dumped: Energy,
  ready_in: Milliseconds,
}

// What came of a FIRE, which is also called a trigger.
pub data FireAnswer { number: Number, flash: Flash, ready_in: Milliseconds }

// What came of a SWAP, which put the spare in `place`.
pub data SwapAnswer { number: Number, place: HeadIndex, ready_in: Milliseconds }

pub type Controller {
  // The pack is brought up to date only when a request needs it, so `pack_at` says how it is now.
  pub readonly pack: Pack = Pack(),
  pub readonly updated_at: Milliseconds = 0,

  pub readonly set_answer: SetAnswer? = none,  // the latest
  pub readonly last_trigger: Int = 0,
  pub readonly fire_answers: List<FireAnswer> = [],  // The oldest is first.

  pub readonly rig: RigId? = none,

  pub readonly swap_answer: SwapAnswer? = none,  // the latest
}
  // Only triggers that have happened are remembered, and each has one answer.
  claim @fire_answers.size <= remembered_answers
  claim every answer in @fire_answers { answer.number <= @last_trigger }

  // allow(slow-guard): there are at most 32.
  claim every j in 0..@fire_answers.size {
    every i in 0..j { @fire_answers[i].number < @fire_answers[j].number }
  }

  // The confirmation that a repeated SET gets is still true of the pack.
  claim if @set_answer is some(answer) { answer.outputs == @pack.division.outputs() }

  claim every method { @last_trigger >= old @last_trigger }

  // Only time cools a head, and only cooling ends its overheating, wherever it's put.
  claim every method {
    every place in 0..=spare_place { @keeps_heat_of(old self, place) }
  }

// Saved data still has these fields' first names.
pub Controller is store.Row {
  set_answer as "setup"
  fire_answers as "shots"
  swap_answer as "changeover"
}

pub fn Controller.new() -> Controller { Controller {} }

pub fn Controller.last_setting(self) -> Int { @set_answer?.number else 0 }

pub fn Controller.last_swap(self) -> Int { @swap_answer?.number else 0 }

// Where the head that `was` had in `place` is, one request later. Only a new SWAP moves it.
pub spec fn Controller.place_of(self, was: Controller, place: Int) -> Int {
  if @swap_answer is some(latest) and latest.number > was.last_swap() {
    place_after_swap(place, latest.place)
  } else {
    place
  }
}

spec fn Controller.keeps_heat_of(self, was: Controller, place: Int) -> Bool {
  time = @updated_at - was.updated_at
  before = was.pack.head_in(place)
  after = @pack.head_in(@place_of(was, place))
  after.heat >= before.heat_after(time) and if before.is_hot_after(time) { after.is_overheated }
}

// All that its outlet has had to give since it was last brought up to date.
pub spec fn Controller.supply(self, conditions: Conditions) -> Int {
  conditions.limit * max(conditions.now - @updated_at, 0)
}

// The pack's own part of that.
pub spec fn Controller.gain(self, conditions: Conditions) -> Int {
  min(max(@supply(conditions) - @pack.backlog, 0), @pack.shortfall())
}

// The pack as it is by now.
pub fn Controller.pack_at(self, conditions: Conditions) -> Pack {
  spec time = max(conditions.now - @updated_at, 0)
  claim result.charge == @pack.charge + @gain(conditions)
  claim result.backlog == max(@pack.backlog - @supply(conditions), 0)
  claim result.is_ready() == (time >= @pack.ready_in(conditions.limit))
  claim if time == 0 { result == @pack }
  claim result.mode == @pack.mode and result.division == @pack.division
  claim every head in 0..head_count { result.heads[head].follows(@pack.heads[head], time, 0) }
  claim result.spare.follows(@pack.spare, time, 0)

  var pack = @pack
  pack.rest(max(conditions.now - @updated_at, 0), conditions.limit)
  pack
}

// Whether this is `was` brought up to date, with nothing else changed.
pub spec fn Controller.is_caught_up(self, was: Controller, conditions: Conditions) -> Bool {
  @pack == was.pack_at(conditions)
    and @updated_at == max(was.updated_at, conditions.now)
    and @set_answer == was.set_answer
    and @last_trigger == was.last_trigger
    and @fire_answers == was.fire_answers
    and @swap_answer == was.swap_answer
    and @rig == was.rig
}

pub fn Controller.catch_up(edit self, conditions: Conditions) {
  claim @is_caught_up(old self, conditions)

  @pack = @pack_at(conditions)
  @updated_at = max(@updated_at, conditions.now)
}

// Whether the pack is what that of `was` becomes by resting until now, and then giving `light`. It
// has just the charge and the heat that are due. It may have been given another place.
spec fn Controller.pack_follows(
  self,
  was: Controller,
  conditions: Conditions,
  light: [Energy; head_count],
) -> Bool {
  time = max(conditions.now - was.updated_at, 0)
  @pack.charge + light[0] + light[1] + light[2] + light[3] == was.pack.charge + was.gain(conditions)
    and every head in 0..head_count {
      @pack.heads[head].follows(was.pack.heads[head], time, light[head])
    }
    and @pack.spare.follows(was.pack.spare, time, 0)
    and @pack.mode == was.pack.mode
    and @pack.division == was.pack.division
    and @updated_at == was.updated_at + time
}

// The same, for a controller that has had no request of its own, and so has the same answers.
pub spec fn Controller.follows(
  self,
  was: Controller,
  conditions: Conditions,
  light: [Energy; head_count],
) -> Bool {
  @pack_follows(was, conditions, light)
    and @set_answer == was.set_answer
    and @last_trigger == was.last_trigger
    and @fire_answers == was.fire_answers
    and @swap_answer == was.swap_answer
}

pub spec fn Controller.is_rested(self, was: Controller, conditions: Conditions) -> Bool {
  @follows(was, conditions, [0, 0, 0, 0])
}

// A pack that's up to date isn't changed by being brought up to date again.
pub proof fn no_time_changes_nothing(rested: Controller, was: Controller, conditions: Conditions) {
  require rested.is_rested(was, conditions), was.updated_at >= conditions.now
  require rested.pack.backlog == was.pack.backlog
  claim rested.pack == was.pack
}

// Gives the pack a place in a rig, or in none. The time until now counts in its old place.
pub fn Controller.move_to(edit self, rig: RigId?, backlog: Backlog, conditions: Conditions) {
  claim @is_rested(old self, conditions) and @rig == rig and @pack.backlog == backlog

  @catch_up(conditions)
  @rig = rig
  @pack.wait_behind(backlog)
}

// Settings are numbered apart from triggers. A late copy of old ones mustn't change the lighting.
pub fn Controller.set(
  edit self,
  number: Number,
  mode: Mode,
  division: Division,
  conditions: Conditions,
) -> Handled<SetAnswer> {
  claim (result is :fresh(_)) == (number > old @last_setting())
  claim @last_setting() == max(number, old @last_setting()) and result is not :taken
  claim if result is not :fresh(_) { identical(self, old self) }
  claim @last_trigger == old @last_trigger and @fire_answers == old @fire_answers
  claim @rig == old @rig and @swap_answer == old @swap_answer
  claim if result is :fresh(_) { @pack.backlog == (old self).pack_at(conditions).backlog }

  // A repeat of the latest settings gets their first answer.
  claim if result is :fresh(answer) | :repeated(answer) {
    @set_answer == answer and answer.number == number
  }

  claim (result is :repeated(_))
    == (number == old @last_setting()
      and mode == old @pack.mode
      and division.levels == old @pack.division.levels)

  // Changing the settings is no way to skip the wait for a head to cool.
  claim if result is :fresh(_) {
    @updated_at == max(old @updated_at, conditions.now)
      and @pack.heads == (old self).pack_at(conditions).heads
      and @pack.spare == (old self).pack_at(conditions).spare
  }

  // It gains no charge and dumps only a surplus, and the wait is that of its new settings.
  claim if result is :fresh(answer) {
    @pack.charge + answer.dumped == (old self).pack_at(conditions).charge
      and (answer.dumped == 0 or @pack.charge == division.full_charge())
      and answer.ready_in == @pack.ready_in(conditions.limit)
  }

  // Settings are confirmed only if they're the ones in force.
  claim if result is not :stale {
    @pack.mode == mode and @pack.division.levels == division.levels
  }

  claim if result is :fresh(answer) {
    @pack.division == division
      and every head in 0..head_count { answer.outputs[head] == @pack.division.output(head) }
  }

  if @set_answer is some(latest) and number <= latest.number {
    is_repeat =
      number == latest.number and mode == @pack.mode and division.levels == @pack.division.levels
    return if is_repeat { :repeated(latest) } else { :stale }
  }

  @catch_up(conditions)
  dumped = @pack.set(mode, division)
  answer = SetAnswer {
    number,
    outputs: division.outputs(),
    dumped,
    ready_in: @pack.ready_in(conditions.limit),
  }

  @set_answer = answer
  :fresh(answer)
}

pub fn Controller.trigger(
  edit self,
  number: Number,
  conditions: Conditions,
) -> Handled<FireAnswer> {
  claim (result is :fresh(_)) == (number > old @last_trigger)
  claim @last_trigger == max(number, old @last_trigger) and result is not :taken
  claim if result is not :fresh(_) { identical(self, old self) }
  claim if result is :fresh(answer) | :repeated(answer) { answer.number == number }
  claim @set_answer == old @set_answer and @rig == old @rig and @swap_answer == old @swap_answer

  // The answer is remembered as it was given, with the 31 before it, and a repeat gets just that.
  claim if result is :fresh(answer) {
    @fire_answers == (old @fire_answers).last_items(31) + [answer]
  }

  claim if result is :repeated(answer) { (old @fire_answers).has(answer) }
  claim every answer in old @fire_answers {
    if answer.number == number { result == :repeated(answer) }
  }

  // What's reported is the pack's own flash, so all that `Pack.fire` claims is true of it. It's all
  // or nothing in matched mode, and a head that's still overheated gives none of it.
  claim Pack.fire.calls.size == if result is :fresh(_) { 1 } else { 0 }
  claim before Pack.fire(pack) { pack == (old self).pack_at(conditions) }
  claim if result is :fresh(answer) {
    any Pack.fire(_) returned flash { flash == answer.flash }
  }

  // Whether the frame was full, weak or held, the pack loses just that charge and gains just that
  // heat. It keeps its turn at the outlet.
  claim if result is :fresh(answer) {
    @pack_follows(old self, conditions, answer.flash.outputs)
      and @pack.backlog == (old self).pack_at(conditions).backlog
  }

  // The wait is that of the pack as the flash left it, which `Pack.rest` proves exact.
  claim if result is :fresh(answer) { answer.ready_in == @pack.ready_in(conditions.limit) }

  // A trigger that waited as long as it had to gets the confirmed levels.
  claim if result is :fresh(answer)
      and @updated_at - old @updated_at >= old @pack.ready_in(conditions.limit) {
    answer.flash.outputs == @pack.division.outputs()
  }

  if number <= @last_trigger {
    return :repeated(
      @fire_answers.first_where(answer => answer.number == number) else return :stale
    )
  }

  @catch_up(conditions)
  flash = @pack.fire()
  answer = FireAnswer { number, flash, ready_in: @pack.ready_in(conditions.limit) }
  @last_trigger = number
  if @fire_answers.size >= remembered_answers { _ = @fire_answers.remove(0) }
  @fire_answers.push(answer)
  :fresh(answer)
}

// SWAPs are numbered apart too. A copy of one would put back the head that it took out.
pub fn Controller.swap(
  edit self,
  number: Number,
  place: HeadIndex,
  conditions: Conditions,
) -> Handled<SwapAnswer> {
  claim (result is :fresh(_)) == (number > old @last_swap()) and result is not :taken
  claim if result is not :fresh(_) { identical(self, old self) }
  claim @set_answer == old @set_answer
    and @last_trigger == old @last_trigger
    and @fire_answers == old @fire_answers
  claim @rig == old @rig

  // A repeat of the latest SWAP, with the same head, gets its first answer.
  claim (result is :repeated(_))
    == (number == old @last_swap() and old @swap_answer?.place == place)
  claim if result is :fresh(answer) | :repeated(answer) {
    @swap_answer == answer and answer.number == number and answer.place == place
  }

  // It takes no time, and the wait is that of the pack with its new head.
  claim if result is :fresh(answer) {
    @pack.is_swap_of((old self).pack_at(conditions), place)
      and @updated_at == max(old @updated_at, conditions.now)
      and answer.ready_in == @pack.ready_in(conditions.limit)
  }

  if @swap_answer is some(latest) and number <= latest.number {
    is_repeat = number == latest.number and place == latest.place
    return if is_repeat { :repeated(latest) } else { :stale }
  }

  @catch_up(conditions)
  @pack.swap(place)
  answer = SwapAnswer { number, place, ready_in: @pack.ready_in(conditions.limit) }
  @swap_answer = answer
  :fresh(answer)
}

// Fires for the pack's rig, which has its own numbers and answers.
pub fn Controller.fire_for_rig(edit self, conditions: Conditions) -> [Energy; head_count] {
  proved require @pack_at(conditions).is_ready()
  claim result == (old @pack.division).outputs() and @follows(old self, conditions, result)

  @catch_up(conditions)
  @pack.fire().outputs
}
