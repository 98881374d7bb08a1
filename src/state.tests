import ./helpers { at, one_head }

pub fn empty_state(limit: Watts = 1_000) -> State { State { saved_watts: limit } }

fn Controller.then_fire(self, number: Number, now: Milliseconds = 0) -> Controller {
  var next = copy self
  _ = next.trigger(number, at(now))
  next
}

// Sets the first head to 2,000 J, which takes 2 s to charge.
fn Controller.then_set(
  self,
  number: Number,
  mode: Mode = :matched,
  now: Milliseconds = 0,
) -> Controller {
  var next = copy self
  _ = next.set(number, mode, one_head(2_000_000), at(now))
  next
}

fn Controller.then_swap(self, number: Number, place: HeadIndex) -> Controller {
  var next = copy self
  _ = next.swap(number, place, at(@updated_at))
  next
}

// Returns the rule that refuses this edit, when pack 1 starts out as `was`.
fn refusal(was: Controller, make_edit: fn(edit State)) -> Text? {
  var before = empty_state()
  before.put(1, was)
  refusal_from(before, make_edit)
}

fn refusal_from(before: State, make_edit: fn(edit State)) -> Text? {
  var after = copy before, tx = saved_state.fake_tx("", Moment.epoch())
  make_edit(edit after)
  saved_state.run_rules(before, after, edit tx)
  tx.broken_rule.map(broken => "{broken}")
}

fn refusal_to_replace(was: Controller, changed: Controller) -> Text? {
  refusal(was, state => state.put(1, changed))
}

test "no change may forget a trigger" {
  was = Controller().then_fire(5)
  rule = "a trigger's number can't be used again"
  expect refusal_to_replace(was, Controller().then_fire(6)) is none
  expect refusal(was, state => state.put(2, Controller().then_fire(1))) is none
  expect refusal_to_replace(was, Controller().then_fire(4)) == rule
  expect refusal(was, state => state.packs.remove(1)) == rule
}

test "no change may forget a SET, or put other settings under its number" {
  was = Controller().then_set(5)
  rule = "a SET's number can't be used again"
  expect refusal_to_replace(was, was.then_set(6, :free)) is none
  expect refusal_to_replace(was, was.then_fire(1)) is none
  expect refusal_to_replace(was, Controller().then_set(4)) == rule
  expect refusal_to_replace(was, Controller().then_set(5, :free)) == rule
  expect refusal(was, state => state.packs.remove(1)) == rule
}

test "no change may forget a SWAP, or put another head under its number" {
  was = Controller().then_swap(5, 0)
  rule = "a SWAP's number can't be used again"
  expect refusal_to_replace(was, was.then_swap(6, 1)) is none
  expect refusal_to_replace(was, was.then_fire(1)) is none
  expect refusal_to_replace(was, Controller().then_swap(4, 0)) == rule
  expect refusal_to_replace(was, Controller().then_swap(5, 1)) == rule
  expect refusal(was, state => state.packs.remove(1)) == rule
}

test "no change may turn a pack's time back" {
  was = Controller().then_fire(1, now: 500)
  expect refusal_to_replace(was, was.then_fire(2, now: each(499, 500, 501))) is none
  expect refusal_to_replace(was, Controller().then_fire(2, now: 499))
    == "a pack's time can't go back"
}

test "no change may rewrite a trigger's answer, or make one up for a number that was skipped" {
  ready = Controller().then_set(1)
  was = ready.then_fire(5, now: 1_999)
  rule = "a trigger's answer can't be rewritten"
  expect refusal_to_replace(was, was.then_fire(6, now: 2_000)) is none
  expect refusal_to_replace(was, ready.then_fire(5, now: 2_000)) == rule
  expect refusal_to_replace(was, ready.then_fire(4).then_fire(5, now: 1_999)) == rule
}

test "no change may cool a head faster than time does" {
  ready = Controller().then_set(1)
  var hot = copy ready
  for number in 1..=7 { hot = hot.then_fire(number, now: 2_000 * number) }

  // Its head has 12,800 J of heat, and has cooled at 82 s.
  rule = "only time cools a head"
  expect refusal_to_replace(hot, hot.then_fire(8, now: each(14_000, 81_999, 82_000))) is none
  expect refusal_to_replace(hot, ready.then_fire(8, now: 14_000)) == rule

  // This one has heat enough, 11,000 J, but has never overheated.
  var warm = copy ready
  for number in 1..=6 {
    warm = warm.then_fire(7 + number, now: 60_000 + 2_000 * number)
  }

  expect refusal_to_replace(hot, warm) == rule
}

test "no change may lose a swapped head's heat, or move it without a new SWAP" {
  ready = Controller().then_set(1)
  warm = ready.then_fire(1, now: 2_000)
  was = warm.then_swap(5, 0)
  rule = "only time cools a head"
  expect refusal_to_replace(warm, was) is none
  expect refusal_to_replace(was, was.then_swap(6, each(0, 3))) is none

  // The warm head isn't where the latest SWAP would have put it.
  expect refusal_to_replace(warm, warm.then_swap(4, 0).then_swap(5, 1)) == rule
  expect refusal_to_replace(was, was.then_swap(6, 0).then_swap(7, 1)) == rule

  // This has the same SWAP as `was`, but the warm head is back in its first place.
  swapped_twice = warm.then_swap(4, 0).then_swap(5, 0)
  expect swapped_twice.swap_answer == was.swap_answer
  expect refusal_to_replace(was, swapped_twice) == rule
}

test "no change may charge a pack faster than the outlet that it was on" {
  was = Controller().then_set(1)
  limit: Watts = each(1_000, 1_001)
  var changed = copy was
  changed.catch_up(at(100, limit))
  refused = refusal(was, state => {
    state.plug_in(limit)
    state.put(1, changed)
  })

  if limit == 1_000 {
    expect refused is none
  } else {
    expect refused == "a pack can't charge faster than its outlet allows"
  }
}

test "a pack that's moved to another outlet has just the charge that the old one gave it" {
  var state = empty_state()
  state.put(1, Controller().then_set(1))
  state.put(2, Controller().then_fire(1, now: 500))
  state.plug_in(each(10, 10_000))
  expect state.controller(1).pack_at(state.conditions(500)).charge == 500_000
  expect state.controller(1).pack_at(state.conditions(501)).charge == 500_000 + state.limit()
}

test "data that has no limit is taken to have charged at 1 W, but isn't said to have had that" {
  var state = State {}
  state.put(1, Controller().then_set(1))
  state.put(2, Controller().then_fire(1, now: 500))
  expect state.saved_limit() is none

  watts: Watts = each(1, 1_500, 10_000)
  state.plug_in(watts)
  expect state.saved_limit() == watts and state.controller(1).pack.charge == 500
}

test "the time goes on from the latest change, whichever pack had it" {
  var state = State {}
  expect state.latest_update() == 0

  busy: PackId = each(1, 2, 3)
  for id in 1..=3 {
    state.put(id, Controller().then_fire(1, now: if id == busy { 9_000 } else { id }))
  }

  expect state.latest_update() == 9_000
}

// ## Rigs

pub fn shared(packs: List<PackId>) -> Lineup { Lineup { sharing: :shared, packs } }

// Packs 1 and 2 are empty, need 2,000 J each, and share an outlet as rig 1.
pub fn rigged() -> State {
  var state = empty_state()
  for id in 1..=2 { state.put(id, Controller().then_set(1)) }
  expect state.arrange(1, 1, shared([1, 2]), 0) == :fresh(RigAnswer { number: 1, ready_in: 4_000 })
  state
}

// The joules in packs 1 and 2.
fn State.joules(self, now: Milliseconds) -> List<Int> {
  [1, 2].map(id => @controller(id).pack_at(@conditions(now)).charge / 1_000)
}

test "an earlier pack that's fired takes the outlet back" {
  var state = rigged()
  expect state.trigger(1, 1, 2_500) is :fresh(answer) and answer.ready_in == 2_000
  expect state.joules(4_500) == [2_000, 500]
  expect state.joules(4_600) == [2_000, 600]
}

test "an earlier pack that's turned off gives the outlet up" {
  var state = rigged()
  _ = state.set(1, 2, :matched, Division.all_off(), 500)
  expect state.joules(600) == [0, 100]
}

test "a pack keeps its turn through a SWAP, and a restart goes on from then" {
  var state = rigged()
  id: PackId = each(1, 2)
  expect state.swap(id, 1, 0, 500) is :fresh(answer) and answer.ready_in == 2_000 * id - 500
  expect state.latest_update() == 500
  expect state.joules(2_500) == [2_000, 500]
}

test "a pack that leaves a rig has its own outlet from then on" {
  var state = rigged()
  _ = state.arrange(1, 2, each(shared([1]), shared([2]), Lineup {}), 500)
  expect state.joules(600) == [600, 100]
}

test "a shared outlet's old limit counts until the last change, even one to an empty rig" {
  var state = rigged()
  _ = state.arrange(2, 1, Lineup {}, 1_500)
  expect state.latest_update() == 1_500
  state.plug_in(2_000)
  expect state.joules(1_500) == [1_500, 0]
  expect state.joules(2_000) == [2_000, 500]
}

test "a rig that's made with an early time doesn't give two packs the same stretch of it" {
  var state = empty_state()
  state.put(1, Controller().then_set(1, now: 500))
  state.put(2, Controller().then_set(1, now: 0))
  _ = state.arrange(1, 1, shared([1, 2]), 0)
  expect state.joules(2_500) == [2_000, 500]
}

test "no change may charge a pack before its turn" {
  before = rigged()
  expect refusal_from(before, state => { _ = state.shoot(1, 1, each(1_999, 2_001)) }) is none

  var alone = Controller().then_set(1)
  alone.catch_up(at(each(1, 2_001)))
  expect refusal_from(before, state => state.put(2, alone))
    == "a pack can't charge faster than its outlet allows"
}

// An empty rig that has had this RIG, and then these SHOOTs.
fn rig_after(rig_number: Number, shoot_numbers: [Number], now: Milliseconds = 0) -> Rig {
  var state = State {}
  _ = state.arrange(1, rig_number, Lineup {}, now)
  for number in shoot_numbers { _ = state.shoot(1, number, now) }
  state.rig(1)
}

fn refusal_to_replace_rig(was: Rig, changed: Rig) -> Text? {
  var before = State {}
  before.rigs.put(1, was)
  refusal_from(before, state => state.rigs.put(1, changed))
}

test "no change may forget a RIG, or put another lineup under its number" {
  rule = "a RIG's number can't be used again"
  expect refusal_to_replace_rig(rig_after(5, []), rig_after(6, [])) is none
  expect refusal_to_replace_rig(rig_after(5, []), rig_after(4, [])) == rule
  expect refusal_to_replace_rig(rig_after(1, []), rigged().rig(1)) == rule
  expect refusal_from(rigged(), state => state.rigs.remove(1)) == rule
}

test "no change may forget a SHOOT, or make up an answer for a number that was skipped" {
  rule = "a SHOOT's number can't be used again, or its answer rewritten"
  expect refusal_to_replace_rig(rig_after(1, [5]), rig_after(2, [5, 6])) is none
  expect refusal_to_replace_rig(rig_after(1, [5]), rig_after(2, [])) == rule
  expect refusal_to_replace_rig(rig_after(1, [5]), rig_after(1, [4, 5])) == rule
}

test "no change may turn a rig's time back" {
  expect refusal_to_replace_rig(rig_after(1, [], now: 500), rig_after(2, [], now: 499))
    == "a rig's time can't go back"
}
