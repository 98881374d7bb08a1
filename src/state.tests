fn at(now: Milliseconds) -> Conditions { Conditions { now, outlet: 1_000 } }

fn Controller.then_fire(self, number: Number, now: Milliseconds = 0) -> Controller {
  var next = copy self
  _ = next.trigger(number, at(now))
  next
}

// Sets the first head to 2,000 J, which takes 2 s to charge.
fn Controller.then_set(
  self,
  number: Number,
  mode: Mode = :matched,
  now: Milliseconds = 0,
) -> Controller {
  var next = copy self
  division = Division.choose([2_000_000, 0, 0, 0]) else panic("that level can be matched")
  _ = next.set(number, mode, division, at(now))
  next
}

// Returns the rule that refuses this edit, when pack 1 starts out as `was`.
fn refusal(was: Controller, make_edit: fn(edit State)) -> Text? {
  var before = State { outlet: 1_000 }
  before.put(1, was)
  var after = copy before, tx = saved_state.fake_tx("", Moment.epoch())
  make_edit(edit after)
  saved_state.run_rules(before, after, edit tx)
  tx.broken_rule.map(broken => "{broken}")
}

fn refusal_to_replace(was: Controller, now: Controller) -> Text? {
  refusal(was, state => state.put(1, now))
}

test "no change may forget a trigger" {
  was = Controller().then_fire(5)
  rule = "a trigger's number can't be used again"
  expect refusal_to_replace(was, Controller().then_fire(6)) is none
  expect refusal(was, state => state.put(2, Controller().then_fire(1))) is none
  expect refusal_to_replace(was, Controller().then_fire(4)) == rule
  expect refusal(was, state => state.packs.remove(1)) == rule
}

test "no change may forget a SET, or put other settings under its number" {
  was = Controller().then_set(5)
  rule = "a SET's number can't be used again"
  expect refusal_to_replace(was, was.then_set(6, :free)) is none
  expect refusal_to_replace(was, was.then_fire(1)) is none
  expect refusal_to_replace(was, Controller().then_set(4)) == rule
  expect refusal_to_replace(was, Controller().then_set(5, :free)) == rule
  expect refusal(was, state => state.packs.remove(1)) == rule
}

test "no change may turn a pack's time back" {
  was = Controller().then_fire(1, now: 500)
  expect refusal_to_replace(was, was.then_fire(2, now: each(499, 500, 501))) is none
  expect refusal_to_replace(was, Controller().then_fire(2, now: 499))
    == "a pack's time can't go back"
}

test "no change may rewrite a trigger's answer, or make one up for a number that was skipped" {
  ready = Controller().then_set(1)
  was = ready.then_fire(5, now: 1_999)
  rule = "a trigger's answer can't be rewritten"
  expect refusal_to_replace(was, was.then_fire(6, now: 2_000)) is none
  expect refusal_to_replace(was, ready.then_fire(5, now: 2_000)) == rule
  expect refusal_to_replace(was, ready.then_fire(4).then_fire(5, now: 1_999)) == rule
}

test "no change may cool a head faster than time does" {
  ready = Controller().then_set(1)
  var hot = copy ready
  for number in 1..=7 { hot = hot.then_fire(number, now: 2_000 * number) }

  // Its head has 12,800 J of heat, and has cooled at 82 s.
  rule = "only time cools a head"
  expect refusal_to_replace(hot, hot.then_fire(8, now: each(14_000, 81_999, 82_000))) is none
  expect refusal_to_replace(hot, ready.then_fire(8, now: 14_000)) == rule

  // This one has heat enough, 11,000 J, but has never overheated.
  var warm = copy ready
  for number in 1..=6 {
    warm = warm.then_fire(7 + number, now: 60_000 + 2_000 * number)
  }

  expect refusal_to_replace(hot, warm) == rule
}

test "no change may charge a pack faster than the outlet that it was on" {
  was = Controller().then_set(1)
  outlet: Watts = each(1_000, 1_001)
  var now = copy was
  now.catch_up(Conditions { now: 100, outlet })
  refused = refusal(was, state => {
    state.plug_in(outlet)
    state.put(1, now)
  })

  if outlet == 1_000 {
    expect refused is none
  } else {
    expect refused == "a pack can't charge faster than its outlet allows"
  }
}

test "a pack that's moved to another outlet has just the charge that the old one gave it" {
  var state = State { outlet: 1_000 }
  state.put(1, Controller().then_set(1))
  state.put(2, Controller().then_fire(1, now: 500))
  state.plug_in(each(10, 10_000))
  expect state.controller(1).pack_at(state.conditions(500)).charge == 500_000
  expect state.controller(1).pack_at(state.conditions(501)).charge == 500_000 + state.outlet
}

test "the time goes on from the latest change, whichever pack had it" {
  var state = State {}
  expect state.latest_update() == 0

  busy: PackId = each(1, 2, 3)
  for id in 1..=3 {
    state.put(id, Controller().then_fire(1, now: if id == busy { 9_000 } else { id }))
  }

  expect state.latest_update() == 9_000
}
