// Returns whether the rules allow this edit, once pack 1 has had trigger 5.
fn is_allowed(make_edit: fn(edit State)) -> Bool {
  var before = State {}
  before.put(1, after_trigger(5))
  var after = copy before, tx = saved_state.fake_tx("", Moment.epoch())
  make_edit(edit after)
  saved_state.run_rules(before, after, edit tx)
  tx.broken_rule is none
}

fn after_trigger(number: controller.Number, now: Milliseconds = 0) -> Controller {
  var pack = Controller()
  _ = pack.trigger(number, controller.Conditions { now, outlet: 1_000 })
  pack
}

test "no change may forget a trigger" {
  expect is_allowed(state => state.put(1, after_trigger(6)))
  expect is_allowed(state => state.put(2, after_trigger(1)))
  expect not is_allowed(state => state.put(1, after_trigger(4)))
  expect not is_allowed(state => state.packs.remove(1))
}

test "the time goes on from the latest change, whichever pack had it" {
  var state = State {}
  expect state.latest_update() == 0

  busy: PackId = each(1, 2, 3)
  for id in 1..=3 {
    state.put(id, after_trigger(1, now: if id == busy { 9_000 } else { id }))
  }

  expect state.latest_update() == 9_000
}
