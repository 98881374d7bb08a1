// Carries out a request. A change is answered only once it's on disk.
import server/rules
import server/saved_state
import ./controller { FireAnswer, SetAnswer, SwapAnswer }
import ./division { Division }
import ./numbering { Handled }
import ./replies
import ./requests
import ./rig { RigAnswer, ShootAnswer }
import ./state { State, database }
import ./studio { Studio }

// Returns the reply, or none if the datagram isn't meant for us. Answering those could start an
// endless exchange with another server.
pub fn respond(studio: Studio, datagram: [u8]) -> Text? {
  // What's reported is what the store has returned as saved.
  claim before replies.fire_answer(answer) {
    any save<FireAnswer>(_) returned saved { saved == :fresh(answer) or saved == :repeated(answer) }
  }

  claim before replies.set_answer(answer) {
    any save<SetAnswer>(_) returned saved { saved == :fresh(answer) or saved == :repeated(answer) }
  }

  claim before replies.swap_answer(answer) {
    any save<SwapAnswer>(_) returned saved { saved == :fresh(answer) or saved == :repeated(answer) }
  }

  claim before replies.rig_answer(answer) {
    any save<RigAnswer>(_) returned saved { saved == :fresh(answer) or saved == :repeated(answer) }
  }

  claim before replies.shoot_answer(answer) {
    any save<ShootAnswer>(_) returned saved {
      saved == :fresh(answer) or saved == :repeated(answer)
    }
  }

  // A pack or a rig does just what the datagram asks, at a time that came from the studio's clock.
  claim before State.trigger(_, id, number, now) {
    any requests.parse(_) returned request { request == :fire(id, number) }
      and any Studio.now(_) returned time { time == now }
  }

  claim before State.set(_, id, number, mode, division, now) {
    any requests.parse(_) returned request { request == :set(id, number, mode, division.levels) }
      and any Studio.now(_) returned time { time == now }
  }

  claim before State.swap(_, id, number, place, now) {
    any requests.parse(_) returned request { request == :swap(id, number, place) }
      and any Studio.now(_) returned time { time == now }
  }

  claim before State.arrange(_, id, number, lineup, now) {
    any requests.parse(_) returned request { request == :rig(id, number, lineup) }
      and any Studio.now(_) returned time { time == now }
  }

  claim before State.shoot(_, id, number, now) {
    any requests.parse(_) returned request { request == :shoot(id, number) }
      and any Studio.now(_) returned time { time == now }
  }

  request = requests.parse(datagram) catch e {
    match e {
      :foreign => return none
      :malformed => return "ERR malformed"
    }
  }

  match request {
    :set(id, number, mode, levels) => {
      heading = "SET {id} {number}"
      division = Division.choose(levels) else return "ERR {heading} unmatchable"
      reply(
        heading,
        replies.set_answer,
        state => state.set(id, number, mode, division, studio.now()),
      )
    }
    :fire(id, number) => reply(
      "FIRE {id} {number}",
      replies.fire_answer,
      state => state.trigger(id, number, studio.now()),
    )
    :swap(id, number, place) => reply(
      "SWAP {id} {number}",
      replies.swap_answer,
      state => state.swap(id, number, place, studio.now()),
    )
    :status(id) => {
      state = database.state()
      "OK STATUS {id} {replies.status(state.controller(id), state.conditions(studio.now()))}"
    }
    :rig(id, number, lineup) => reply(
      "RIG {id} {number}",
      replies.rig_answer,
      state => state.arrange(id, number, lineup, studio.now()),
    )
    :shoot(id, number) => reply(
      "SHOOT {id} {number}",
      replies.shoot_answer,
      state => state.shoot(id, number, studio.now()),
    )
    :rig_status(id) => {
      state = database.state()
      rig = state.rig(id)
      status = replies.rig_status(rig, state.members(rig.lineup), state.conditions(studio.now()))
      "OK RIGSTATUS {id} {status}"
    }
  }
}

// Makes a change, and words its outcome. The heading lets a client match the reply to its request.
fn reply<T: Copy + Owned>(
  heading: Str,
  describe: fn(T) -> Text,
  make_change: fn(edit State) -> Handled<T>,
) -> Text {
  handled = save(make_change) catch e {
    Log.line("can't save {heading}: {e}")
    return "ERR {heading} retry"
  }

  match handled {
    :fresh(outcome) => "OK {heading} {describe(outcome)}"
    :repeated(outcome) => "OK {heading} {describe(outcome)} repeat"
    :stale => "ERR {heading} stale"
    :taken => "ERR {heading} taken"
  }
}

// Returns a change's outcome once it's on disk.
fn save<T: Copy + Owned>(make_change: fn(edit State) -> Handled<T>) -> Handled<T> {
  claim if succeeds {
    any saved_state.Database<State>.change<Handled<T>>(_, _) returned saved {
      identical(saved, result)
    }
      or (result is :repeated(_) and any try_on<T>(state, _) returned handled {
        identical(handled, result) and any saved_state.Database<State>.state(_) returned synced {
          identical(synced.value, state)
        }
      })
  }

  database.change(rules.no_caller(), (state, _) => make_change(edit state)) catch e {
    // After a crash on a full disk, the store may refuse even a change that edits nothing. A repeat
    // needs only what's on disk already.
    if e.had_no_effect()
        and try_on(copy database.state().value, make_change) is :repeated(outcome) {
      return :repeated(outcome)
    }

    fail e
  }
}

// What would come of a change, which is made only to a copy.
fn try_on<T>(take state: State, make_change: fn(edit State) -> Handled<T>) -> Handled<T> {
  // allow(lost-edit): it's a dry run.
  make_change(edit state)
}
