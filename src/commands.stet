// Carries out a request. A change is answered only once it's on disk.
import server/rules
import ./controller { Handled, Setup, Shot }
import ./division { Division }
import ./replies
import ./requests
import ./state { State, database }
import ./studio { Studio }

// Returns the reply, or none if the datagram isn't meant for us. Answering those could start an
// endless exchange with another server.
pub fn respond(studio: Studio, datagram: [u8]) -> Text? {
  // What's reported is what the store has returned as saved.
  claim before replies.shot(shot) {
    any save<Shot>(_) returned saved { saved == :fresh(shot) or saved == :repeated(shot) }
  }

  claim before replies.setup(setup) {
    any save<Setup>(_) returned saved { saved == :fresh(setup) or saved == :repeated(setup) }
  }

  // A pack does just what the datagram asks, at a time that came from the studio's clock.
  claim before State.trigger(_, id, number, now) {
    any requests.parse(_) returned request { request == :fire(id, number) }
      and any Studio.now(_) returned time { time == now }
  }

  claim before State.set(_, id, number, mode, division, now) {
    any requests.parse(_) returned request { request == :set(id, number, mode, division.levels) }
      and any Studio.now(_) returned time { time == now }
  }

  request = requests.parse(datagram) catch e {
    match e {
      :foreign => return none
      :malformed => return "ERR malformed"
    }
  }

  match request {
    :set(id, number, mode, levels) => {
      heading = "SET {id} {number}"
      division = Division.choose(levels) else return "ERR {heading} unmatchable"
      reply(heading, replies.setup, state => state.set(id, number, mode, division, studio.now()))
    }
    :fire(id, number) =>
      reply("FIRE {id} {number}", replies.shot, state => state.trigger(id, number, studio.now()))
    :status(id) => {
      state = database.state()
      "OK STATUS {id} {replies.status(state.controller(id), state.conditions(studio.now()))}"
    }
    :rig(id, number, lineup) => reply(
      "RIG {id} {number}",
      replies.arrangement,
      state => state.arrange(id, number, lineup, studio.now()),
    )
    :shoot(id, number) =>
      reply("SHOOT {id} {number}", replies.volley, state => state.shoot(id, number, studio.now()))
    :rig_status(id) => {
      state = database.state()
      rig = state.rig(id)
      status = replies.rig_status(rig, state.members(rig.lineup), state.conditions(studio.now()))
      "OK RIGSTATUS {id} {status}"
    }
  }
}

// Makes a change, and words its outcome. The heading lets a client match the reply to its request.
fn reply<T: Copy + Owned>(
  heading: Str,
  describe: fn(T) -> Text,
  make_change: fn(edit State) -> Handled<T>,
) -> Text {
  handled = save(make_change) catch e {
    Log.line("can't save {heading}: {e}")
    return "ERR {heading} retry"
  }

  match handled {
    :fresh(outcome) => "OK {heading} {describe(outcome)}"
    :repeated(outcome) => "OK {heading} {describe(outcome)} repeat"
    :stale => "ERR {heading} stale"
    :taken => "ERR {heading} taken"
  }
}

// Returns a change's outcome once it's on disk.
fn save<T: Copy + Owned>(make_change: fn(edit State) -> Handled<T>) -> Handled<T> {
  database.change(rules.no_caller(), (state, _) => make_change(edit state)) catch e {
    // After a crash on a full disk, the store may refuse even a change that edits nothing. A repeat
    // needs only what's on disk already.
    if e.had_no_effect() {
      var draft = copy database.state().value

      // allow(lost-edit): only a repeat is answered, and that edits nothing.
      if make_change(edit draft) is :repeated(outcome) { return :repeated(outcome) }
    }

    fail e
  }
}
