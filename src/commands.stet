// Carries out a request. A change is answered only once it's on disk.
import error
import server/rules
import ./controller { Conditions, Controller, Handled, PackId }
import ./division { Division }
import ./replies
import ./requests
import ./state { database }
import ./studio { Studio }

// Returns the reply, or none if the datagram isn't meant for us. Answering those could start an
// endless exchange with another server.
pub fn respond(studio: Studio, datagram: [u8]) -> Text? {
  request = requests.parse(datagram) catch e {
    match e {
      :foreign => return none
      :malformed => return "ERR malformed"
    }
  }

  match request {
    :set(id, number, mode, levels) => {
      heading = "SET {id} {number}"
      division = Division.choose(levels) else return "ERR {heading} unmatchable"
      reply(
        heading,
        replies.setup,
        () => change(studio, id, (controller, at) => controller.set(number, mode, division, at)),
      )
    }
    :fire(id, number) => reply(
      "FIRE {id} {number}",
      replies.shot,
      () => change(studio, id, (controller, at) => controller.trigger(number, at)),
    )
    :status(id) => {
      state = database.state()
      "OK STATUS {id} {replies.status(state.controller(id), state.conditions(studio.now()))}"
    }
  }
}

// Makes a change, and words its outcome. The heading lets a client match the reply to its request.
fn reply<T: Copy + Owned>(
  heading: Str,
  describe: fn(T) -> Text,
  make_change: fn() -> Handled<T> fails error.Error,
) -> Text {
  handled = make_change() catch e {
    Log.line("can't save {heading}: {e}")
    return "ERR {heading} retry"
  }

  match handled {
    :fresh(outcome) => "OK {heading} {describe(outcome)}"
    :repeated(outcome) => "OK {heading} {describe(outcome)} repeat"
    :stale => "ERR {heading} stale"
  }
}

// Runs `act` on a pack's controller, and saves the controller if the request was a fresh one.
fn change<T: Copy + Owned>(
  studio: Studio,
  id: PackId,
  act: pure fn(edit Controller, Conditions) -> Handled<T> uses nothing,
) -> Handled<T> {
  database.change(rules.no_caller(), (state, _) => {
    var controller = state.controller(id)
    handled = act(edit controller, state.conditions(studio.now()))
    if handled is :fresh(_) { state.put(id, controller) }
    handled
  })
}
