// Carries out a request. A change is answered only once it's on disk.
import error
import server/rules
import ./controller { Controller, Handled }
import ./division { Division }
import ./replies
import ./requests
import ./state { PackId, database }

// Returns the reply, or none if the datagram isn't meant for us. Answering those could start an
// endless exchange with another server.
pub fn respond(datagram: [u8]) -> Text? {
  request = requests.parse(datagram) catch e {
    match e {
      :foreign => return none
      :malformed => return "ERR malformed"
    }
  }

  match request {
    :set(id, number, mode, levels) => {
      heading = "SET {id} {number}"
      division = Division.choose(levels) else return "ERR {heading} unmatchable"
      reply(
        heading,
        replies.setup,
        () => change(id, controller => controller.set(number, mode, division)),
      )
    }
    :fire(id, number) => reply(
      "FIRE {id} {number}",
      replies.shot,
      () => change(id, controller => controller.trigger(number)),
    )
  }
}

// Makes a change, and words its outcome. The heading lets a client match the reply to its request.
fn reply<T: Copy + Owned>(
  heading: Str,
  describe: fn(T) -> Text,
  make_change: fn() -> Handled<T> fails error.Error,
) -> Text {
  handled = make_change() catch e {
    Log.line("can't save {heading}: {e}")
    return "ERR {heading} retry"
  }

  match handled {
    :fresh(outcome) => "OK {heading} {describe(outcome)}"
    :repeated(outcome) => "OK {heading} {describe(outcome)} repeat"
    :stale => "ERR {heading} stale"
  }
}

// Runs `act` on a pack's controller, and saves the controller if the request was a fresh one.
fn change<T: Copy + Owned>(
  id: PackId,
  act: pure fn(edit Controller) -> Handled<T> uses nothing,
) -> Handled<T> {
  database.change(rules.no_caller(), (state, _) => {
    var controller = state.controller(id)
    handled = act(edit controller)
    if handled is :fresh(_) { state.put(id, controller) }
    handled
  })
}
