// Carries out a request. A change is answered only once it's on disk.
import server/rules
import ./controller { Controller, Handled, Number }
import ./requests
import ./state { PackId, database }

// Returns the reply, or none if the datagram isn't meant for us. Answering those could start an
// endless exchange with another server.
pub fn respond(datagram: [u8]) -> Text? {
  request = requests.parse(datagram) catch e {
    match e {
      :foreign => return none
      :malformed => return "ERR malformed"
    }
  }

  match request {
    :fire(id, number) => fire(id, number)
  }
}

fn fire(id: PackId, number: Number) -> Text {
  heading = "FIRE {id} {number}"
  handled = change(id, controller => controller.trigger(number)) catch e {
    Log.line("can't save a trigger: {e}")
    return "ERR {heading} retry"
  }

  match handled {
    :fresh(_) => "OK {heading}"
    :repeated(_) => "OK {heading} repeat"
    :stale => "ERR {heading} stale"
  }
}

// Runs `act` on a pack's controller, and saves the controller if the request was a fresh one.
fn change<T: Copy + Owned>(
  id: PackId,
  act: pure fn(edit Controller) -> Handled<T> uses nothing,
) -> Handled<T> {
  database.change(rules.no_caller(), (state, _) => {
    var controller = state.controller(id)
    handled = act(edit controller)
    if handled is :fresh(_) { state.put(id, controller) }
    handled
  })
}
