// flash-packs --port PORT [--data FOLDER] [--outlet-watts WATTS]
//
// Simulated studio flash packs, driven over UDP. README.md has the protocol.
//
// It listens only on this machine, since the protocol has no sign-in, and on an open network a
// forged sender could turn its replies on someone else.
import cli
import net
import serving
import system
import tasks
import server/saved_state
import ./commands
import ./controller
import ./lineup
import ./outlet
import ./pack
import ./quantities { Watts }
import ./rig
import ./state { database }
import ./studio { Studio }

// A pack can be fired only by way of the check on its trigger's number or its rig's, and the change
// that saves it.
claim never uses pack.Pack.fire except [
  controller.Controller.trigger,
  controller.Controller.fire_for_rig,
]

claim never uses controller.Controller.trigger except [state.State.trigger]
claim never uses controller.Controller.fire_for_rig except [lineup.fire_together]
claim never uses lineup.fire_together except [rig.Rig.shoot]
claim never uses rig.Rig.shoot except [state.State.shoot]

// The same goes for swapping a head.
claim never uses pack.Pack.swap except [controller.Controller.swap]
claim never uses controller.Controller.swap except [state.State.swap]

// Only a start can change the outlet's limit.
claim never uses state.State.plug_in except [outlet.connect]

const host: Host = "127.0.0.1"
const max_datagram_size = 512
const request_timeout = 10s
const reply_timeout = 1s

// Further requests wait in the socket's buffer, and are dropped once that's full.
const max_requests_at_once = 1_000

data Options is cli.Cli {
  port: net.Port,        // where to listen, on this machine
  data: cli.File?,       // the folder that the packs are saved in (data by default)
  outlet_watts: Watts?,  // the most that each outlet gives (as last time, or 1500 at first)
}

data Datagram { sender: net.Peer, bytes: List<u8> }

fn next_datagram(socket: net.Socket) -> tasks.Next<Datagram> {
  var bytes = List<u8>()
  match Udp.receive(socket, edit bytes, max_datagram_size) {
    :ok(_, sender) => :ok(Datagram { sender, bytes })
    :refused | :timed_out => :not_yet
    :closed | :canceled | :malformed => :done
  }
}

// A shutdown takes no new requests, but answers those that have begun. The reply has a time limit
// of its own, since a slow disk can use up all of the request's.
fn answer(socket: net.Socket, studio: Studio, datagram: Datagram) {
  reply =
    tasks.uncanceled(request_timeout, () => commands.respond(studio, datagram.bytes)) else return

  // If the reply is lost, here or on its way, the client sends its request again.
  _ = tasks.uncanceled(reply_timeout, () => Udp.reply(socket, datagram.sender, "{reply}\n"))
}

// Returns true if it was canceled, and false if the socket failed.
fn answer_all(socket: net.Socket, studio: Studio) -> Bool {
  tasks.workers<Datagram>(
    max_tasks: max_requests_at_once,
    limits: tasks.request_limits,
    () => next_datagram(socket),
    datagram => answer(socket, studio, datagram),
  )
  tasks.is_canceled()
}

// Returns the exit code.
fn serve(port: net.Port, studio: Studio) -> u8 {
  _serving = serving.begin()
  socket = net.listen_udp(host, port)
  Console.line("listening on udp 127.0.0.1:{port}")
  was_told_to_stop =
    tasks.cancel_when(() => answer_all(socket, studio), () => { _ = Signal.wait_for_term() })
  if was_told_to_stop { return 0 }
  Log.line("the socket failed")
  1
}

fn main() -> u8 {
  // The time goes on from the last change that was saved.
  claim before Studio.resume(at) {
    any state.State.latest_update(_) returned latest { latest == at }
  }

  claim before outlet.connect(given) {
    any cli.read<Options>(_, _, _, _, _) returned options { options.outlet_watts == given }
  }

  system.private_file_modes()  // so that this machine's other users can't read what it saves
  options = cli.read<Options>("flash-packs")
  if options.port == 0 { fail cli.invalid("flash-packs", "--port must be 1 to 65535") }
  data: Path = options.data?.path() else "data"
  with saved_state.Store = database.open_in(data) {
    outlet.connect(options.outlet_watts)
    studio = Studio.resume(database.state().latest_update())
    database.upkeep().run(() => serve(options.port, studio))
  }
}
