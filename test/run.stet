// Runs the built server on real sockets, at its largest: every pack and every rig, each with a full
// memory of answers, and a SWAP for every pack while it shares an outlet with seven others. Then it
// kills the server, and checks that a new one remembers them. That one has other outlets, so it
// begins with the largest change there is, which edits every pack.
//
// It starts in an empty folder, with the program's path in PROGRAM and a free port in PORT.
import exec
import net
import settings
import tasks

const pack_count = 1_000
const rig_count = 1_000
const rig_size = 8
const remembered_answers = 32
const clients_at_once = 50
const portrait = "300,150,75,37.5"

fn start_server(port: net.Port, outlet_watts: Int) -> exec.Child {
  program = Env.get("PROGRAM") else panic("PROGRAM isn't set")
  command = exec.any_program(program, ["--port", "{port}", "--outlet-watts", "{outlet_watts}"])
  :started(server) = exec.start(command, exec.Start { output: :pipe, error: :inherit })
    else panic("the server didn't start")
  if Exec.stream(server, :output)?.next() is none { panic("the server didn't start") }
  server
}

// Loopback loses nothing at this load, so a request is sent only once.
fn ask(socket: net.Socket, request: Str) -> Text {
  if Udp.write(socket, request) is not :sent { panic("can't send {request}") }
  var reply = List<u8>()
  if tasks.limit_waits(30s, () => Udp.receive(socket, edit reply, 512)) is not :ok(_, _) {
    panic("no reply to {request}")
  }

  reply.utf8_lossy().trim_end()
}

fn connect(port: net.Port) -> net.Socket {
  :ok(socket) = Udp.connect("127.0.0.1", port) else panic("can't open a socket")
  socket
}

// Sends triggers faster than the pack can charge, and returns the replies.
fn fire_pack(port: net.Port, pack: Int) -> List<Text> {
  socket = connect(port)
  confirmation = ask(socket, "SET {pack} 1 matched {portrait}")
  if confirmation != "OK SET {pack} 1 out={portrait} dumped=0 ready_ms=375" {
    panic("{confirmation}")
  }

  _ = tasks.sleep(376ms)

  var replies = List<Text>()
  for number in 1..=remembered_answers {
    reply = ask(socket, "FIRE {pack} {number}")
    is_full = reply.starts_with("OK FIRE {pack} {number} full out={portrait} ")
    is_held = reply.starts_with("OK FIRE {pack} {number} held:charging out=0,0,0,0 ")
    if not (is_full or (is_held and number > 1)) { panic("{reply}") }
    replies.push(reply)
  }

  replies
}

// Puts eight packs on one outlet, shoots faster than they can charge, and returns the replies.
// There aren't enough packs for every rig, so it then frees them for the next, unless it's the
// last.
fn shoot_rig(port: net.Port, rig: Int) -> List<Text> {
  socket = connect(port)
  first_pack = (rig - 1) % (pack_count / rig_size) * rig_size + 1
  packs = List.filled_by(rig_size, index => "{first_pack + index}").join(",")
  confirmation = ask(socket, "RIG {rig} 1 shared {packs}")
  if not confirmation.starts_with("OK RIG {rig} 1 ready_ms=") { panic("{confirmation}") }

  full = List.filled(rig_size, portrait).join(";")
  dark = List.filled(rig_size, "0,0,0,0").join(";")
  var replies = List<Text>()
  for number in 1..=remembered_answers {
    reply = ask(socket, "SHOOT {rig} {number}")
    is_full = reply == "OK SHOOT {rig} {number} full out={full} ready_ms=3000"
    is_held = reply.starts_with("OK SHOOT {rig} {number} held:charging out={dark} ")
    if not (is_full or is_held) { panic("{reply}") }
    replies.push(reply)
  }

  if rig <= rig_count - pack_count / rig_size {
    emptied = ask(socket, "RIG {rig} 2 none")
    if emptied != "OK RIG {rig} 2 ready_ms=0" { panic("{emptied}") }
  }

  replies
}

fn shoot_every_rig(port: net.Port) -> List<List<Text>> {
  rigs_at_once = pack_count / rig_size
  var replies = List<List<Text>>()
  while replies.size < rig_count {
    first = replies.size + 1
    replies += tasks.map_index(
      rigs_at_once,
      max_tasks: clients_at_once,
      index => shoot_rig(port, first + index),
    )
  }

  if not replies.any(of_rig => of_rig[0].contains(" full ")) { panic("no rig fired") }
  replies
}

fn swap_head(port: net.Port, pack: Int) -> Text {
  heading = "SWAP {pack} {Int.max_value()}"
  reply = ask(connect(port), "{heading} {pack % 4 + 1}")
  if not reply.starts_with("OK {heading} ready_ms=") { panic("{reply}") }
  reply
}

fn check_swap_repeat(port: net.Port, pack: Int, first: Str) {
  reply = swap_head(port, pack)
  if reply != "{first} repeat" { panic("{first} was repeated as {reply}") }
}

fn check_repeats(port: net.Port, heading: Str, first_replies: [Text]) {
  socket = connect(port)
  for index, first in first_replies {
    reply = ask(socket, "{heading} {index + 1}")
    if reply != "{first} repeat" { panic("{first} was repeated as {reply}") }
  }
}

fn main() {
  port = settings.port("PORT") else panic("PORT isn't set")
  first_server = start_server(port, 1_500)
  replies =
    tasks.map_index(pack_count, max_tasks: clients_at_once, index => fire_pack(port, index + 1))
  rig_replies = shoot_every_rig(port)
  swap_replies =
    tasks.map_index(pack_count, max_tasks: clients_at_once, index => swap_head(port, index + 1))
  _ = exec.stop(first_server, :kill, 10s)

  server = start_server(port, 2_000)
  _ = tasks.map_index(
    pack_count,
    max_tasks: clients_at_once,
    index => check_repeats(port, "FIRE {index + 1}", replies[index]),
  )
  _ = tasks.map_index(
    rig_count,
    max_tasks: clients_at_once,
    index => check_repeats(port, "SHOOT {index + 1}", rig_replies[index]),
  )
  _ = tasks.map_index(
    pack_count,
    max_tasks: clients_at_once,
    index => check_swap_repeat(port, index + 1, swap_replies[index]),
  )
  if exec.stop(server, :term, 10s) is not :exited(0) { panic("the server didn't stop cleanly") }
}
