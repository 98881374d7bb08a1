// What a pack keeps through a crash or a power failure.
import server/scenarios { kill, move_clock, power_loss, start, wait }
import ../bank
import ../main { portrait, send, set_up, with_server }

with scenarios

test "each pack counts its own triggers, and remembers them through a power failure" {
  with_server(() => {
    set_up(1)
    wait(1s)
    expect send("FIRE 1 7") == "OK FIRE 1 7 full out={portrait} ready_ms=1000"
    expect send("FIRE 2 3") == "OK FIRE 2 3 held:off out=0,0,0,0 ready_ms=0"

    power_loss()
    start([])
    expect send("FIRE 1 7") == "OK FIRE 1 7 full out={portrait} ready_ms=1000 repeat"
    expect send("FIRE 1 3") == "ERR FIRE 1 3 stale"
    wait(1s)
    expect send("FIRE 1 8") == "OK FIRE 1 8 full out={portrait} ready_ms=1000"
  })
}

test "neither a restart nor a change of the date cools an overheated head" {
  with_server(() => {
    expect send("SET 1 1 matched 2400,0,0,0").starts_with("OK")
    for number in 1..=6 {
      wait(1_600ms)
      expect send("FIRE 1 {number}").contains(" full ")
    }

    kill()
    move_clock(1h)
    start([])
    move_clock(1h)
    expect send("FIRE 1 7").starts_with("OK FIRE 1 7 held:hot out=0,0,0,0")
    move_clock(-3h)
    wait(76s)
    expect send("FIRE 1 8").contains(" full ")
  })
}

test "after a restart, a busy pack goes on charging, and an idle one keeps the time it rested" {
  with_server(() => {
    (idle, busy) = each((1, 2), (2, 1))
    set_up(idle)
    wait(1m)
    set_up(busy)

    power_loss()
    wait(1m)
    start([])
    expect send("FIRE {busy} 1").starts_with("OK FIRE {busy} 1 held:charging ")
    expect send("FIRE {idle} 1") == "OK FIRE {idle} 1 full out={portrait} ready_ms=1000"
    wait(1s)
    expect send("FIRE {busy} 2") == "OK FIRE {busy} 2 full out={portrait} ready_ms=1000"
  })
}

// ## Two packs through restarts, beside what their client was told

type Side = left | right

type Action =
  | set(Side, Bool)
  | fire(Side)
  | swap(Side, bank.HeadIndex)
  | retake(Side)
  | resend(Side, u8)
  | crash
  | power_cut

type Actions = List<Action> where it.size <= 12

data Exchange { request: Text, reply: Text }

// What a client knows of one pack.
type Logbook {
  id: Int,
  levels: Text = "0,0,0,0",
  last_set: Int = 0,
  last_fire: Int = 0,
  last_swap: Int = 0,
  exchanges: List<Exchange> = [],
}

fn Logbook.ask(edit self, request: Str) -> Text {
  reply = send(request)
  @exchanges.push(Exchange { request, reply })
  reply
}

fn Logbook.set(edit self, is_bright: Bool) {
  @last_set += 1
  @levels = if is_bright { portrait } else { "0,50,25,0" }
  expect @ask("SET {@id} {@last_set} matched {@levels}")
    .starts_with("OK SET {@id} {@last_set} out={@levels} ")
}

// Returns whether the frame was full. Otherwise it has to be dark.
fn Logbook.fire(edit self) -> Bool {
  @last_fire += 1
  reply = @ask("FIRE {@id} {@last_fire}")
  if reply.starts_with("OK FIRE {@id} {@last_fire} full out={@levels} ") { return true }
  expect reply.starts_with("OK FIRE {@id} {@last_fire} held:charging out=0,0,0,0 ")
  false
}

fn Logbook.swap(edit self, place: bank.HeadIndex) {
  @last_swap += 1
  expect @ask("SWAP {@id} {@last_swap} {place + 1}").starts_with("OK SWAP {@id} {@last_swap} ")
}

fn Logbook.retake(edit self) {
  status = send("STATUS {@id}")
  (before_swap, _) = status.cut_text(" last_swap={@last_swap} ")
  (_, ready_ms) = before_swap.cut_text(" ready_ms=")
  wait(Duration.from_ms(ready_ms?.to_int() else panic("the status should have ready_ms")))
  expect @fire()
}

fn Logbook.resend(self, choice: u8) {
  first = @exchanges[Int(choice) % @exchanges.size]
  [command, _, number, ..] = first.request.words().list()[..] else panic("it has a number")
  is_superseded = (command == "SET" and number != "{@last_set}")
    or (command == "SWAP" and number != "{@last_swap}")
  expect send(first.request)
    == if is_superseded { "ERR {command} {@id} {number} stale" } else { "{first.reply} repeat" }
}

fn Logbook.check_status(self) {
  status = send("STATUS {@id}")
  expect status.starts_with(
    "OK STATUS {@id} last_set={@last_set} last_fire={@last_fire} mode=matched out={@levels} "
  )
  expect status.contains(" last_swap={@last_swap} ") == (@last_swap > 0)
}

test "each pack stands by all that it told its client" (actions: Actions) {
  with_server(() => {
    var books = [Logbook { id: 1 }, Logbook { id: 1_000 }]
    for edit book in books { book.set(true) }

    for action in actions {
      match action {
        :set(side, is_bright) => books[Int(side)].set(is_bright)
        :fire(side) => _ = books[Int(side)].fire()
        :swap(side, place) => books[Int(side)].swap(place)
        :retake(side) => books[Int(side)].retake()
        :resend(side, choice) => books[Int(side)].resend(choice)
        :crash | :power_cut => {
          if action is :crash { kill() } else { power_loss() }
          start([])
        }
      }

      for book in books { book.check_status() }
    }
  })
}
