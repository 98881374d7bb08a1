// These tests run the real main on a simulated network, disk and clock.
import tasks
import server/scenarios {
  checkpoint, kill, move_clock, power_loss, send_sigterm, set_disk_fault, start, udp_connect_to,
  wait, write_bytes,
}
import ./bank

with scenarios

fn with_server(scenario: fn()) { scenarios.run(main, settings: ["--port", "8090"], scenario) }

// Sends a datagram from the named client. Returns the reply, which is empty if there wasn't one.
fn send(request: Str, client: Str = "camera", patience: Duration = 5s) -> Text {
  udp_connect_to(client, 8090)
  write_bytes(client, request, patience).bytes().utf8_lossy().trim_end()
}

// At the default 1,500 W, this takes a second to charge.
const portrait = "800,400,200,100"

fn set_up(pack: Int) {
  expect send("SET {pack} 1 matched {portrait}")
    == "OK SET {pack} 1 out={portrait} dumped=0 ready_ms=1000"
}

// A restart goes on from the last saved change, so this makes one, by firing a pack or a rig that
// no test uses. The other packs then keep the charge and the cooling that they've had until now.
fn save_the_time(command: Str = "FIRE") {
  expect send("{command} 999 1").starts_with("OK {command} 999 1 held:off ")
}

fn wait_until_started() { expect send("STATUS 1").starts_with("OK") }

// Sets up pack 1, and sends its first trigger exactly this long after the settings.
fn trigger_after(delay: Duration, mode: Str) -> Text {
  wait_until_started()
  (_, reply) = tasks.all(
    () => send("SET 1 1 {mode} {portrait}", "desk"),
    () => {
      wait(delay)
      send("FIRE 1 1")
    },
  )
  reply
}

test "a matched pack holds a trigger that comes too soon, and says when to retake" {
  with_server(() => {
    expect trigger_after(100ms, "matched") == "OK FIRE 1 1 held:charging out=0,0,0,0 ready_ms=900"
    wait(900ms)
    expect send("FIRE 1 2") == "OK FIRE 1 2 full out={portrait} ready_ms=1000"
  })
}

test "a free pack fires too soon, and reports a weak frame" {
  with_server(() => {
    expect trigger_after(500ms, "free")
      == "OK FIRE 1 1 weak:charging out=400,200,100,50 ready_ms=1000"
  })
}

test "a weak outlet charges slowly" {
  scenarios.run(main, settings: ["--port", "8090", "--outlet-watts", "100"], () => {
    expect trigger_after(100ms, "matched") == "OK FIRE 1 1 held:charging out=0,0,0,0 ready_ms=14900"
  })
}

test "each pack counts its own triggers, and remembers them through a power failure" {
  with_server(() => {
    set_up(1)
    wait(1s)
    expect send("FIRE 1 7") == "OK FIRE 1 7 full out={portrait} ready_ms=1000"
    expect send("FIRE 2 3") == "OK FIRE 2 3 held:off out=0,0,0,0 ready_ms=0"

    power_loss()
    start([])
    expect send("FIRE 1 7") == "OK FIRE 1 7 full out={portrait} ready_ms=1000 repeat"
    expect send("FIRE 1 3") == "ERR FIRE 1 3 stale"
    wait(1s)
    expect send("FIRE 1 8") == "OK FIRE 1 8 full out={portrait} ready_ms=1000"
  })
}

test "neither a restart nor a change of the date cools an overheated head" {
  with_server(() => {
    expect send("SET 1 1 matched 2400,0,0,0").starts_with("OK")
    for number in 1..=6 {
      wait(1_600ms)
      expect send("FIRE 1 {number}").contains(" full ")
    }

    kill()
    move_clock(1h)
    start([])
    move_clock(1h)
    expect send("FIRE 1 7").starts_with("OK FIRE 1 7 held:hot out=0,0,0,0")
    move_clock(-3h)
    wait(76s)
    expect send("FIRE 1 8").contains(" full ")
  })
}

test "after a restart, a busy pack goes on charging, and an idle one keeps the time it rested" {
  with_server(() => {
    (idle, busy) = each((1, 2), (2, 1))
    set_up(idle)
    wait(1m)
    set_up(busy)

    power_loss()
    wait(1m)
    start([])
    expect send("FIRE {busy} 1").starts_with("OK FIRE {busy} 1 held:charging ")
    expect send("FIRE {idle} 1") == "OK FIRE {idle} 1 full out={portrait} ready_ms=1000"
    wait(1s)
    expect send("FIRE {busy} 2") == "OK FIRE {busy} 2 full out={portrait} ready_ms=1000"
  })
}

fn start_with_outlet(watts: Watts) { start(["--port", "8090", "--outlet-watts", "{watts}"]) }

test "a stronger outlet doesn't charge a pack for time that passed on the old one" {
  with_server(() => {
    start_with_outlet(10)
    expect send("SET 1 1 matched {portrait}").ends_with(" ready_ms=150000")
    wait(10s)
    save_the_time()  // Pack 1 has 100 J by now.

    start_with_outlet(1_500)
    expect send("FIRE 1 1").starts_with("OK FIRE 1 1 held:charging ")
    wait(1s)
    expect send("FIRE 1 2") == "OK FIRE 1 2 full out={portrait} ready_ms=1000"
  })
}

test "a weaker outlet doesn't take back the charge that the old one gave" {
  with_server(() => {
    set_up(1)
    wait(1s)
    save_the_time()

    start_with_outlet(10)
    expect send("FIRE 1 1") == "OK FIRE 1 1 full out={portrait} ready_ms=150000"
  })
}

fn start_without_flag() { start(["--port", "8090"]) }

test "a restart without the flag keeps a weak outlet" {
  with_server(() => {
    start_with_outlet(500)
    expect send("SET 19 1 matched 2400,0,0,0")
      == "OK SET 19 1 out=2400,0,0,0 dumped=0 ready_ms=4800"

    kill()
    start_without_flag()
    wait(1_700ms)
    expect send("FIRE 19 1").starts_with("OK FIRE 19 1 held:charging out=0,0,0,0 ")
    wait(3_100ms)
    expect send("FIRE 19 2") == "OK FIRE 19 2 full out=2400,0,0,0 ready_ms=4800"
  })
}

fn logged_limits(since: scenarios.Checkpoint) -> List<Text> {
  since.log_lines().filter(line => line.contains("outlet limit"))
}

test "new data keeps a limit of 1 W, though nothing was sent" {
  scenarios.run(main, settings: ["--port", "8090", "--outlet-watts", "1"], () => {
    since = checkpoint()
    start_without_flag()
    expect send("SET 1 1 matched 2400,0,0,0")
      == "OK SET 1 1 out=2400,0,0,0 dumped=0 ready_ms=2400000"
    expect logged_limits(since) == ["outlet limit: 1 W"]
  })
}

// Each is the state.1 of an earlier build that set pack 1, took its first trigger and was killed.
// The last was run at 500 W, by a build that didn't save its limit.
const old_log_at_1_watt: [u8] = embed "old_data/at_1_watt.bin"
const old_log_at_500_watts: [u8] = embed "old_data/at_500_watts.bin"
const old_log_with_no_limit: [u8] = embed "old_data/no_limit.bin"

test "older data keeps its limit, and gets 1,500 W only if it can't show what that was" {
  (log, limit) =
    each((old_log_at_1_watt, 1), (old_log_at_500_watts, 500), (old_log_with_no_limit, 1_500))
  scenarios.run(main, autostart: false, () => {
    scenarios.write_file("data/state.0", "\n{"-".repeat(62)}\n")
    scenarios.write_file("data/state.1", log)
    start_without_flag()
    expect send("FIRE 1 1").ends_with(" repeat")
    expect send("SET 2 1 matched 2400,0,0,0").ends_with(" ready_ms={2_400_000 / limit}")
  })
}

// The lowest limit and the usual one are the likeliest to be mistaken for none.
type Flag = absent | lowest | usual | other(Watts)

type Ending = shutdown | crash | power_cut

data Session { flag: Flag, is_idle: Bool, ending: Ending }

type Sessions = List<Session> where it.size <= 6

fn Flag.watts(self) -> Watts? {
  match self {
    :absent => none
    :lowest => 1
    :usual => 1_500
    :other(watts) => watts
  }
}

test "the outlet's limit is the last one that was given, however the server is restarted" (
  sessions: Sessions,
) {
  scenarios.run(main, autostart: false, () => {
    var limit: Watts = 1_500
    for index, session in sessions {
      since = checkpoint()
      if session.flag.watts() is some(given) {
        limit = given
        start_with_outlet(given)
      } else {
        start_without_flag()
      }

      if not session.is_idle {
        expect send("SET {index + 1} 1 matched 2400,0,0,0")
          .ends_with(" ready_ms={2_400_000.ceil_div(limit)}")
      }

      match session.ending {
        :shutdown => send_sigterm()
        :crash => kill()
        :power_cut => power_loss()
      }

      expect logged_limits(since) == ["outlet limit: {limit} W"]
    }
  })
}

test "settings are confirmed with what the heads will give, or else refused" {
  with_server(() => {
    set_up(1)
    wait(1s)
    confirmation = "OK SET 1 2 out=996.567,334.512,6.969,0 dumped=161.952 ready_ms=0"
    expect send("SET 1 2 matched 1000,333,7,0") == confirmation
    expect send("SET 1 3 matched 2000,1,0,0") == "ERR SET 1 3 unmatchable"
    expect send("SET 1 2 matched 1000,333,7,0") == "{confirmation} repeat"
    expect send("SET 1 1 matched {portrait}") == "ERR SET 1 1 stale"
    expect send("FIRE 1 1").starts_with("OK FIRE 1 1 full out=996.567,334.512,6.969,0 ")
  })
}

test "the status shows a pack as it is now" {
  with_server(() => {
    expect send("STATUS 1")
      == "OK STATUS 1 last_set=0 last_fire=0 mode=matched out=0,0,0,0 "
        + "feeds=------------------------ charge=0 heat=0,0,0,0 cool_ms=0,0,0,0 ready_ms=0"

    expect send("SET 1 4 free {portrait}").starts_with("OK")
    wait(1s)
    expect send("FIRE 1 9").contains(" full ")
    wait(8s)
    expect send("STATUS 1")
      == "OK STATUS 1 last_set=4 last_fire=9 mode=free out={portrait} "
        + "feeds=112-13--24--3---4------- charge=1500 heat=0,0,0,0 cool_ms=0,0,0,0 ready_ms=0"
  })
}

type Pause = Int where 100 <= it <= 2_000

test "the status has the charge that this outlet gives, and the wait for the rest" (
  outlet: Watts,
  pause: Pause,
) {
  with_server(() => {
    start_with_outlet(outlet)
    (_, status) = tasks.all(
      () => send("SET 1 1 matched {portrait}", "desk"),
      () => {
        wait(Duration.from_ms(pause))
        send("STATUS 1")
      },
    )

    charge = min(outlet * pause, 1_500_000)
    joules = quantities.Joules.units(charge).text().without_trailing_zeros()
    ready_ms = (1_500_000 - charge).ceil_div(outlet)
    expect status.ends_with(" charge={joules} heat=0,0,0,0 cool_ms=0,0,0,0 ready_ms={ready_ms}")
  })
}

test "only our own commands get a reply" {
  with_server(() => {
    expect send("FIRE now") == "ERR malformed"
    expect send("ERR malformed") == ""
    expect send("FIRE 1 1{" ".repeat(505)}") == ""
    expect send("FIRE 1 1{" ".repeat(504)}").starts_with("OK FIRE 1 1")
  })
}

test "port 0 is refused, since clients couldn't find it" {
  scenarios.run(main, autostart: false, settings: ["--port", "0"], () => {
    since = checkpoint()
    start([])
    expect since.exit_codes() == [2]
  })
}

test "the server stops promptly when it's told to" {
  with_server(() => {
    since = checkpoint()
    send_sigterm()
    expect since.exit_codes() == [0] and checkpoint().at - since.at < 1000
  })
}

// ## Races and failures

const full_frame = "OK FIRE 1 1 full out={portrait} ready_ms=1000"

fn with_charged_pack(scenario: fn()) {
  with_server(() => {
    set_up(1)
    wait(1s)
    scenario()
  })
}

test "copies of a trigger that arrive together fire once" {
  with_charged_pack(() => {
    replies = simulate(only: [], () => tasks.map_index(3, i => send("FIRE 1 1", "camera-{i}")))
    expect replies.sorted() == [full_frame, "{full_frame} repeat", "{full_frame} repeat"]
  })
}

test "two triggers that arrive together don't both get the charge" {
  with_charged_pack(() => {
    replies = simulate(only: [], () => tasks.map([1, 2], n => send("FIRE 1 {n}", "camera-{n}")))
    expect replies.count(reply => reply.contains(" full out={portrait} ")) == 1
    expect replies[1].contains(" held:charging ") or replies[0] == "ERR FIRE 1 1 stale"
  })
}

test "a trigger that races new settings gets the old ones or the new, and never a mix" {
  with_charged_pack(() => {
    (fired, set) = simulate(only: [], () => {
      tasks.all(() => send("FIRE 1 1"), () => send("SET 1 2 matched 0,0,50,250", "desk"))
    })

    if fired == full_frame {
      expect set.contains(" dumped=0 ")
    } else {
      expect fired == "OK FIRE 1 1 full out=0,0,50,250 ready_ms=200"
        and set.contains(" dumped=1200 ")
    }
  })
}

test "whatever fails, a trigger that's sent again fires once" {
  with_charged_pack(() => {
    replies = simulate(() => tasks.map_index(2, i => send("FIRE 1 1", "camera-{i}")))
    wait(1s)  // A restart loses the charging since the last save.
    retry = send("FIRE 1 1", "camera-again")
    if replies.any(reply => reply.starts_with("OK")) { expect retry == "{full_frame} repeat" }
    expect retry.starts_with(full_frame)
    expect (replies + [retry]).count(reply => reply == full_frame) <= 1

    power_loss()
    start([])
    expect send("FIRE 1 1", "camera-later") == "{full_frame} repeat"
  })
}

test "whatever fails, settings that are sent again dump once, and the old ones stay stale" {
  with_charged_pack(() => {
    save_the_time()
    request = "SET 1 2 matched 400,200,100,50"
    confirmation = "OK SET 1 2 out=400,200,100,50 dumped=750 ready_ms=0"
    replies = simulate(() => tasks.map_index(2, i => send(request, "desk-{i}")))
    retry = send(request, "desk-again")
    if replies.any(reply => reply.starts_with("OK")) { expect retry == "{confirmation} repeat" }
    expect retry.starts_with(confirmation)
    expect (replies + [retry]).count(reply => reply == confirmation) <= 1

    power_loss()
    start([])
    expect send("SET 1 1 matched {portrait}", "desk-later") == "ERR SET 1 1 stale"
    expect send("FIRE 1 1", "camera-later") == "OK FIRE 1 1 full out=400,200,100,50 ready_ms=500"
  })
}

test "a repeat isn't answered before the first trigger is on disk" {
  with_charged_pack(() => {
    set_disk_fault(:slow(3s))
    (first, second, _) = tasks.all(
      () => send("FIRE 1 1"),
      () => {
        wait(500ms)
        send("FIRE 1 1", "impatient")
      },
      () => {
        wait(2s)
        power_loss()
      },
    )
    expect first == "" and second == ""
  })
}

test "while the disk is full nothing fires, but repeats and the status are answered" {
  with_charged_pack(() => {
    expect send("FIRE 1 1") == full_frame
    wait(1s)
    set_disk_fault(:full)
    expect send("FIRE 1 2") == "ERR FIRE 1 2 retry"
    expect send("FIRE 1 1") == "{full_frame} repeat"
    status = send("STATUS 1")
    expect status.contains(" last_fire=1 ") and status.contains(" charge=1500 ")

    set_disk_fault(:ok)
    expect send("FIRE 1 2") == "OK FIRE 1 2 full out={portrait} ready_ms=1000"
  })
}

test "a server that's restarted on a full disk still answers repeats" {
  with_charged_pack(() => {
    expect send("FIRE 1 1") == full_frame

    // Depending on where its log ends, the store may start read-only and refuse every change.
    for pack in 2..each(2..62) { _ = send("FIRE {pack} 1") }

    kill()
    set_disk_fault(:full)
    start([])
    expect send("FIRE 1 1") == "{full_frame} repeat"
    expect send("FIRE 1 2") == "ERR FIRE 1 2 retry"
  })
}

test "a restart without the flag keeps the limit even on a full disk" {
  with_server(() => {
    start_with_outlet(500)
    kill()
    set_disk_fault(:full)
    start_without_flag()
    expect send("STATUS 1").starts_with("OK")

    set_disk_fault(:ok)
    start([])
    expect send("SET 1 1 matched {portrait}").ends_with(" ready_ms=3000")
  })
}

test "whatever fails, a new limit that has been used is kept, and otherwise it or the old one is" {
  with_server(() => {
    start_with_outlet(500)
    reply = simulate(() => {
      start_with_outlet(250)
      send("SET 1 1 matched {portrait}")
    })

    power_loss()
    start_without_flag()
    later = send("SET 2 1 matched {portrait}", "desk")
    if reply.starts_with("OK") {
      expect reply.ends_with(" ready_ms=6000") and later.ends_with(" ready_ms=6000")
    } else {
      expect later.ends_with(" ready_ms=6000") or later.ends_with(" ready_ms=3000")
    }
  })
}

// Sends a request that takes this long to sync, and meanwhile may tell the server to stop.
fn send_to_slow_disk(
  request: Str,
  delay: Duration,
  is_stopped: Bool,
  patience: Duration = 5m,
) -> Text {
  set_disk_fault(:slow(delay))
  (reply, _) = tasks.all(
    () => send(request, patience: patience),
    () => {
      wait(100ms)
      if is_stopped { send_sigterm() }
    },
  )
  set_disk_fault(:ok)
  reply
}

test "a trigger that a shutdown interrupts fires once" {
  with_charged_pack(() => {
    expect send_to_slow_disk("FIRE 1 1", 1s, is_stopped: true, patience: 5s) == full_frame
    start([])
    expect send("FIRE 1 1") == "{full_frame} repeat"
  })
}

test "a trigger is answered even if its save outlasts the request's time limit" {
  with_charged_pack(() => {
    set_disk_fault(:slow(12s))
    expect send("FIRE 1 1", patience: 1m) == full_frame
  })
}

test "a trigger that waits behind 1,000 others is judged when it's taken, and not when it's sent" {
  with_server(() => {
    start_with_outlet(500)
    expect send("SET 1 1 matched 2400,0,0,0").ends_with(" ready_ms=4800")
    set_disk_fault(:slow(8s))
    waiting = each(999, 1_000)
    (_, reply) = tasks.all(
      () => tasks.map_index(25, other => {
        for _ in other..waiting by 25 {
          _ = send("FIRE {2 + other} 1", "other-{other}", patience: 50ms)
        }
      }),
      () => {
        wait(2_400ms)
        send("FIRE 1 1", patience: 1m)
      },
    )
    verdict = if waiting == 1_000 { "full" } else { "held:charging" }
    expect reply.starts_with("OK FIRE 1 1 {verdict} ")
  })
}

test "a shutdown that gives up on a hung disk tells the client to retry" {
  with_charged_pack(() => {
    since = checkpoint()
    expect send_to_slow_disk("FIRE 1 1", 1m, is_stopped: true) == "ERR FIRE 1 1 retry"
    expect since.exit_codes() == [0] and checkpoint().at - since.at < 16_000
  })
}

type SyncSeconds = Int where 1 <= it <= 40

test "however slow the disk, a change that has begun is answered truly" (
  seconds: SyncSeconds,
  is_set: Bool,
  is_stopped: Bool,
) {
  (heading, request, success) = if is_set {
    ("SET 1 2", "SET 1 2 matched 0,0,0,0", "OK SET 1 2 out=0,0,0,0 dumped=1500 ready_ms=0")
  } else {
    ("FIRE 1 1", "FIRE 1 1", full_frame)
  }

  with_charged_pack(() => {
    reply = send_to_slow_disk(request, Duration.from_seconds(seconds), is_stopped)

    // Only a shutdown gives up, and not in its first 10 seconds.
    if is_stopped and seconds >= 10 and reply == "ERR {heading} retry" { return }
    expect reply == success

    if not is_stopped { power_loss() }
    start([])
    expect send(request) == "{success} repeat"
  })
}

// ## Lost data

test "a server that has no data starts afresh with a warning, unless it's told to expect some" {
  scenarios.run(main, autostart: false, settings: ["--port", "8090"], () => {
    refused = checkpoint()
    start(["DATA_THERE=1"])
    expect refused.exit_codes() == [2] and send("STATUS 1") == ""
    expect refused.was_logged("DATA_THERE: it's set, but the data folder doesn't contain a store")

    afresh = checkpoint()
    start(["DATA_THERE="])
    expect send("SET 1 1 matched 2400,0,0,0", "desk")
      == "OK SET 1 1 out=2400,0,0,0 dumped=0 ready_ms=1600"
    expect afresh.was_logged("WARNING: the data folder has no store")
    expect logged_limits(afresh) == ["outlet limit: 1500 W"]

    start(["DATA_THERE=1"])
    expect send("STATUS 1", "desk").contains(" last_set=1 ")
  })
}

fn read_log() -> List<u8> {
  scenarios.read_file_bytes("data/state.1") else panic("there should be a log")
}

test "a log that's cut short forgets triggers after a kill, and is refused after a shutdown" {
  with_charged_pack(() => {
    // The log has room at its end, which is filled with zeros.
    end_of_settings = read_log().find_last('\n') else panic("the log should have lines")
    expect send("FIRE 1 1") == full_frame
    was_killed = each(true, false)
    if was_killed { kill() } else { send_sigterm() }
    scenarios.write_file("data/state.1", read_log()[..end_of_settings + 20])

    since = checkpoint()
    start(["DATA_THERE=1"])
    if was_killed {
      wait(1s)
      expect send("FIRE 1 1") == full_frame
      expect since.was_logged("weren't complete lines, so they're being removed")
    } else {
      expect since.exit_codes() == [4] and since.was_logged("is cut short")
    }
  })
}

// ## Rigs

test "a rig is made, survives a power failure, and is emptied" {
  with_server(() => {
    expect send("RIGSTATUS 9")
      == "OK RIGSTATUS 9 last_rig=0 last_shoot=0 outlet=none packs=- ready_ms=0"
    expect send("RIG 9 4 shared 2,1") == "OK RIG 9 4 ready_ms=0"

    power_loss()
    start([])
    expect send("RIG 9 4 shared 2,1") == "OK RIG 9 4 ready_ms=0 repeat"
    expect send("RIG 8 1 separate 1") == "ERR RIG 8 1 taken"
    expect send("RIGSTATUS 9")
      == "OK RIGSTATUS 9 last_rig=4 last_shoot=0 outlet=shared packs=2,1 ready_ms=0"
    expect send("STATUS 1").ends_with(" ready_ms=0 rig=9")

    expect send("RIG 9 5 none") == "OK RIG 9 5 ready_ms=0"
    expect send("STATUS 1").ends_with(" ready_ms=0")
  })
}

test "of two rigs that ask for a pack together, one gets it" {
  with_server(() => {
    replies = simulate(
      only: [],
      () => tasks.map([1, 2], id => send("RIG {id} 1 shared {id},3", "desk-{id}")),
    )
    (winner, loser) = if replies[0].starts_with("OK") { (1, 2) } else { (2, 1) }
    expect replies[winner - 1] == "OK RIG {winner} 1 ready_ms=0"
    expect replies[loser - 1] == "ERR RIG {loser} 1 taken"
    expect send("STATUS 3").ends_with(" rig={winner}")
    expect send("STATUS {loser}").ends_with(" ready_ms=0")
  })
}

const full_volley = "OK SHOOT 1 1 full out={portrait};600,150,0,0 ready_ms=1500"

// Packs 1 and 2 share an outlet as rig 1.
fn with_charged_rig(scenario: fn()) {
  with_server(() => {
    set_up(1)
    expect send("SET 2 1 free 600,150,0,0").starts_with("OK")
    expect send("RIG 1 1 shared 1,2").starts_with("OK")
    wait(1_500ms)
    scenario()
  })
}

test "copies of a SHOOT that arrive together fire once" {
  with_charged_rig(() => {
    replies = simulate(only: [], () => tasks.map_index(3, i => send("SHOOT 1 1", "camera-{i}")))
    expect replies.sorted() == [full_volley, "{full_volley} repeat", "{full_volley} repeat"]
  })
}

test "a SHOOT that races one of its packs' triggers lights every head or none" {
  with_charged_rig(() => {
    (shot, metered) = simulate(only: [], () => {
      tasks.all(() => send("SHOOT 1 1"), () => send("FIRE 2 1", "meter"))
    })

    if shot == full_volley {
      expect metered.starts_with("OK FIRE 2 1 held:charging out=0,0,0,0 ")
    } else {
      expect shot.starts_with("OK SHOOT 1 1 held:charging out=0,0,0,0;0,0,0,0 ")
      expect metered == "OK FIRE 2 1 full out=600,150,0,0 ready_ms=500"
    }
  })
}

test "whatever fails, a SHOOT that's sent again fires every pack once" {
  with_charged_rig(() => {
    save_the_time()
    replies = simulate(() => tasks.map_index(2, i => send("SHOOT 1 1", "camera-{i}")))

    // The restart goes back to the time of the last change, so the heat shows which packs fired.
    power_loss()
    start([])
    has_fired = send("RIGSTATUS 1", "desk").contains(" last_shoot=1 ")
    for pack in 1..=2 {
      expect send("STATUS {pack}", "desk").contains(" heat=0,0,0,0 ") == not has_fired
    }

    if replies.any(reply => reply.starts_with("OK")) { expect has_fired }
    retry = send("SHOOT 1 1", "camera-again")
    expect retry == if has_fired { "{full_volley} repeat" } else { full_volley }
    expect (replies + [retry]).count(reply => reply == full_volley) <= 1
  })
}

test "whatever fails, a RIG moves all of its packs or none" {
  with_charged_rig(() => {
    replies = simulate(() => tasks.map_index(2, i => send("RIG 1 2 separate 2,3", "desk-{i}")))
    power_loss()
    start([])
    has_moved = send("RIGSTATUS 1").contains(" last_rig=2 last_shoot=0 outlet=separate packs=2,3 ")
    if replies.any(reply => reply.starts_with("OK")) { expect has_moved }
    expect [1, 2, 3].map(pack => send("STATUS {pack}").ends_with(" rig=1"))
      == [not has_moved, true, has_moved]
    expect send("RIG 1 2 separate 2,3").ends_with(" repeat") == has_moved
  })
}

test "a restart with a stronger outlet counts the time before it in turn, at the old limit" {
  with_server(() => {
    start_with_outlet(10)
    expect send("RIG 1 1 shared 1,2").starts_with("OK")
    expect send("SET 1 1 matched 100,0,0,0").ends_with(" ready_ms=10000")
    expect send("SET 2 1 matched 2000,0,0,0").starts_with("OK")
    wait(11s)
    save_the_time(command: "SHOOT")  // Pack 2 has had under 2 s of the outlet by now.

    start_with_outlet(1_000)
    expect send("SHOOT 1 1").starts_with("OK SHOOT 1 1 held:charging ")
    expect send("STATUS 1").ends_with(" ready_ms=0 rig=1")
    wait(2s)
    expect send("SHOOT 1 2") == "OK SHOOT 1 2 full out=100,0,0,0;2000,0,0,0 ready_ms=2100"
  })
}

test "while the disk is full no rig fires or changes, but repeats and the status are answered" {
  with_charged_rig(() => {
    expect send("SHOOT 1 1") == full_volley
    wait(1_500ms)
    set_disk_fault(:full)
    expect send("SHOOT 1 2") == "ERR SHOOT 1 2 retry"
    expect send("RIG 1 2 none") == "ERR RIG 1 2 retry"
    expect send("SHOOT 1 1") == "{full_volley} repeat"
    expect send("RIGSTATUS 1")
      == "OK RIGSTATUS 1 last_rig=1 last_shoot=1 outlet=shared packs=1,2 ready_ms=0"

    set_disk_fault(:ok)
    expect send("SHOOT 1 2").starts_with("OK SHOOT 1 2 full ")
  })
}

// ## Spare heads

const first_swap = "OK SWAP 1 1 ready_ms=0"

// Pack 1 is charged, and its first head is the only one that's warm.
fn with_warm_head(scenario: fn()) {
  with_server(() => {
    expect send("SET 1 1 matched 2400,0,0,0").starts_with("OK")
    wait(1_600ms)
    expect send("FIRE 1 1").contains(" full ")
    wait(1_600ms)
    save_the_time()
    scenario()
  })
}

// Whether pack 1's warm head is the spare. If it isn't, it has to be in one of the four places.
fn is_warm_head_out() -> Bool {
  status = send("STATUS 1", "desk")
  is_out = status.contains(" spare_heat=") and not status.contains(" spare_heat=0 ")
  expect status.contains(" charge=2400 ") and status.contains(" heat=0,0,0,0 ") == is_out
  is_out
}

test "copies of a SWAP that arrive together swap once" {
  with_warm_head(() => {
    replies = simulate(only: [], () => tasks.map_index(2, i => send("SWAP 1 1 1", "crew-{i}")))
    expect replies.sorted() == [first_swap, "{first_swap} repeat"]
    expect is_warm_head_out()
  })
}

test "of two SWAPs with one number and different heads, one is made" {
  with_warm_head(() => {
    replies =
      simulate(only: [], () => tasks.map([1, 2], head => send("SWAP 1 1 {head}", "crew-{head}")))
    expect replies.sorted() == ["ERR SWAP 1 1 stale", first_swap]
    expect is_warm_head_out() == (replies[0] == first_swap)
  })
}

test "a SHOOT that races a SWAP is lit as ever, and heats the head that was in place" {
  with_charged_rig(() => {
    (shot, swapped) = simulate(only: [], () => {
      tasks.all(() => send("SHOOT 1 1"), () => send("SWAP 1 1 1", "crew"))
    })

    expect shot == full_volley and swapped.starts_with("OK SWAP 1 1 ")
    status = send("STATUS 1")
    was_swap_first = swapped == first_swap
    expect status.ends_with(" spare_heat=0 spare_cool_ms=0 rig=1") == was_swap_first
    expect status.contains(" heat=0,") == not was_swap_first
  })
}

test "whatever fails, a SWAP that's sent again swaps once" {
  with_warm_head(() => {
    replies = simulate(() => tasks.map_index(2, i => send("SWAP 1 1 1", "crew-{i}")))

    // The restart goes back to the time of the last change, so the head is still warm.
    power_loss()
    start([])
    has_swapped = is_warm_head_out()
    if replies.any(reply => reply.starts_with("OK")) { expect has_swapped }
    retry = send("SWAP 1 1 1", "crew-again")
    expect retry == if has_swapped { "{first_swap} repeat" } else { first_swap }
    expect (replies + [retry]).count(reply => reply == first_swap) <= 1
    expect is_warm_head_out()
  })
}

test "while the disk is full no head is swapped, but a repeat is answered" {
  with_warm_head(() => {
    expect send("SWAP 1 1 1") == first_swap
    set_disk_fault(:full)
    expect send("SWAP 1 2 1") == "ERR SWAP 1 2 retry"
    expect send("SWAP 1 1 1") == "{first_swap} repeat"
    expect is_warm_head_out()

    set_disk_fault(:ok)
    expect send("SWAP 1 2 1") == "OK SWAP 1 2 ready_ms=0"
    expect not is_warm_head_out()
  })
}

// ## Two packs through restarts, beside what their client was told

type Side = left | right

type Action =
  | set(Side, Bool)
  | fire(Side)
  | swap(Side, bank.HeadIndex)
  | retake(Side)
  | resend(Side, u8)
  | crash
  | power_cut

type Actions = List<Action> where it.size <= 12

data Exchange { request: Text, reply: Text }

// What a client knows of one pack.
type Logbook {
  id: Int,
  levels: Text = "0,0,0,0",
  last_set: Int = 0,
  last_fire: Int = 0,
  last_swap: Int = 0,
  exchanges: List<Exchange> = [],
}

fn Logbook.ask(edit self, request: Str) -> Text {
  reply = send(request)
  @exchanges.push(Exchange { request, reply })
  reply
}

fn Logbook.set(edit self, is_bright: Bool) {
  @last_set += 1
  @levels = if is_bright { portrait } else { "0,50,25,0" }
  expect @ask("SET {@id} {@last_set} matched {@levels}")
    .starts_with("OK SET {@id} {@last_set} out={@levels} ")
}

// Returns whether the frame was full. Otherwise it has to be dark.
fn Logbook.fire(edit self) -> Bool {
  @last_fire += 1
  reply = @ask("FIRE {@id} {@last_fire}")
  if reply.starts_with("OK FIRE {@id} {@last_fire} full out={@levels} ") { return true }
  expect reply.starts_with("OK FIRE {@id} {@last_fire} held:charging out=0,0,0,0 ")
  false
}

fn Logbook.swap(edit self, place: bank.HeadIndex) {
  @last_swap += 1
  expect @ask("SWAP {@id} {@last_swap} {place + 1}").starts_with("OK SWAP {@id} {@last_swap} ")
}

fn Logbook.retake(edit self) {
  status = send("STATUS {@id}")
  (before_swap, _) = status.cut_text(" last_swap={@last_swap} ")
  (_, ready_ms) = before_swap.cut_text(" ready_ms=")
  wait(Duration.from_ms(ready_ms?.to_int() else panic("the status should have ready_ms")))
  expect @fire()
}

fn Logbook.resend(self, choice: u8) {
  first = @exchanges[Int(choice) % @exchanges.size]
  [command, _, number, ..] = first.request.words().list()[..] else panic("it has a number")
  is_superseded = (command == "SET" and number != "{@last_set}")
    or (command == "SWAP" and number != "{@last_swap}")
  expect send(first.request)
    == if is_superseded { "ERR {command} {@id} {number} stale" } else { "{first.reply} repeat" }
}

fn Logbook.check_status(self) {
  status = send("STATUS {@id}")
  expect status.starts_with(
    "OK STATUS {@id} last_set={@last_set} last_fire={@last_fire} mode=matched out={@levels} "
  )
  expect status.contains(" last_swap={@last_swap} ") == (@last_swap > 0)
}

test "each pack stands by all that it told its client" (actions: Actions) {
  with_server(() => {
    var books = [Logbook { id: 1 }, Logbook { id: 1_000 }]
    for edit book in books { book.set(true) }

    for action in actions {
      match action {
        :set(side, is_bright) => books[Int(side)].set(is_bright)
        :fire(side) => _ = books[Int(side)].fire()
        :swap(side, place) => books[Int(side)].swap(place)
        :retake(side) => books[Int(side)].retake()
        :resend(side, choice) => books[Int(side)].resend(choice)
        :crash | :power_cut => {
          if action is :crash { kill() } else { power_loss() }
          start([])
        }
      }

      for book in books { book.check_status() }
    }
  })
}
