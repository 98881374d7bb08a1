// The outlet's limit, which each start either keeps or changes.
import tasks
import server/scenarios { checkpoint, kill, power_loss, send_sigterm, set_disk_fault, start, wait }
import ../main {
  logged_limits, portrait, save_the_time, send, set_up, start_with_outlet, trigger_after,
  with_server, with_server_at, with_stopped_server,
}
import ../quantities { Watts }

with scenarios

// ## The limit in force

test "a weak outlet charges slowly" {
  with_server_at(100, () => {
    expect trigger_after(100ms, "matched") == "OK FIRE 1 1 held:charging out=0,0,0,0 ready_ms=14900"
  })
}

type Pause = Int where 100 <= it <= 2_000

test "the status has the charge that this outlet gives, and the wait for the rest" (
  limit: Watts,
  pause: Pause,
) {
  with_server(() => {
    start_with_outlet(limit)
    (_, status) = tasks.all(
      () => send("SET 1 1 matched {portrait}", "desk"),
      () => {
        wait(Duration.from_ms(pause))
        send("STATUS 1")
      },
    )

    charge = min(limit * pause, 1_500_000)
    joules = quantities.Joules.units(charge).text().without_trailing_zeros()
    ready_ms = (1_500_000 - charge).ceil_div(limit)
    expect status.ends_with(" charge={joules} heat=0,0,0,0 cool_ms=0,0,0,0 ready_ms={ready_ms}")
  })
}

// ## A new limit

test "a stronger outlet doesn't charge a pack for time that passed on the old one" {
  with_server(() => {
    start_with_outlet(10)
    expect send("SET 1 1 matched {portrait}").ends_with(" ready_ms=150000")
    wait(10s)
    save_the_time()  // Pack 1 has 100 J by now.

    start_with_outlet(1_500)
    expect send("FIRE 1 1").starts_with("OK FIRE 1 1 held:charging ")
    wait(1s)
    expect send("FIRE 1 2") == "OK FIRE 1 2 full out={portrait} ready_ms=1000"
  })
}

test "a weaker outlet doesn't take back the charge that the old one gave" {
  with_server(() => {
    set_up(1)
    wait(1s)
    save_the_time()

    start_with_outlet(10)
    expect send("FIRE 1 1") == "OK FIRE 1 1 full out={portrait} ready_ms=150000"
  })
}

test "a restart with a stronger outlet counts the time before it in turn, at the old limit" {
  with_server(() => {
    start_with_outlet(10)
    expect send("RIG 1 1 shared 1,2").starts_with("OK")
    expect send("SET 1 1 matched 100,0,0,0").ends_with(" ready_ms=10000")
    expect send("SET 2 1 matched 2000,0,0,0").starts_with("OK")
    wait(11s)
    save_the_time(command: "SHOOT")  // Pack 2 has had under 2 s of the outlet by now.

    start_with_outlet(1_000)
    expect send("SHOOT 1 1").starts_with("OK SHOOT 1 1 held:charging ")
    expect send("STATUS 1").ends_with(" ready_ms=0 rig=1")
    wait(2s)
    expect send("SHOOT 1 2") == "OK SHOOT 1 2 full out=100,0,0,0;2000,0,0,0 ready_ms=2100"
  })
}

// ## Keeping the limit

fn start_without_flag() { start(["--port", "8090"]) }

test "a restart without the flag keeps a weak outlet" {
  with_server(() => {
    start_with_outlet(500)
    expect send("SET 19 1 matched 2400,0,0,0")
      == "OK SET 19 1 out=2400,0,0,0 dumped=0 ready_ms=4800"

    kill()
    start_without_flag()
    wait(1_700ms)
    expect send("FIRE 19 1").starts_with("OK FIRE 19 1 held:charging out=0,0,0,0 ")
    wait(3_100ms)
    expect send("FIRE 19 2") == "OK FIRE 19 2 full out=2400,0,0,0 ready_ms=4800"
  })
}

test "new data keeps a limit of 1 W, though nothing was sent" {
  with_server_at(1, () => {
    since = checkpoint()
    start_without_flag()
    expect send("SET 1 1 matched 2400,0,0,0")
      == "OK SET 1 1 out=2400,0,0,0 dumped=0 ready_ms=2400000"
    expect logged_limits(since) == ["outlet limit: 1 W"]
  })
}

// Each is the state.1 of an earlier build that set pack 1, took its first trigger and was killed.
// The last was run at 500 W, by a build that didn't save its limit.
const old_log_at_1_watt: [u8] = embed "../old_data/at_1_watt.bin"
const old_log_at_500_watts: [u8] = embed "../old_data/at_500_watts.bin"
const old_log_with_no_limit: [u8] = embed "../old_data/no_limit.bin"

test "older data keeps its limit, and gets 1,500 W only if it can't show what that was" {
  (log, limit) =
    each((old_log_at_1_watt, 1), (old_log_at_500_watts, 500), (old_log_with_no_limit, 1_500))
  with_stopped_server(() => {
    scenarios.write_file("data/state.0", "\n{"-".repeat(62)}\n")
    scenarios.write_file("data/state.1", log)
    start_without_flag()
    expect send("FIRE 1 1").ends_with(" repeat")
    expect send("SET 2 1 matched 2400,0,0,0").ends_with(" ready_ms={2_400_000 / limit}")
  })
}

// The lowest limit and the usual one are the likeliest to be mistaken for none.
type Flag = absent | lowest | usual | other(Watts)

type Ending = shutdown | crash | power_cut

data Session { flag: Flag, is_idle: Bool, ending: Ending }

type Sessions = List<Session> where it.size <= 6

fn Flag.watts(self) -> Watts? {
  match self {
    :absent => none
    :lowest => 1
    :usual => 1_500
    :other(watts) => watts
  }
}

test "the outlet's limit is the last one that was given, however the server is restarted" (
  sessions: Sessions,
) {
  with_stopped_server(() => {
    var limit: Watts = 1_500
    for index, session in sessions {
      since = checkpoint()
      if session.flag.watts() is some(given) {
        limit = given
        start_with_outlet(given)
      } else {
        start_without_flag()
      }

      if not session.is_idle {
        expect send("SET {index + 1} 1 matched 2400,0,0,0")
          .ends_with(" ready_ms={2_400_000.ceil_div(limit)}")
      }

      match session.ending {
        :shutdown => send_sigterm()
        :crash => kill()
        :power_cut => power_loss()
      }

      expect logged_limits(since) == ["outlet limit: {limit} W"]
    }
  })
}

test "a restart without the flag keeps the limit even on a full disk" {
  with_server(() => {
    start_with_outlet(500)
    kill()
    set_disk_fault(:full)
    start_without_flag()
    expect send("STATUS 1").starts_with("OK")

    set_disk_fault(:ok)
    start([])
    expect send("SET 1 1 matched {portrait}").ends_with(" ready_ms=3000")
  })
}

test "whatever fails, a new limit that has been used is kept, and otherwise it or the old one is" {
  with_server(() => {
    start_with_outlet(500)
    reply = simulate(() => {
      start_with_outlet(250)
      send("SET 1 1 matched {portrait}")
    })

    power_loss()
    start_without_flag()
    later = send("SET 2 1 matched {portrait}", "desk")
    if reply.starts_with("OK") {
      expect reply.ends_with(" ready_ms=6000") and later.ends_with(" ready_ms=6000")
    } else {
      expect later.ends_with(" ready_ms=6000") or later.ends_with(" ready_ms=3000")
    }
  })
}
