// A disk that is slow or full, and data that has been lost.
import tasks
import server/scenarios { checkpoint, kill, power_loss, send_sigterm, set_disk_fault, start, wait }
import ../main {
  full_frame, logged_limits, portrait, send, start_with_outlet, with_charged_pack, with_server,
  with_stopped_server,
}

with scenarios

// ## A slow or full disk

test "a repeat isn't answered before the first trigger is on disk" {
  with_charged_pack(() => {
    set_disk_fault(:slow(3s))
    (first, second, _) = tasks.all(
      () => send("FIRE 1 1"),
      () => {
        wait(500ms)
        send("FIRE 1 1", "impatient")
      },
      () => {
        wait(2s)
        power_loss()
      },
    )
    expect first == "" and second == ""
  })
}

test "while the disk is full nothing fires, but repeats and the status are answered" {
  with_charged_pack(() => {
    expect send("FIRE 1 1") == full_frame
    wait(1s)
    set_disk_fault(:full)
    expect send("FIRE 1 2") == "ERR FIRE 1 2 retry"
    expect send("FIRE 1 1") == "{full_frame} repeat"
    status = send("STATUS 1")
    expect status.contains(" last_fire=1 ") and status.contains(" charge=1500 ")

    set_disk_fault(:ok)
    expect send("FIRE 1 2") == "OK FIRE 1 2 full out={portrait} ready_ms=1000"
  })
}

test "a server that's restarted on a full disk still answers repeats" {
  with_charged_pack(() => {
    expect send("FIRE 1 1") == full_frame

    // Depending on where its log ends, the store may start read-only and refuse every change.
    for pack in 2..each(2..62) { _ = send("FIRE {pack} 1") }

    kill()
    set_disk_fault(:full)
    start([])
    expect send("FIRE 1 1") == "{full_frame} repeat"
    expect send("FIRE 1 2") == "ERR FIRE 1 2 retry"
  })
}

// Sends a request that takes this long to sync, and meanwhile may tell the server to stop.
fn send_to_slow_disk(
  request: Str,
  delay: Duration,
  is_stopped: Bool,
  patience: Duration = 5m,
) -> Text {
  set_disk_fault(:slow(delay))
  (reply, _) = tasks.all(
    () => send(request, patience: patience),
    () => {
      wait(100ms)
      if is_stopped { send_sigterm() }
    },
  )
  set_disk_fault(:ok)
  reply
}

test "a trigger that a shutdown interrupts fires once" {
  with_charged_pack(() => {
    expect send_to_slow_disk("FIRE 1 1", 1s, is_stopped: true, patience: 5s) == full_frame
    start([])
    expect send("FIRE 1 1") == "{full_frame} repeat"
  })
}

test "a trigger is answered even if its save outlasts the request's time limit" {
  with_charged_pack(() => {
    set_disk_fault(:slow(12s))
    expect send("FIRE 1 1", patience: 1m) == full_frame
  })
}

test "a trigger that waits behind 1,000 others is judged when it's taken, and not when it's sent" {
  with_server(() => {
    start_with_outlet(500)
    expect send("SET 1 1 matched 2400,0,0,0").ends_with(" ready_ms=4800")
    set_disk_fault(:slow(8s))
    waiting = each(999, 1_000)
    (_, reply) = tasks.all(
      () => tasks.map_index(25, other => {
        for _ in other..waiting by 25 {
          _ = send("FIRE {2 + other} 1", "other-{other}", patience: 50ms)
        }
      }),
      () => {
        wait(2_400ms)
        send("FIRE 1 1", patience: 1m)
      },
    )
    verdict = if waiting == 1_000 { "full" } else { "held:charging" }
    expect reply.starts_with("OK FIRE 1 1 {verdict} ")
  })
}

test "a shutdown that gives up on a hung disk tells the client to retry" {
  with_charged_pack(() => {
    since = checkpoint()
    expect send_to_slow_disk("FIRE 1 1", 1m, is_stopped: true) == "ERR FIRE 1 1 retry"
    expect since.exit_codes() == [0] and checkpoint().at - since.at < 16_000
  })
}

type SyncSeconds = Int where 1 <= it <= 40

test "however slow the disk, a change that has begun is answered truly" (
  seconds: SyncSeconds,
  is_set: Bool,
  is_stopped: Bool,
) {
  (heading, request, success) = if is_set {
    ("SET 1 2", "SET 1 2 matched 0,0,0,0", "OK SET 1 2 out=0,0,0,0 dumped=1500 ready_ms=0")
  } else {
    ("FIRE 1 1", "FIRE 1 1", full_frame)
  }

  with_charged_pack(() => {
    reply = send_to_slow_disk(request, Duration.from_seconds(seconds), is_stopped)

    // Only a shutdown gives up, and not in its first 10 seconds.
    if is_stopped and seconds >= 10 and reply == "ERR {heading} retry" { return }
    expect reply == success

    if not is_stopped { power_loss() }
    start([])
    expect send(request) == "{success} repeat"
  })
}

// ## Lost data

test "a server that has no data starts afresh with a warning, unless it's told to expect some" {
  with_stopped_server(() => {
    refused = checkpoint()
    start(["DATA_THERE=1"])
    expect refused.exit_codes() == [2] and send("STATUS 1") == ""
    expect refused.was_logged("DATA_THERE: it's set, but the data folder doesn't contain a store")

    afresh = checkpoint()
    start(["DATA_THERE="])
    expect send("SET 1 1 matched 2400,0,0,0", "desk")
      == "OK SET 1 1 out=2400,0,0,0 dumped=0 ready_ms=1600"
    expect afresh.was_logged("WARNING: the data folder has no store")
    expect logged_limits(afresh) == ["outlet limit: 1500 W"]

    start(["DATA_THERE=1"])
    expect send("STATUS 1", "desk").contains(" last_set=1 ")
  })
}

fn read_log() -> List<u8> {
  scenarios.read_file_bytes("data/state.1") else panic("there should be a log")
}

test "a log that's cut short forgets triggers after a kill, and is refused after a shutdown" {
  with_charged_pack(() => {
    // The log has room at its end, which is filled with zeros.
    end_of_settings = read_log().find_last('\n') else panic("the log should have lines")
    expect send("FIRE 1 1") == full_frame
    was_killed = each(true, false)
    if was_killed { kill() } else { send_sigterm() }
    scenarios.write_file("data/state.1", read_log()[..end_of_settings + 20])

    since = checkpoint()
    start(["DATA_THERE=1"])
    if was_killed {
      wait(1s)
      expect send("FIRE 1 1") == full_frame
      expect since.was_logged("weren't complete lines, so they're being removed")
    } else {
      expect since.exit_codes() == [4] and since.was_logged("is cut short")
    }
  })
}
