// A pack's requests that arrive together, or are sent again after a failure.
import tasks
import server/scenarios { power_loss, start, wait }
import ../main { full_frame, portrait, save_the_time, send, with_charged_pack }

with scenarios

test "copies of a trigger that arrive together fire once" {
  with_charged_pack(() => {
    replies = simulate(only: [], () => tasks.map_index(3, i => send("FIRE 1 1", "camera-{i}")))
    expect replies.sorted() == [full_frame, "{full_frame} repeat", "{full_frame} repeat"]
  })
}

test "two triggers that arrive together don't both get the charge" {
  with_charged_pack(() => {
    replies = simulate(only: [], () => tasks.map([1, 2], n => send("FIRE 1 {n}", "camera-{n}")))
    expect replies.count(reply => reply.contains(" full out={portrait} ")) == 1
    expect replies[1].contains(" held:charging ") or replies[0] == "ERR FIRE 1 1 stale"
  })
}

test "a trigger that races new settings gets the old ones or the new, and never a mix" {
  with_charged_pack(() => {
    (fired, set) = simulate(only: [], () => {
      tasks.all(() => send("FIRE 1 1"), () => send("SET 1 2 matched 0,0,50,250", "desk"))
    })

    if fired == full_frame {
      expect set.contains(" dumped=0 ")
    } else {
      expect fired == "OK FIRE 1 1 full out=0,0,50,250 ready_ms=200"
        and set.contains(" dumped=1200 ")
    }
  })
}

test "whatever fails, a trigger that's sent again fires once" {
  with_charged_pack(() => {
    replies = simulate(() => tasks.map_index(2, i => send("FIRE 1 1", "camera-{i}")))
    wait(1s)  // A restart loses the charging since the last save.
    retry = send("FIRE 1 1", "camera-again")
    if replies.any(reply => reply.starts_with("OK")) { expect retry == "{full_frame} repeat" }
    expect retry.starts_with(full_frame)
    expect (replies + [retry]).count(reply => reply == full_frame) <= 1

    power_loss()
    start([])
    expect send("FIRE 1 1", "camera-later") == "{full_frame} repeat"
  })
}

test "whatever fails, settings that are sent again dump once, and the old ones stay stale" {
  with_charged_pack(() => {
    save_the_time()
    request = "SET 1 2 matched 400,200,100,50"
    confirmation = "OK SET 1 2 out=400,200,100,50 dumped=750 ready_ms=0"
    replies = simulate(() => tasks.map_index(2, i => send(request, "desk-{i}")))
    retry = send(request, "desk-again")
    if replies.any(reply => reply.starts_with("OK")) { expect retry == "{confirmation} repeat" }
    expect retry.starts_with(confirmation)
    expect (replies + [retry]).count(reply => reply == confirmation) <= 1

    power_loss()
    start([])
    expect send("SET 1 1 matched {portrait}", "desk-later") == "ERR SET 1 1 stale"
    expect send("FIRE 1 1", "camera-later") == "OK FIRE 1 1 full out=400,200,100,50 ready_ms=500"
  })
}
