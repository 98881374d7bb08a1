// SWAPs, through races and failures.
import tasks
import server/scenarios { power_loss, set_disk_fault, start, wait }
import ../main { full_rig_frame, save_the_time, send, with_charged_rig, with_server }

with scenarios

const first_swap = "OK SWAP 1 1 ready_ms=0"

// Pack 1 is charged, and its first head is the only one that's warm.
fn with_warm_head(scenario: fn()) {
  with_server(() => {
    expect send("SET 1 1 matched 2400,0,0,0").starts_with("OK")
    wait(1_600ms)
    expect send("FIRE 1 1").contains(" full ")
    wait(1_600ms)
    save_the_time()
    scenario()
  })
}

// Whether pack 1's warm head is the spare. If it isn't, it has to be in one of the four places.
fn is_warm_head_out() -> Bool {
  status = send("STATUS 1", "desk")
  is_out = status.contains(" spare_heat=") and not status.contains(" spare_heat=0 ")
  expect status.contains(" charge=2400 ") and status.contains(" heat=0,0,0,0 ") == is_out
  is_out
}

test "copies of a SWAP that arrive together swap once" {
  with_warm_head(() => {
    replies = simulate(only: [], () => tasks.map_index(2, i => send("SWAP 1 1 1", "crew-{i}")))
    expect replies.sorted() == [first_swap, "{first_swap} repeat"]
    expect is_warm_head_out()
  })
}

test "of two SWAPs with one number and different heads, one is made" {
  with_warm_head(() => {
    replies =
      simulate(only: [], () => tasks.map([1, 2], head => send("SWAP 1 1 {head}", "crew-{head}")))
    expect replies.sorted() == ["ERR SWAP 1 1 stale", first_swap]
    expect is_warm_head_out() == (replies[0] == first_swap)
  })
}

test "a SHOOT that races a SWAP is lit as ever, and heats the head that was in place" {
  with_charged_rig(() => {
    (frame, swapped) = simulate(only: [], () => {
      tasks.all(() => send("SHOOT 1 1"), () => send("SWAP 1 1 1", "crew"))
    })

    expect frame == full_rig_frame and swapped.starts_with("OK SWAP 1 1 ")
    status = send("STATUS 1")
    was_swap_first = swapped == first_swap
    expect status.ends_with(" spare_heat=0 spare_cool_ms=0 rig=1") == was_swap_first
    expect status.contains(" heat=0,") == not was_swap_first
  })
}

test "whatever fails, a SWAP that's sent again swaps once" {
  with_warm_head(() => {
    replies = simulate(() => tasks.map_index(2, i => send("SWAP 1 1 1", "crew-{i}")))

    // The restart goes back to the time of the last change, so the head is still warm.
    power_loss()
    start([])
    has_swapped = is_warm_head_out()
    if replies.any(reply => reply.starts_with("OK")) { expect has_swapped }
    retry = send("SWAP 1 1 1", "crew-again")
    expect retry == if has_swapped { "{first_swap} repeat" } else { first_swap }
    expect (replies + [retry]).count(reply => reply == first_swap) <= 1
    expect is_warm_head_out()
  })
}

test "while the disk is full no head is swapped, but a repeat is answered" {
  with_warm_head(() => {
    expect send("SWAP 1 1 1") == first_swap
    set_disk_fault(:full)
    expect send("SWAP 1 2 1") == "ERR SWAP 1 2 retry"
    expect send("SWAP 1 1 1") == "{first_swap} repeat"
    expect is_warm_head_out()

    set_disk_fault(:ok)
    expect send("SWAP 1 2 1") == "OK SWAP 1 2 ready_ms=0"
    expect not is_warm_head_out()
  })
}
