// RIGs and SHOOTs, through races and failures.
import tasks
import server/scenarios { power_loss, set_disk_fault, start, wait }
import ../main { full_rig_frame, save_the_time, send, with_charged_rig, with_server }

with scenarios

test "a rig is made, survives a power failure, and is emptied" {
  with_server(() => {
    expect send("RIGSTATUS 9")
      == "OK RIGSTATUS 9 last_rig=0 last_shoot=0 outlet=none packs=- ready_ms=0"
    expect send("RIG 9 4 shared 2,1") == "OK RIG 9 4 ready_ms=0"

    power_loss()
    start([])
    expect send("RIG 9 4 shared 2,1") == "OK RIG 9 4 ready_ms=0 repeat"
    expect send("RIG 8 1 separate 1") == "ERR RIG 8 1 taken"
    expect send("RIGSTATUS 9")
      == "OK RIGSTATUS 9 last_rig=4 last_shoot=0 outlet=shared packs=2,1 ready_ms=0"
    expect send("STATUS 1").ends_with(" ready_ms=0 rig=9")

    expect send("RIG 9 5 none") == "OK RIG 9 5 ready_ms=0"
    expect send("STATUS 1").ends_with(" ready_ms=0")
  })
}

test "of two rigs that ask for a pack together, one gets it" {
  with_server(() => {
    replies = simulate(
      only: [],
      () => tasks.map([1, 2], id => send("RIG {id} 1 shared {id},3", "desk-{id}")),
    )
    (winner, loser) = if replies[0].starts_with("OK") { (1, 2) } else { (2, 1) }
    expect replies[winner - 1] == "OK RIG {winner} 1 ready_ms=0"
    expect replies[loser - 1] == "ERR RIG {loser} 1 taken"
    expect send("STATUS 3").ends_with(" rig={winner}")
    expect send("STATUS {loser}").ends_with(" ready_ms=0")
  })
}

test "copies of a SHOOT that arrive together fire once" {
  with_charged_rig(() => {
    replies = simulate(only: [], () => tasks.map_index(3, i => send("SHOOT 1 1", "camera-{i}")))
    expect replies.sorted()
      == [full_rig_frame, "{full_rig_frame} repeat", "{full_rig_frame} repeat"]
  })
}

test "a SHOOT that races one of its packs' triggers lights every head or none" {
  with_charged_rig(() => {
    (frame, metered) = simulate(only: [], () => {
      tasks.all(() => send("SHOOT 1 1"), () => send("FIRE 2 1", "meter"))
    })

    if frame == full_rig_frame {
      expect metered.starts_with("OK FIRE 2 1 held:charging out=0,0,0,0 ")
    } else {
      expect frame.starts_with("OK SHOOT 1 1 held:charging out=0,0,0,0;0,0,0,0 ")
      expect metered == "OK FIRE 2 1 full out=600,150,0,0 ready_ms=500"
    }
  })
}

test "whatever fails, a SHOOT that's sent again fires every pack once" {
  with_charged_rig(() => {
    save_the_time()
    replies = simulate(() => tasks.map_index(2, i => send("SHOOT 1 1", "camera-{i}")))

    // The restart goes back to the time of the last change, so the heat shows which packs fired.
    power_loss()
    start([])
    has_fired = send("RIGSTATUS 1", "desk").contains(" last_shoot=1 ")
    for pack in 1..=2 {
      expect send("STATUS {pack}", "desk").contains(" heat=0,0,0,0 ") == not has_fired
    }

    if replies.any(reply => reply.starts_with("OK")) { expect has_fired }
    retry = send("SHOOT 1 1", "camera-again")
    expect retry == if has_fired { "{full_rig_frame} repeat" } else { full_rig_frame }
    expect (replies + [retry]).count(reply => reply == full_rig_frame) <= 1
  })
}

test "whatever fails, a RIG moves all of its packs or none" {
  with_charged_rig(() => {
    replies = simulate(() => tasks.map_index(2, i => send("RIG 1 2 separate 2,3", "desk-{i}")))
    power_loss()
    start([])
    has_moved = send("RIGSTATUS 1").contains(" last_rig=2 last_shoot=0 outlet=separate packs=2,3 ")
    if replies.any(reply => reply.starts_with("OK")) { expect has_moved }
    expect [1, 2, 3].map(pack => send("STATUS {pack}").ends_with(" rig=1"))
      == [not has_moved, true, has_moved]
    expect send("RIG 1 2 separate 2,3").ends_with(" repeat") == has_moved
  })
}

test "while the disk is full no rig fires or changes, but repeats and the status are answered" {
  with_charged_rig(() => {
    expect send("SHOOT 1 1") == full_rig_frame
    wait(1_500ms)
    set_disk_fault(:full)
    expect send("SHOOT 1 2") == "ERR SHOOT 1 2 retry"
    expect send("RIG 1 2 none") == "ERR RIG 1 2 retry"
    expect send("SHOOT 1 1") == "{full_rig_frame} repeat"
    expect send("RIGSTATUS 1")
      == "OK RIGSTATUS 1 last_rig=1 last_shoot=1 outlet=shared packs=1,2 ready_ms=0"

    set_disk_fault(:ok)
    expect send("SHOOT 1 2").starts_with("OK SHOOT 1 2 full ")
  })
}
