// These use the real store on a fake disk. Unlike main's tests, they get a reply in no time at all.
import sim
import system { FakeDisk }
import tasks
import server/saved_state
import ./outlet
import ./quantities { Watts }

with Fs, Disk, FileInfo, FileControl = FakeDisk.new()

fn Studio.ask(self, request: Str) -> Text { respond(self, request) else "" }

fn pass(time: Duration) { _ = tasks.sleep(time) }

const first_hold = "OK SHOOT 1 1 held:charging out=0,0,0,0;0,0,0,0 ready_ms=300"
const first_frame = "OK SHOOT 1 2 full out=800,400,200,100;600,150,0,0 ready_ms=1500"
const last_frame = "OK SHOOT 3 8 full out=0,0,0,0;300,300,0,0;0,0,0,0 ready_ms=400"

fn share_an_outlet(studio: Studio) {
  expect studio.ask("SET 1 1 matched 800,400,200,100").starts_with("OK")
  expect studio.ask("SET 2 1 free 600,150,0,0").starts_with("OK")
  expect studio.ask("RIG 1 1 shared 1,2") == "OK RIG 1 1 ready_ms=1500"
  expect studio.ask("STATUS 1").ends_with(" ready_ms=1000 rig=1")
  expect studio.ask("STATUS 2").ends_with(" ready_ms=1500 rig=1")
}

fn hold_and_retake(studio: Studio) {
  pass(1_200ms)
  expect studio.ask("STATUS 2").contains(" charge=300 ")
  expect studio.ask("SHOOT 1 1") == first_hold
  pass(300ms)
  expect studio.ask("SHOOT 1 2") == first_frame
  expect studio.ask("SHOOT 1 1") == "{first_hold} repeat"
  status = studio.ask("STATUS 1")
  expect status.contains(" last_fire=0 ") and status.contains(" heat=800,400,200,100 ")
}

fn meter_each_pack(studio: Studio) {
  pass(1_100ms)
  expect studio.ask("FIRE 2 1") == "OK FIRE 2 1 weak:charging out=120,30,0,0 ready_ms=500"
  expect studio.ask("SET 1 2 matched 400,200,100,50")
    == "OK SET 1 2 out=400,200,100,50 dumped=750 ready_ms=0"
  expect studio.ask("FIRE 1 1") == "OK FIRE 1 1 full out=400,200,100,50 ready_ms=500"
  expect studio.ask("STATUS 2").ends_with(" ready_ms=1000 rig=1")
  expect studio.ask("RIGSTATUS 1")
    == "OK RIGSTATUS 1 last_rig=1 last_shoot=2 outlet=shared packs=1,2 ready_ms=1000"
}

fn move_to_separate_outlets(studio: Studio) {
  pass(200ms)
  expect studio.ask("RIG 1 2 separate 2,1") == "OK RIG 1 2 ready_ms=500"
  expect studio.ask("STATUS 1").contains(" charge=300 ")
  expect studio.ask("STATUS 2").contains(" charge=0 ")
  expect studio.ask("SHOOT 1 2") == "{first_frame} repeat"
  pass(500ms)
  expect studio.ask("SHOOT 1 3") == "OK SHOOT 1 3 full out=600,150,0,0;400,200,100,50 ready_ms=500"
}

fn move_a_pack_to_another_rig(studio: Studio) {
  expect studio.ask("RIG 2 1 shared 3,2") == "ERR RIG 2 1 taken"
  expect studio.ask("RIG 1 2 shared 2,1") == "ERR RIG 1 2 stale"
  expect studio.ask("RIG 2 1 shared 3,3") == "ERR malformed"
  expect studio.ask("RIG 2 1 shared") == "ERR malformed"
  expect studio.ask("RIG 2 1 shared 11,12,13,14,15,16,17,18,19") == "ERR malformed"
  expect studio.ask("SHOOT 1001 1") == "ERR malformed"
  expect studio.ask("RIG 1 3 none") == "OK RIG 1 3 ready_ms=0"
  expect studio.ask("SHOOT 1 4") == "OK SHOOT 1 4 held:off out=- ready_ms=0"
  expect studio.ask("RIGSTATUS 1")
    == "OK RIGSTATUS 1 last_rig=3 last_shoot=4 outlet=none packs=- ready_ms=0"
  expect studio.ask("RIG 2 1 shared 3,2") == "OK RIG 2 1 ready_ms=500"
  expect studio.ask("STATUS 1").ends_with(" ready_ms=500")
}

fn overheat_a_head(studio: Studio) {
  expect studio.ask("SET 5 1 matched 2400,0,0,0").starts_with("OK")
  expect studio.ask("SET 6 1 free 300,300,0,0").starts_with("OK")
  expect studio.ask("RIG 3 1 shared 5,6,7") == "OK RIG 3 1 ready_ms=2000"
  for number in 1..=6 {
    pass(2s)
    ready_ms = if number == 6 { 74_000 } else { 2_000 }
    expect studio.ask("SHOOT 3 {number}")
      == "OK SHOOT 3 {number} full out=2400,0,0,0;300,300,0,0;0,0,0,0 ready_ms={ready_ms}"
  }

  pass(2s)
  expect studio.ask("SHOOT 3 7")
    == "OK SHOOT 3 7 held:hot out=0,0,0,0;0,0,0,0;0,0,0,0 ready_ms=72000"
  expect studio.ask("SET 5 2 matched 0,0,0,0").starts_with("OK")
  expect studio.ask("SHOOT 3 8") == last_frame
}

const bright = "2400,100,0,0"

fn swap_out_a_hot_head(studio: Studio) {
  expect studio.ask("SET 11 1 matched {bright}").starts_with("OK")
  for number in 1..=6 {
    pass(2s)
    ready_ms = if number == 6 { 74_000 } else { 1_667 }
    expect studio.ask("FIRE 11 {number}")
      == "OK FIRE 11 {number} full out={bright} ready_ms={ready_ms}"
  }

  pass(500ms)
  expect studio.ask("SWAP 11 1 1") == "OK SWAP 11 1 ready_ms=1167"
  expect studio.ask("STATUS 11").ends_with(
    " charge=750 heat=0,50,0,0 cool_ms=0,0,0,0 ready_ms=1167 last_swap=1 spare_heat=13350"
      + " spare_cool_ms=73500"
  )
  pass(1_167ms)
  expect studio.ask("FIRE 11 7") == "OK FIRE 11 7 full out={bright} ready_ms=1667"
}

fn repeat_the_swap(studio: Studio) {
  expect studio.ask("SWAP 11 1 1") == "OK SWAP 11 1 ready_ms=1167 repeat"
  expect studio.ask("SWAP 11 1 2") == "ERR SWAP 11 1 stale"
  status = studio.ask("STATUS 11")
  expect status.contains(" last_set=1 last_fire=7 ")
  expect status.ends_with(
    " charge=0 heat=2400,100,0,0 cool_ms=0,0,0,0 ready_ms=1667 last_swap=1 spare_heat=13233.3"
      + " spare_cool_ms=72333"
  )
}

fn swap_the_head_back_in(studio: Studio) {
  pass(100s)
  expect studio.ask("SWAP 11 5 1") == "OK SWAP 11 5 ready_ms=0"
  expect studio.ask("STATUS 11").ends_with(
    " charge=2500 heat=3233.3,0,0,0 cool_ms=0,0,0,0 ready_ms=0 last_swap=5 spare_heat=0"
      + " spare_cool_ms=0"
  )
  expect studio.ask("SWAP 11 1 1") == "ERR SWAP 11 1 stale"
  expect studio.ask("FIRE 11 8") == "OK FIRE 11 8 full out={bright} ready_ms=1667"
}

fn swap_before_any_settings(studio: Studio) {
  for request in ["SWAP 14 1 0", "SWAP 14 1 5", "SWAP 14 1", "SWAP 14 0 1", "SWAP 1001 1 1"] {
    expect studio.ask(request) == "ERR malformed"
  }

  expect studio.ask("SWAP 14 1 4") == "OK SWAP 14 1 ready_ms=0"
  status = studio.ask("STATUS 14")
  expect status.contains(" last_set=0 last_fire=0 ")
  expect status.ends_with(" ready_ms=0 last_swap=1 spare_heat=0 spare_cool_ms=0")
  expect studio.ask("STATUS 15").ends_with(" ready_ms=0")
}

fn swap_in_a_rig(studio: Studio) {
  expect studio.ask("SET 12 1 matched 800,400,200,100").starts_with("OK")
  expect studio.ask("SET 13 1 free 2400,0,0,0").starts_with("OK")
  expect studio.ask("RIG 4 1 shared 12,13").starts_with("OK")
  light = "full out=800,400,200,100;2400,0,0,0"
  for number in 1..=6 {
    pass(2_600ms)
    ready_ms = if number == 6 { 71_000 } else { 2_600 }
    expect studio.ask("SHOOT 4 {number}") == "OK SHOOT 4 {number} {light} ready_ms={ready_ms}"
  }

  pass(1_200ms)
  expect studio.ask("SWAP 13 1 1") == "OK SWAP 13 1 ready_ms=1400"
  pass(1_400ms)
  expect studio.ask("SHOOT 4 7") == "OK SHOOT 4 7 {light} ready_ms=2600"
}

fn heat_the_key(studio: Studio, pack: Int, frames: Int) {
  for number in 1..=frames {
    pass(2s)
    expect studio.ask("FIRE {pack} {number}").contains(" full out={bright} ")
  }
}

fn swap_in_an_overheated_spare(studio: Studio) {
  expect studio.ask("SET 16 1 matched {bright}").starts_with("OK")
  heat_the_key(studio, 16, frames: 6)
  expect studio.ask("SWAP 16 1 1").starts_with("OK")
  expect studio.ask("STATUS 16")
    .ends_with(" ready_ms=1667 last_swap=1 spare_heat=13400 spare_cool_ms=74000")
  pass(24s)
  expect studio.ask("STATUS 16")
    .ends_with(" ready_ms=0 last_swap=1 spare_heat=11000 spare_cool_ms=50000")
  expect studio.ask("SWAP 16 2 1") == "OK SWAP 16 2 ready_ms=50000"
  expect studio.ask("FIRE 16 7") == "OK FIRE 16 7 held:hot out=0,0,0,0 ready_ms=50000"
  expect studio.ask("STATUS 16")
    .ends_with(" cool_ms=50000,0,0,0 ready_ms=50000 last_swap=2 spare_heat=0 spare_cool_ms=0")
}

fn wait_for_the_spare(studio: Studio) {
  expect studio.ask("SWAP 16 3 1") == "OK SWAP 16 3 ready_ms=0"
  pass(49_999ms)
  expect studio.ask("STATUS 16").ends_with(" spare_heat=6000.1 spare_cool_ms=1")
  pass(1ms)
  expect studio.ask("STATUS 16").ends_with(" spare_heat=6000 spare_cool_ms=0")
  expect studio.ask("SWAP 16 4 1") == "OK SWAP 16 4 ready_ms=0"
  expect studio.ask("FIRE 16 8") == "OK FIRE 16 8 full out={bright} ready_ms=1667"
}

fn swap_in_a_warm_spare(studio: Studio) {
  expect studio.ask("SET 17 1 matched {bright}").starts_with("OK")
  expect studio.ask("RIG 5 1 separate 17").starts_with("OK")
  heat_the_key(studio, 17, frames: 5)
  expect studio.ask("SWAP 17 1 1").starts_with("OK")
  pass(2s)
  expect studio.ask("STATUS 17")
    .ends_with(" ready_ms=0 last_swap=1 spare_heat=11000 spare_cool_ms=0 rig=5")
  expect studio.ask("SWAP 17 2 1") == "OK SWAP 17 2 ready_ms=0"
  expect studio.ask("STATUS 15").ends_with(" ready_ms=0")
}

fn fire_after_a_refusal(studio: Studio) {
  expect studio.ask("SET 18 1 matched 800,400,200,100").starts_with("OK")
  expect studio.ask("SET 18 2 matched 808,797,797,114") == "ERR SET 18 2 unmatchable"
  pass(1s)
  expect studio.ask("FIRE 18 1") == "OK FIRE 18 1 full out=800,400,200,100 ready_ms=1000"
}

// Cuts the power, starts again as main does, and answers one request after this pause. main.tests
// checks what a start logs.
fn ask_after_restart(given: Watts?, request: Str, pause: Duration = 0s) -> Text {
  Disk.restart(0)
  with saved_state.Store = database.open_in("data") {
    outlet.connect(given)
    studio = Studio.resume(database.state().latest_update())
    pass(pause)
    studio.ask(request)
  }
}

fn keep_a_weak_outlet() {
  expect ask_after_restart(500, "SET 19 1 matched 2400,0,0,0")
    == "OK SET 19 1 out=2400,0,0,0 dumped=0 ready_ms=4800"
  expect ask_after_restart(none, "STATUS 19").ends_with(" ready_ms=4800")
  expect ask_after_restart(none, "FIRE 19 1", pause: 1_700ms)
    == "OK FIRE 19 1 held:charging out=0,0,0,0 ready_ms=3100"
}

fn change_the_outlet_twice() {
  charged = " charge=850 heat=0,0,0,0 cool_ms=0,0,0,0"
  for given in [some(1), none] {
    expect ask_after_restart(given, "STATUS 19").ends_with("{charged} ready_ms=1550000")
  }

  for given in [some(1_500), none] {
    expect ask_after_restart(given, "STATUS 19").ends_with("{charged} ready_ms=1034")
  }
}

test "a day with rigs and spare heads goes as the owner wrote it out" {
  sim.set_max_delay(0ms)  // Time passes only where a case says so.
  with saved_state.Store = database.open_in("data") {
    outlet.connect(1_500)
    studio = Studio.resume(0)
    share_an_outlet(studio)
    hold_and_retake(studio)
    meter_each_pack(studio)
    move_to_separate_outlets(studio)
    move_a_pack_to_another_rig(studio)
    overheat_a_head(studio)
  }

  Disk.restart(0)  // The store was never closed, and now the power fails.
  with saved_state.Store = database.open_in("data") {
    studio = Studio.resume(database.state().latest_update())
    expect studio.ask("SHOOT 3 8") == "{last_frame} repeat"
    expect studio.ask("RIGSTATUS 3")
      == "OK RIGSTATUS 3 last_rig=1 last_shoot=8 outlet=shared packs=5,6,7 ready_ms=400"

    swap_out_a_hot_head(studio)
    repeat_the_swap(studio)
    swap_the_head_back_in(studio)
    swap_before_any_settings(studio)
    swap_in_a_rig(studio)
  }

  Disk.restart(0)
  with saved_state.Store = database.open_in("data") {
    studio = Studio.resume(database.state().latest_update())
    expect studio.ask("SWAP 13 1 1") == "OK SWAP 13 1 ready_ms=1400 repeat"
    expect studio.ask("STATUS 13").ends_with(
      " charge=0 heat=2400,0,0,0 cool_ms=0,0,0,0 ready_ms=2600 last_swap=1 spare_heat=12840"
        + " spare_cool_ms=68400 rig=4"
    )

    swap_in_an_overheated_spare(studio)
    wait_for_the_spare(studio)
    swap_in_a_warm_spare(studio)
    fire_after_a_refusal(studio)
  }

  keep_a_weak_outlet()
  change_the_outlet_twice()
}

test "a spare that's still overheated goes in, and its wait is reported and kept" {
  sim.set_max_delay(0ms)
  with saved_state.Store = database.open_in("data") {
    outlet.connect(1_500)
    studio = Studio.resume(0)
    swap_out_a_hot_head(studio)

    // By then it's under 12,000 J, so its heat alone doesn't show that it has to cool.
    pass(20s)
    expect studio.ask("SWAP 11 2 2") == "OK SWAP 11 2 ready_ms=52333"
  }

  Disk.restart(0)
  with saved_state.Store = database.open_in("data") {
    studio = Studio.resume(database.state().latest_update())
    expect studio.ask("STATUS 11").ends_with(
      " heat=400,11233.3,0,0 cool_ms=0,52333,0,0 ready_ms=52333 last_swap=2 spare_heat=0"
        + " spare_cool_ms=0"
    )
    pass(52_332ms)
    expect studio.ask("FIRE 11 8") == "OK FIRE 11 8 held:hot out=0,0,0,0 ready_ms=1"
    pass(1ms)
    expect studio.ask("FIRE 11 9") == "OK FIRE 11 9 full out={bright} ready_ms=1667"
  }
}

test "the status tells an overheated spare from a hotter one that's ready" {
  sim.set_max_delay(0ms)
  with saved_state.Store = database.open_in("data") {
    outlet.connect(1_500)
    studio = Studio.resume(0)
    for pack in 1..=2 {
      expect studio.ask("SET {pack} 1 matched {bright}").starts_with("OK")
    }

    heat_the_key(studio, 1, frames: 6)
    expect studio.ask("SWAP 1 1 1").starts_with("OK")
    pass(20s)
    heat_the_key(studio, 2, frames: 5)
    expect studio.ask("SWAP 2 1 1").starts_with("OK")
    pass(2s)

    expect studio.ask("STATUS 1").ends_with(" spare_heat=10200 spare_cool_ms=42000")
    expect studio.ask("STATUS 2").ends_with(" spare_heat=11000 spare_cool_ms=0")
    expect studio.ask("SWAP 1 2 1") == "OK SWAP 1 2 ready_ms=42000"
    expect studio.ask("SWAP 2 2 1") == "OK SWAP 2 2 ready_ms=0"
  }
}
