// These use the real store on a fake disk. Unlike main's tests, they get a reply in no time at all.
import sim
import system { FakeDisk }
import tasks
import server/saved_state
import ./outlet
import ./quantities { Watts }

with Fs, Disk, FileInfo, FileControl = FakeDisk.new()

type Server { store: saved_state.OpenStore<State>, studio: Studio }

// Starts on whatever data there is, as main does. `given` is the --outlet-watts flag.
// scenes/outlet.tests checks what a start logs.
fn start(given: Watts? = none) -> Server {
  sim.set_max_delay(0ms)  // Time passes only where a test says so.
  var store = database.open_in("data")
  studio = with saved_state.Store = edit store {
    outlet.connect(given)
    Studio.resume(database.state().latest_update())
  }

  Server { store, studio }
}

// The store is never closed, and then the power fails.
fn restart(take server: Server, given: Watts? = none) -> Server {
  _ = server
  Disk.restart(0)
  start(given)
}

fn Server.ask(edit self, request: Str) -> Text {
  with saved_state.Store = edit @store { respond(@studio, request) else "" }
}

fn pass(time: Duration) { _ = tasks.sleep(time) }

const bright = "2400,100,0,0"

// Fires a pack that's set to these levels every 2 s. The sixth frame overheats its key, which is
// the first head.
fn heat_the_key(edit server: Server, pack: Int, frames: Int, levels: Str = bright) {
  for number in 1..=frames {
    pass(2s)
    expect server.ask("FIRE {pack} {number}").contains(" full out={levels} ")
  }
}

// ## Rigs

const first_hold = "OK SHOOT 1 1 held:charging out=0,0,0,0;0,0,0,0 ready_ms=300"
const first_frame = "OK SHOOT 1 2 full out=800,400,200,100;600,150,0,0 ready_ms=1500"

fn share_an_outlet(edit server: Server) {
  expect server.ask("SET 1 1 matched 800,400,200,100").starts_with("OK")
  expect server.ask("SET 2 1 free 600,150,0,0").starts_with("OK")
  expect server.ask("RIG 1 1 shared 1,2") == "OK RIG 1 1 ready_ms=1500"
  expect server.ask("STATUS 1").ends_with(" ready_ms=1000 rig=1")
  expect server.ask("STATUS 2").ends_with(" ready_ms=1500 rig=1")
}

fn hold_and_retake(edit server: Server) {
  pass(1_200ms)
  expect server.ask("STATUS 2").contains(" charge=300 ")
  expect server.ask("SHOOT 1 1") == first_hold
  pass(300ms)
  expect server.ask("SHOOT 1 2") == first_frame
  expect server.ask("SHOOT 1 1") == "{first_hold} repeat"
  status = server.ask("STATUS 1")
  expect status.contains(" last_fire=0 ") and status.contains(" heat=800,400,200,100 ")
}

test "a rig on a shared outlet is held until its last pack has had its turn" {
  var server = start()
  share_an_outlet(edit server)
  hold_and_retake(edit server)
}

fn meter_each_pack(edit server: Server) {
  pass(1_100ms)
  expect server.ask("FIRE 2 1") == "OK FIRE 2 1 weak:charging out=120,30,0,0 ready_ms=500"
  expect server.ask("SET 1 2 matched 400,200,100,50")
    == "OK SET 1 2 out=400,200,100,50 dumped=750 ready_ms=0"
  expect server.ask("FIRE 1 1") == "OK FIRE 1 1 full out=400,200,100,50 ready_ms=500"
  expect server.ask("STATUS 2").ends_with(" ready_ms=1000 rig=1")
  expect server.ask("RIGSTATUS 1")
    == "OK RIGSTATUS 1 last_rig=1 last_shoot=2 outlet=shared packs=1,2 ready_ms=1000"
}

fn move_to_separate_outlets(edit server: Server) {
  pass(200ms)
  expect server.ask("RIG 1 2 separate 2,1") == "OK RIG 1 2 ready_ms=500"
  expect server.ask("STATUS 1").contains(" charge=300 ")
  expect server.ask("STATUS 2").contains(" charge=0 ")
  expect server.ask("SHOOT 1 2") == "{first_frame} repeat"
  pass(500ms)
  expect server.ask("SHOOT 1 3") == "OK SHOOT 1 3 full out=600,150,0,0;400,200,100,50 ready_ms=500"
}

test "a rig's packs can be fired alone, and then moved to outlets of their own" {
  var server = start()
  share_an_outlet(edit server)
  hold_and_retake(edit server)
  meter_each_pack(edit server)
  move_to_separate_outlets(edit server)
}

test "a pack can join another rig only once its own has let it go" {
  var server = start()
  share_an_outlet(edit server)
  hold_and_retake(edit server)
  meter_each_pack(edit server)
  move_to_separate_outlets(edit server)

  expect server.ask("RIG 2 1 shared 3,2") == "ERR RIG 2 1 taken"
  expect server.ask("RIG 1 2 shared 2,1") == "ERR RIG 1 2 stale"
  expect server.ask("RIG 2 1 shared 3,3") == "ERR malformed"
  expect server.ask("RIG 2 1 shared") == "ERR malformed"
  expect server.ask("RIG 2 1 shared 11,12,13,14,15,16,17,18,19") == "ERR malformed"
  expect server.ask("SHOOT 1001 1") == "ERR malformed"
  expect server.ask("RIG 1 3 none") == "OK RIG 1 3 ready_ms=0"
  expect server.ask("SHOOT 1 4") == "OK SHOOT 1 4 held:off out=- ready_ms=0"
  expect server.ask("RIGSTATUS 1")
    == "OK RIGSTATUS 1 last_rig=3 last_shoot=4 outlet=none packs=- ready_ms=0"
  expect server.ask("RIG 2 1 shared 3,2") == "OK RIG 2 1 ready_ms=500"
  expect server.ask("STATUS 1").ends_with(" ready_ms=500")
}

test "a hot head holds its rig until it's turned off, and a restart remembers that frame" {
  last_frame = "OK SHOOT 3 8 full out=0,0,0,0;300,300,0,0;0,0,0,0 ready_ms=400"
  var server = start()
  expect server.ask("SET 5 1 matched 2400,0,0,0").starts_with("OK")
  expect server.ask("SET 6 1 free 300,300,0,0").starts_with("OK")
  expect server.ask("RIG 3 1 shared 5,6,7") == "OK RIG 3 1 ready_ms=2000"
  for number in 1..=6 {
    pass(2s)
    ready_ms = if number == 6 { 74_000 } else { 2_000 }
    expect server.ask("SHOOT 3 {number}")
      == "OK SHOOT 3 {number} full out=2400,0,0,0;300,300,0,0;0,0,0,0 ready_ms={ready_ms}"
  }

  pass(2s)
  expect server.ask("SHOOT 3 7")
    == "OK SHOOT 3 7 held:hot out=0,0,0,0;0,0,0,0;0,0,0,0 ready_ms=72000"
  expect server.ask("SET 5 2 matched 0,0,0,0").starts_with("OK")
  expect server.ask("SHOOT 3 8") == last_frame

  server = restart(server)
  expect server.ask("SHOOT 3 8") == "{last_frame} repeat"
  expect server.ask("RIGSTATUS 3")
    == "OK RIGSTATUS 3 last_rig=1 last_shoot=8 outlet=shared packs=5,6,7 ready_ms=400"
}

// Pack 21 is empty and overheated, and shares rig 6's outlet with pack 22, which is behind it.
fn wait_behind_a_hot_pack(edit server: Server) {
  expect server.ask("SET 21 1 matched 2400,0,0,0").starts_with("OK")
  heat_the_key(edit server, 21, frames: 6, levels: "2400,0,0,0")
  expect server.ask("SET 22 1 matched 600,150,0,0").starts_with("OK")
  expect server.ask("RIG 6 1 shared 21,22") == "OK RIG 6 1 ready_ms=74000"
  expect server.ask("STATUS 22").ends_with(" ready_ms=2100 rig=6")
  pass(2_100ms)
  expect server.ask("SHOOT 6 1") == "OK SHOOT 6 1 held:hot out=0,0,0,0;0,0,0,0 ready_ms=71900"
  expect server.ask("FIRE 22 1") == "OK FIRE 22 1 full out=600,150,0,0 ready_ms=500"
}

test "a pack takes its turn at a shared outlet, though it's too hot to fire" {
  var server = start()
  wait_behind_a_hot_pack(edit server)
}

// ## Spare heads

fn swap_out_a_hot_head(edit server: Server) {
  expect server.ask("SET 11 1 matched {bright}").starts_with("OK")
  for number in 1..=6 {
    pass(2s)
    ready_ms = if number == 6 { 74_000 } else { 1_667 }
    expect server.ask("FIRE 11 {number}")
      == "OK FIRE 11 {number} full out={bright} ready_ms={ready_ms}"
  }

  pass(500ms)
  expect server.ask("SWAP 11 1 1") == "OK SWAP 11 1 ready_ms=1167"
  expect server.ask("STATUS 11").ends_with(
    " charge=750 heat=0,50,0,0 cool_ms=0,0,0,0 ready_ms=1167 last_swap=1 spare_heat=13350"
      + " spare_cool_ms=73500"
  )
  pass(1_167ms)
  expect server.ask("FIRE 11 7") == "OK FIRE 11 7 full out={bright} ready_ms=1667"
}

test "a hot head is swapped out just once, and goes back in when it has cooled" {
  var server = start()
  swap_out_a_hot_head(edit server)

  expect server.ask("SWAP 11 1 1") == "OK SWAP 11 1 ready_ms=1167 repeat"
  expect server.ask("SWAP 11 1 2") == "ERR SWAP 11 1 stale"
  status = server.ask("STATUS 11")
  expect status.contains(" last_set=1 last_fire=7 ")
  expect status.ends_with(
    " charge=0 heat=2400,100,0,0 cool_ms=0,0,0,0 ready_ms=1667 last_swap=1 spare_heat=13233.3"
      + " spare_cool_ms=72333"
  )

  pass(100s)
  expect server.ask("SWAP 11 5 1") == "OK SWAP 11 5 ready_ms=0"
  expect server.ask("STATUS 11").ends_with(
    " charge=2500 heat=3233.3,0,0,0 cool_ms=0,0,0,0 ready_ms=0 last_swap=5 spare_heat=0"
      + " spare_cool_ms=0"
  )
  expect server.ask("SWAP 11 1 1") == "ERR SWAP 11 1 stale"
  expect server.ask("FIRE 11 8") == "OK FIRE 11 8 full out={bright} ready_ms=1667"
}

test "a well-formed SWAP needs no settings, and only its pack's status shows a spare" {
  var server = start()
  for request in ["SWAP 14 1 0", "SWAP 14 1 5", "SWAP 14 1", "SWAP 14 0 1", "SWAP 1001 1 1"] {
    expect server.ask(request) == "ERR malformed"
  }

  expect server.ask("SWAP 14 1 4") == "OK SWAP 14 1 ready_ms=0"
  status = server.ask("STATUS 14")
  expect status.contains(" last_set=0 last_fire=0 ")
  expect status.ends_with(" ready_ms=0 last_swap=1 spare_heat=0 spare_cool_ms=0")
  expect server.ask("STATUS 15").ends_with(" ready_ms=0")
}

test "a SWAP lets a rig shoot on, and is remembered through a restart" {
  var server = start()
  expect server.ask("SET 12 1 matched 800,400,200,100").starts_with("OK")
  expect server.ask("SET 13 1 free 2400,0,0,0").starts_with("OK")
  expect server.ask("RIG 4 1 shared 12,13").starts_with("OK")
  light = "full out=800,400,200,100;2400,0,0,0"
  for number in 1..=6 {
    pass(2_600ms)
    ready_ms = if number == 6 { 71_000 } else { 2_600 }
    expect server.ask("SHOOT 4 {number}") == "OK SHOOT 4 {number} {light} ready_ms={ready_ms}"
  }

  pass(1_200ms)
  expect server.ask("SWAP 13 1 1") == "OK SWAP 13 1 ready_ms=1400"
  pass(1_400ms)
  expect server.ask("SHOOT 4 7") == "OK SHOOT 4 7 {light} ready_ms=2600"

  server = restart(server)
  expect server.ask("SWAP 13 1 1") == "OK SWAP 13 1 ready_ms=1400 repeat"
  expect server.ask("STATUS 13").ends_with(
    " charge=0 heat=2400,0,0,0 cool_ms=0,0,0,0 ready_ms=2600 last_swap=1 spare_heat=12840"
      + " spare_cool_ms=68400 rig=4"
  )
}

test "a spare that's still overheated goes in, and its wait is reported and kept" {
  var server = start()
  swap_out_a_hot_head(edit server)

  // By then it's under 12,000 J, so its heat alone doesn't show that it has to cool.
  pass(20s)
  expect server.ask("SWAP 11 2 2") == "OK SWAP 11 2 ready_ms=52333"

  server = restart(server)
  expect server.ask("STATUS 11").ends_with(
    " heat=400,11233.3,0,0 cool_ms=0,52333,0,0 ready_ms=52333 last_swap=2 spare_heat=0"
      + " spare_cool_ms=0"
  )
  pass(52_332ms)
  expect server.ask("FIRE 11 8") == "OK FIRE 11 8 held:hot out=0,0,0,0 ready_ms=1"
  pass(1ms)
  expect server.ask("FIRE 11 9") == "OK FIRE 11 9 full out={bright} ready_ms=1667"
}

test "an overheated spare holds frames for as long as the status says, to the millisecond" {
  var server = start()
  expect server.ask("SET 16 1 matched {bright}").starts_with("OK")
  heat_the_key(edit server, 16, frames: 6)
  expect server.ask("SWAP 16 1 1").starts_with("OK")
  expect server.ask("STATUS 16")
    .ends_with(" ready_ms=1667 last_swap=1 spare_heat=13400 spare_cool_ms=74000")
  pass(24s)
  expect server.ask("STATUS 16")
    .ends_with(" ready_ms=0 last_swap=1 spare_heat=11000 spare_cool_ms=50000")
  expect server.ask("SWAP 16 2 1") == "OK SWAP 16 2 ready_ms=50000"
  expect server.ask("FIRE 16 7") == "OK FIRE 16 7 held:hot out=0,0,0,0 ready_ms=50000"
  expect server.ask("STATUS 16")
    .ends_with(" cool_ms=50000,0,0,0 ready_ms=50000 last_swap=2 spare_heat=0 spare_cool_ms=0")

  expect server.ask("SWAP 16 3 1") == "OK SWAP 16 3 ready_ms=0"
  pass(49_999ms)
  expect server.ask("STATUS 16").ends_with(" spare_heat=6000.1 spare_cool_ms=1")
  pass(1ms)
  expect server.ask("STATUS 16").ends_with(" spare_heat=6000 spare_cool_ms=0")
  expect server.ask("SWAP 16 4 1") == "OK SWAP 16 4 ready_ms=0"
  expect server.ask("FIRE 16 8") == "OK FIRE 16 8 full out={bright} ready_ms=1667"
}

test "a spare that's only warm needs no wait" {
  var server = start()
  expect server.ask("SET 17 1 matched {bright}").starts_with("OK")
  expect server.ask("RIG 5 1 separate 17").starts_with("OK")
  heat_the_key(edit server, 17, frames: 5)
  expect server.ask("SWAP 17 1 1").starts_with("OK")
  pass(2s)
  expect server.ask("STATUS 17")
    .ends_with(" ready_ms=0 last_swap=1 spare_heat=11000 spare_cool_ms=0 rig=5")
  expect server.ask("SWAP 17 2 1") == "OK SWAP 17 2 ready_ms=0"
  expect server.ask("STATUS 15").ends_with(" ready_ms=0")
}

test "the status tells an overheated spare from a hotter one that's ready" {
  var server = start()
  for pack in 1..=2 {
    expect server.ask("SET {pack} 1 matched {bright}").starts_with("OK")
  }

  heat_the_key(edit server, 1, frames: 6)
  expect server.ask("SWAP 1 1 1").starts_with("OK")
  pass(20s)
  heat_the_key(edit server, 2, frames: 5)
  expect server.ask("SWAP 2 1 1").starts_with("OK")
  pass(2s)

  expect server.ask("STATUS 1").ends_with(" spare_heat=10200 spare_cool_ms=42000")
  expect server.ask("STATUS 2").ends_with(" spare_heat=11000 spare_cool_ms=0")
  expect server.ask("SWAP 1 2 1") == "OK SWAP 1 2 ready_ms=42000"
  expect server.ask("SWAP 2 2 1") == "OK SWAP 2 2 ready_ms=0"
}

test "the spare gets the charge that a hot head left in a free pack" {
  var server = start()
  expect server.ask("SET 20 1 free {bright}").starts_with("OK")
  heat_the_key(edit server, 20, frames: 6)
  pass(2s)
  expect server.ask("FIRE 20 7") == "OK FIRE 20 7 weak:hot out=0,100,0,0 ready_ms=72000"
  expect server.ask("STATUS 20")
    .ends_with(" charge=2400 heat=13200,100,0,0 cool_ms=72000,0,0,0 ready_ms=72000")
  expect server.ask("SWAP 20 1 1") == "OK SWAP 20 1 ready_ms=67"
  pass(67ms)
  expect server.ask("FIRE 20 8") == "OK FIRE 20 8 full out={bright} ready_ms=1667"
}

test "a restart loses the cooling that a spare has had since the last change" {
  var server = start(1_500)
  wait_behind_a_hot_pack(edit server)
  expect server.ask("SWAP 21 1 1") == "OK SWAP 21 1 ready_ms=0"
  pass(71_900ms)
  expect server.ask("STATUS 21").ends_with(" spare_heat=6000 spare_cool_ms=0 rig=6")

  server = restart(server)
  expect server.ask("STATUS 21").ends_with(" spare_heat=13190 spare_cool_ms=71900 rig=6")
}

// ## Refusals and repeats

test "a pack that refuses new levels goes on firing at its old ones" {
  var server = start()
  expect server.ask("SET 18 1 matched 800,400,200,100").starts_with("OK")
  expect server.ask("SET 18 2 matched 808,797,797,114") == "ERR SET 18 2 unmatchable"
  pass(1s)
  expect server.ask("FIRE 18 1") == "OK FIRE 18 1 full out=800,400,200,100 ready_ms=1000"
}

test "a refused SET leaves its number free, and a repeat has to ask for the same levels" {
  var server = start()
  confirmation = "OK SET 23 1 out=765.072,765.072,765.072,198.72 dumped=0 ready_ms=1663"
  expect server.ask("SET 23 1 matched 2000,1,0,0") == "ERR SET 23 1 unmatchable"
  expect server.ask("SET 23 1 matched 780,780,780,195") == confirmation
  expect server.ask("SET 23 1 matched 780.0,780,780,195.000") == "{confirmation} repeat"
  expect server.ask("SET 23 1 matched 765.072,765.072,765.072,198.72") == "ERR SET 23 1 stale"
}

test "a pack that has had the highest trigger takes no other, but still fires with its rig" {
  var server = start()
  last_trigger = "FIRE 24 9223372036854775807"
  frame = "full out=600,150,0,0 ready_ms=500"
  expect server.ask("SET 24 1 matched 600,150,0,0").starts_with("OK")
  expect server.ask("RIG 7 1 separate 24").starts_with("OK")
  pass(500ms)
  expect server.ask(last_trigger) == "OK {last_trigger} {frame}"
  pass(500ms)
  expect server.ask("FIRE 24 1") == "ERR FIRE 24 1 stale"
  expect server.ask("SHOOT 7 1") == "OK SHOOT 7 1 {frame}"
  expect server.ask(last_trigger) == "OK {last_trigger} {frame} repeat"
}

// ## The outlet's limit

test "a limit stays through restarts until another is given, and so does the charge that it gave" {
  var server = start(1_500)
  server = restart(server, 500)
  expect server.ask("SET 19 1 matched 2400,0,0,0")
    == "OK SET 19 1 out=2400,0,0,0 dumped=0 ready_ms=4800"

  server = restart(server)
  expect server.ask("STATUS 19").ends_with(" ready_ms=4800")

  server = restart(server)
  pass(1_700ms)
  expect server.ask("FIRE 19 1") == "OK FIRE 19 1 held:charging out=0,0,0,0 ready_ms=3100"

  charged = " charge=850 heat=0,0,0,0 cool_ms=0,0,0,0"
  for given in [some(1), none] {
    server = restart(server, given)
    expect server.ask("STATUS 19").ends_with("{charged} ready_ms=1550000")
  }

  for given in [some(1_500), none] {
    server = restart(server, given)
    expect server.ask("STATUS 19").ends_with("{charged} ready_ms=1034")
  }
}
