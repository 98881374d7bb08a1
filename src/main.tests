// These tests run the real main on a simulated network, disk and clock. So do those in scenes/,
// which has a file for each larger subject, and shares the helpers here.
import tasks
import server/scenarios { checkpoint, send_sigterm, start, udp_connect_to, wait, write_bytes }

with scenarios

pub fn with_server(scenario: fn()) { scenarios.run(main, settings: ["--port", "8090"], scenario) }

pub fn with_server_at(watts: Watts, scenario: fn()) {
  scenarios.run(main, settings: ["--port", "8090", "--outlet-watts", "{watts}"], scenario)
}

// The scenario has to start it.
pub fn with_stopped_server(scenario: fn()) {
  scenarios.run(main, autostart: false, settings: ["--port", "8090"], scenario)
}

// Sends a datagram from the named client. Returns the reply, which is empty if there wasn't one.
pub fn send(request: Str, client: Str = "camera", patience: Duration = 5s) -> Text {
  udp_connect_to(client, 8090)
  write_bytes(client, request, patience).bytes().utf8_lossy().trim_end()
}

// At the default 1,500 W, this takes a second to charge.
pub const portrait = "800,400,200,100"

pub fn set_up(pack: Int) {
  expect send("SET {pack} 1 matched {portrait}")
    == "OK SET {pack} 1 out={portrait} dumped=0 ready_ms=1000"
}

// A restart goes on from the last saved change, so this makes one, by firing a pack or a rig that
// no test uses. The other packs then keep the charge and the cooling that they've had until now.
pub fn save_the_time(command: Str = "FIRE") {
  expect send("{command} 999 1").starts_with("OK {command} 999 1 held:off ")
}

fn wait_until_started() { expect send("STATUS 1").starts_with("OK") }

// Sets up pack 1, and sends its first trigger exactly this long after the settings.
pub fn trigger_after(delay: Duration, mode: Str) -> Text {
  wait_until_started()
  (_, reply) = tasks.all(
    () => send("SET 1 1 {mode} {portrait}", "desk"),
    () => {
      wait(delay)
      send("FIRE 1 1")
    },
  )
  reply
}

pub fn start_with_outlet(watts: Watts) { start(["--port", "8090", "--outlet-watts", "{watts}"]) }

pub fn logged_limits(since: scenarios.Checkpoint) -> List<Text> {
  since.log_lines().filter(line => line.contains("outlet limit"))
}

pub const full_frame = "OK FIRE 1 1 full out={portrait} ready_ms=1000"

pub fn with_charged_pack(scenario: fn()) {
  with_server(() => {
    set_up(1)
    wait(1s)
    scenario()
  })
}

pub const full_rig_frame = "OK SHOOT 1 1 full out={portrait};600,150,0,0 ready_ms=1500"

// Packs 1 and 2 share an outlet as rig 1.
pub fn with_charged_rig(scenario: fn()) {
  with_server(() => {
    set_up(1)
    expect send("SET 2 1 free 600,150,0,0").starts_with("OK")
    expect send("RIG 1 1 shared 1,2").starts_with("OK")
    wait(1_500ms)
    scenario()
  })
}

// ## Requests

test "a matched pack holds a trigger that comes too soon, and says when to retake" {
  with_server(() => {
    expect trigger_after(100ms, "matched") == "OK FIRE 1 1 held:charging out=0,0,0,0 ready_ms=900"
    wait(900ms)
    expect send("FIRE 1 2") == "OK FIRE 1 2 full out={portrait} ready_ms=1000"
  })
}

test "a free pack fires too soon, and reports a weak frame" {
  with_server(() => {
    expect trigger_after(500ms, "free")
      == "OK FIRE 1 1 weak:charging out=400,200,100,50 ready_ms=1000"
  })
}

test "settings are confirmed with what the heads will give, or else refused" {
  with_server(() => {
    set_up(1)
    wait(1s)
    confirmation = "OK SET 1 2 out=996.567,334.512,6.969,0 dumped=161.952 ready_ms=0"
    expect send("SET 1 2 matched 1000,333,7,0") == confirmation
    expect send("SET 1 3 matched 2000,1,0,0") == "ERR SET 1 3 unmatchable"
    expect send("SET 1 2 matched 1000,333,7,0") == "{confirmation} repeat"
    expect send("SET 1 1 matched {portrait}") == "ERR SET 1 1 stale"
    expect send("FIRE 1 1").starts_with("OK FIRE 1 1 full out=996.567,334.512,6.969,0 ")
  })
}

test "the status shows a pack as it is now" {
  with_server(() => {
    expect send("STATUS 1")
      == "OK STATUS 1 last_set=0 last_fire=0 mode=matched out=0,0,0,0 "
        + "feeds=------------------------ charge=0 heat=0,0,0,0 cool_ms=0,0,0,0 ready_ms=0"

    expect send("SET 1 4 free {portrait}").starts_with("OK")
    wait(1s)
    expect send("FIRE 1 9").contains(" full ")
    wait(8s)
    expect send("STATUS 1")
      == "OK STATUS 1 last_set=4 last_fire=9 mode=free out={portrait} "
        + "feeds=112-13--24--3---4------- charge=1500 heat=0,0,0,0 cool_ms=0,0,0,0 ready_ms=0"
  })
}

test "only our own commands get a reply" {
  with_server(() => {
    expect send("FIRE now") == "ERR malformed"
    expect send("ERR malformed") == ""
    expect send("FIRE 1 1{" ".repeat(505)}") == ""
    expect send("FIRE 1 1{" ".repeat(504)}").starts_with("OK FIRE 1 1")
  })
}

// ## Starting and stopping

test "port 0 is refused, since clients couldn't find it" {
  scenarios.run(main, autostart: false, settings: ["--port", "0"], () => {
    since = checkpoint()
    start([])
    expect since.exit_codes() == [2]
  })
}

test "the server stops promptly when it's told to" {
  with_server(() => {
    since = checkpoint()
    send_sigterm()
    expect since.exit_codes() == [0] and checkpoint().at - since.at < 1000
  })
}
