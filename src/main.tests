// These tests run the real main on a simulated network, disk and clock.
import server/scenarios { checkpoint, power_loss, send_sigterm, start, udp_connect_to, write_bytes }

with scenarios

fn with_server(scenario: fn()) { scenarios.run(main, settings: ["--port", "8090"], scenario) }

// Sends a datagram from the named client. Returns the reply, which is empty if there wasn't one.
fn send(request: Str, client: Str = "camera") -> Text {
  udp_connect_to(client, 8090)
  write_bytes(client, request, 5s).bytes().utf8_lossy().trim_end()
}

test "each pack counts its own triggers, and remembers them through a power failure" {
  with_server(() => {
    expect send("FIRE 1 7") == "OK FIRE 1 7 done"
    expect send("FIRE 2 3") == "OK FIRE 2 3 done"

    power_loss()
    start([])
    expect send("FIRE 1 7") == "OK FIRE 1 7 done repeat"
    expect send("FIRE 1 3") == "ERR FIRE 1 3 stale"
  })
}

test "settings are confirmed with what the heads will give, or else refused" {
  with_server(() => {
    expect send("SET 1 1 matched 300,150,75,37.5") == "OK SET 1 1 out=300,150,75,37.5 dumped=0"
    expect send("SET 1 2 matched 1000,333,7,0") == "OK SET 1 2 out=996.567,334.512,6.969,0 dumped=0"
    expect send("SET 1 3 matched 2000,1,0,0") == "ERR SET 1 3 unmatchable"
    expect send("SET 1 2 matched 1000,333,7,0")
      == "OK SET 1 2 out=996.567,334.512,6.969,0 dumped=0 repeat"
    expect send("SET 1 1 matched 300,150,75,37.5") == "ERR SET 1 1 stale"
  })
}

test "only our own commands get a reply" {
  with_server(() => {
    expect send("FIRE now") == "ERR malformed"
    expect send("ERR malformed") == ""
    expect send("FIRE 1 1{" ".repeat(505)}") == ""
    expect send("FIRE 1 1{" ".repeat(504)}").starts_with("OK FIRE 1 1")
  })
}

test "the server stops promptly when it's told to" {
  with_server(() => {
    since = checkpoint()
    send_sigterm()
    expect since.exit_codes() == [0] and checkpoint().at - since.at < 1000
  })
}
