// These tests run the real main on a simulated network, disk and clock.
import tasks
import time
import server/scenarios {
  checkpoint, move_clock, power_loss, run_command, send_sigterm, set_disk_fault, start,
  udp_connect_to, write_bytes,
}

with scenarios

const hygienist_token = "hygienist-0123456789"

const arguments = "--listen 127.0.0.1:8090 --meters 127.0.0.1:8091"
const areas: List<Text> = ["press", "weld", "canteen"]

// The scenario begins at noon on 2027-01-05, with the connection "ann" signed in. Each area's meter
// has a socket of the same name.
fn with_server(scenario: fn()) {
  meter_tokens = areas.map(area => "{area}:{meter_token(area)}").join(",")
  variables = "HYGIENISTS=ann:{hygienist_token} METERS={meter_tokens}"
  scenarios.run(main, settings: "{arguments} {variables}".words().list(), () => {
    move_clock(Duration.from_ms(unix_time("05T12:00") * 1_000 - checkpoint().at))
    for area in areas { udp_connect_to(area, 8091) }
    sign_in("ann")
    scenario()
  })
}

fn meter_token(area: Str) -> Text { "{area}-0123456789abcdef" }

// Takes a day of January 2027 and a time in UTC, as in "04T06:00".
fn unix_time(day_and_time: Str) -> Int {
  (time.parse("2027-01-{day_and_time}:00Z") else panic("a bad time in a test")).seconds()
}

// Sends a datagram from an area's meter, and returns the reply.
fn send_reading(area: Str, reading: Str) -> Text { send(area, "{meter_token(area)} {reading}") }

fn sign_in(connection: Str) { expect send(connection, "AUTH {hygienist_token}") == "OK" }

// Sends a request on the named connection, which stays open. Returns the reply, which is empty if
// there wasn't one.
fn send(connection: Str, request: Str) -> Text {
  write_bytes(connection, "{request}\n", 10s).bytes().utf8_lossy().trim_end()
}

// ## The limit

test "there's no limit until the hygienist chooses one, and then it's kept" {
  with_server(() => {
    expect send("ann", "LIMIT").starts_with("ERR no_limit")
    expect send("ann", "LIMIT 87.5 3") == "OK"
    expect send("ann", "LIMIT 90 0").starts_with("ERR limit")

    power_loss()
    start([])
    sign_in("bo")
    expect send("bo", "LIMIT") == "limit 87.5 dB for 8 hours, exchange rate 3.0 dB\nOK"
  })
}

// ## Rotas

test "rotas can be set, replaced and dropped, and they survive a power failure" {
  with_server(() => {
    expect send("ann", "ROTA fitter 2027-02-01 off") == "OK"
    expect send("ann", "ROTA fitter 2027-01-04 06:00 weld 14:00") == "OK"
    expect send("ann", "ROTA fitter 2027-01-04 22:00 press 02:00 weld 06:00") == "OK"
    expect send("ann", "ROTA packer 2027-01-04 06:00 packing 14:00") == "OK"
    expect send("ann", "DROP packer 2027-01-04") == "OK"
    expect send("ann", "DROP packer 2027-01-04") == "ERR missing: that job has no such rota"

    power_loss()
    start([])
    sign_in("bo")
    expect send("bo", "JOBS") == "fitter\nOK"
    expect send("bo", "ROTAS fitter")
      == "2027-01-04 22:00 press 02:00 weld 06:00\n2027-02-01 off\nOK"
  })
}

test "a change that can't be saved isn't confirmed or shown" {
  with_server(() => {
    set_disk_fault(:full)
    expect send("ann", "ROTA fitter 2027-01-04 off").starts_with("ERR down")
    expect send("ann", "JOBS") == "OK"
  })
}

test "when two hygienists drop a rota at once, one of them is told that it's gone" {
  with_server(() => {
    expect send("ann", "ROTA fitter 2027-01-04 off") == "OK"
    sign_in("bo")
    replies =
      simulate(only: [], () => tasks.map(["ann", "bo"], who => send(who, "DROP fitter 2027-01-04")))
    expect replies.sorted() == ["ERR missing: that job has no such rota", "OK"]
  })
}

// ## Readings

test "a reading is confirmed, unless it's malformed, from the future or can't be saved" {
  with_server(() => {
    noon = unix_time("05T12:00")
    expect send_reading("press", "{noon + 30} 60 91.5 ok") == "ERR future {noon + 30} 60"
    expect send_reading("press", "{noon} 60 91.5 ok") == "OK {noon} 60"
    expect send_reading("press", "{noon} 60 91.5") == "ERR bad"

    set_disk_fault(:full)
    expect send_reading("weld", "{noon} 1 80 ok") == "ERR down {noon} 1"
    set_disk_fault(:ok)
    expect send_reading("weld", "{noon} 1 80 ok") == "OK {noon} 1"
  })
}

test "a datagram without a meter's token gets no reply, and the server carries on" {
  with_server(() => {
    for token in ["", "wrong-0123456789abcdef", hygienist_token, "x".repeat(600)] {
      expect send("press", "{token} 600 60 91.5 ok") == ""
    }

    expect write_bytes("press", [0xff, 0], 1s).bytes().is_empty()
    expect send_reading("press", "600 60 91.5 ok") == "OK 600 60"
    expect send("bo", "AUTH {meter_token("press")}").starts_with("ERR token")
  })
}

// ## Starting and stopping

test "it won't start with a badly named area, or a meter that has a hygienist's token" {
  scenarios.run(main, autostart: false, () => {
    meter = each("Press:{meter_token("press")}", "press:{hygienist_token}")
    expect run_command("HYGIENISTS=ann:{hygienist_token} METERS={meter} {arguments}").exit_code == 2
  })
}

test "a shutdown doesn't wait for meters or for an idle hygienist" {
  with_server(() => {
    since = checkpoint()
    send_sigterm()
    expect since.exit_codes() == [0] and checkpoint().at - since.at < 1_000
  })
}

// ## Connections

test "nothing runs without a hygienist's token" {
  with_server(() => {
    first_line = each("AUTH wrong-0123456789abcdef", "AUTH", "JOBS", "ROTA fitter 2027-01-04 off")
    reply = write_bytes("stranger", "{first_line}\nROTA fitter 2027-01-04 off\n", 1s)
    expect reply.bytes() == "ERR token: begin with AUTH and a hygienist's token\n"
    expect reply.is_closed()
    expect send("ann", "JOBS") == "OK"
  })
}

test "a line that isn't a command closes the connection, and the lines after it aren't run" {
  with_server(() => {
    reply = write_bytes("ann", "HELLO\nROTA fitter 2027-01-04 off\n", 1s)
    expect reply.bytes() == "ERR unknown: there's no such command\n" and reply.is_closed()
    sign_in("bo")
    expect send("bo", "JOBS") == "OK"
    expect send("bo", "x".repeat(5_000)) == "ERR line: a line has 4096 bytes at most"
  })
}
