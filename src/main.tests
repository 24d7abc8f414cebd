// These tests run the real main on a simulated network, disk and clock.
import tasks
import server/scenarios { power_loss, set_disk_fault, start, write_bytes }

with scenarios

const hygienist_token = "hygienist-0123456789"

// The connection "ann" is signed in when the scenario begins.
fn with_server(scenario: fn()) {
  scenarios.run(
    main,
    settings: ["--listen", "127.0.0.1:8090", "HYGIENISTS=ann:{hygienist_token}"],
    () => {
      sign_in("ann")
      scenario()
    },
  )
}

fn sign_in(connection: Str) { expect send(connection, "AUTH {hygienist_token}") == "OK" }

// Sends a request on the named connection, which stays open. Returns the reply, which is empty if
// there wasn't one.
fn send(connection: Str, request: Str) -> Text {
  write_bytes(connection, "{request}\n", 10s).bytes().utf8_lossy().trim_end()
}

// ## The limit

test "there's no limit until the hygienist chooses one, and then it's kept" {
  with_server(() => {
    expect send("ann", "LIMIT").starts_with("ERR no_limit")
    expect send("ann", "LIMIT 87.5 3") == "OK"
    expect send("ann", "LIMIT 90 0").starts_with("ERR limit")

    power_loss()
    start([])
    sign_in("bo")
    expect send("bo", "LIMIT") == "limit 87.5 dB for 8 hours, exchange rate 3.0 dB\nOK"
  })
}

// ## Rotas

test "rotas can be set, replaced and dropped, and they survive a power failure" {
  with_server(() => {
    expect send("ann", "ROTA fitter 2027-02-01 off") == "OK"
    expect send("ann", "ROTA fitter 2027-01-04 06:00 weld 14:00") == "OK"
    expect send("ann", "ROTA fitter 2027-01-04 22:00 press 02:00 weld 06:00") == "OK"
    expect send("ann", "ROTA packer 2027-01-04 06:00 packing 14:00") == "OK"
    expect send("ann", "DROP packer 2027-01-04") == "OK"
    expect send("ann", "DROP packer 2027-01-04") == "ERR missing: that job has no such rota"

    power_loss()
    start([])
    sign_in("bo")
    expect send("bo", "JOBS") == "fitter\nOK"
    expect send("bo", "ROTAS fitter")
      == "2027-01-04 22:00 press 02:00 weld 06:00\n2027-02-01 off\nOK"
  })
}

test "a change that can't be saved isn't confirmed or shown" {
  with_server(() => {
    set_disk_fault(:full)
    expect send("ann", "ROTA fitter 2027-01-04 off").starts_with("ERR down")
    expect send("ann", "JOBS") == "OK"
  })
}

test "when two hygienists drop a rota at once, one of them is told that it's gone" {
  with_server(() => {
    expect send("ann", "ROTA fitter 2027-01-04 off") == "OK"
    sign_in("bo")
    replies =
      simulate(only: [], () => tasks.map(["ann", "bo"], who => send(who, "DROP fitter 2027-01-04")))
    expect replies.sorted() == ["ERR missing: that job has no such rota", "OK"]
  })
}

// ## Connections

test "nothing runs without a hygienist's token" {
  with_server(() => {
    first_line = each("AUTH wrong-0123456789abcdef", "AUTH", "JOBS", "ROTA fitter 2027-01-04 off")
    reply = write_bytes("stranger", "{first_line}\nROTA fitter 2027-01-04 off\n", 1s)
    expect reply.bytes() == "ERR token: begin with AUTH and a hygienist's token\n"
    expect reply.is_closed()
    expect send("ann", "JOBS") == "OK"
  })
}

test "a line that isn't a command closes the connection, and the lines after it aren't run" {
  with_server(() => {
    reply = write_bytes("ann", "HELLO\nROTA fitter 2027-01-04 off\n", 1s)
    expect reply.bytes() == "ERR unknown: there's no such command\n" and reply.is_closed()
    sign_in("bo")
    expect send("bo", "JOBS") == "OK"
    expect send("bo", "x".repeat(5_000)) == "ERR line: a line has 4096 bytes at most"
  })
}
