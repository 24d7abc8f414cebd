// Who is served, and what an outsider can learn.
import server/scenarios { checkpoint, count_writes_containing, set_disk_fault, write_bytes }
import ../main {
  ask, ask_verbatim, expect_ok, hygienist_token, meter_token, reconnect, send, send_reading,
  set_up_fitter, unix_time, with_server,
}

with scenarios

// ## Connections

test "nothing runs without a hygienist's token" {
  with_server(() => {
    first_line = each("AUTH wrong-0123456789abcdef", "AUTH", "JOBS", "ROTA fitter 2027-01-04 off")
    reply = write_bytes("stranger", "{first_line}\nROTA fitter 2027-01-04 off\n", 1s)
    expect reply.bytes() == "ERR token: begin with AUTH and a hygienist's token\n"
    expect reply.is_closed()
    expect ask_verbatim("JOBS") == "OK"
  })
}

test "a line that isn't a command closes the connection, and the lines after it aren't run" {
  with_server(() => {
    reply = write_bytes("ann", "HELLO\nROTA fitter 2027-01-04 off\n", 1s)
    expect reply.bytes() == "ERR unknown: there's no such command\n" and reply.is_closed()
    reconnect()
    expect ask_verbatim("JOBS") == "OK"
    expect ask_verbatim("x".repeat(5_000)) == "ERR line: a line has 4096 bytes at most"
  })
}

test "a name that isn't UTF-8 is refused as a name, and the connection stays open" {
  with_server(() => {
    line = concat(["ROTA cook 2027-01-04 06:00 caf", [0xe9], " 14:00\n"])  // café, in Latin-1
    expect write_bytes("ann", line, 1s).bytes().starts_with("ERR name")
    expect ask_verbatim("JOBS") == "OK"
  })
}

// ## What's kept private

// All that a meter and a stranger are told, whichever way they try.
fn replies_to_outsiders(connection: Str) -> List<Text> {
  at = unix_time("04T22:55")
  readings = ["{at} 60 50 ok", "{at} 60 130 overload", "{at} 60", "{at + 86_400} 60 90 ok"]
  requests = [
    "LIMIT",
    "JOBS",
    "ROTAS fitter",
    "JOB fitter 2027-01-04",
    "DROP fitter 2027-01-04",
    "ASSUME",
    "ASSUME press none",
  ]
  var replies = readings.map(reading => send_reading("press", reading))
  for i, request in requests {
    replies.push(send_reading("press", request))
    replies.push(send("{connection}-{i}", request))
    replies.push(send("{connection}-meter-{i}", "AUTH {meter_token("press")}\n{request}"))
  }

  replies
}

test "a meter or a stranger can't tell if there's a limit, a rota, an assumed level or a reading" {
  with_server(() => {
    with_nothing_saved = replies_to_outsiders("early")
    set_up_fitter()
    expect_ok("ASSUME press 94")
    expect replies_to_outsiders("late") == with_nothing_saved
    expect ask("JOBS") == ["fitter", "OK"]
    expect ask("ASSUME") == ["press 94.0", "OK"]
  })
}

test "a token is never logged or saved, even with a request that's refused" {
  with_server(() => {
    since = checkpoint()
    set_up_fitter()
    _ = replies_to_outsiders("outsider")
    set_disk_fault(:full)
    expect send_reading("weld", "600 1 80 ok") == "ERR down 600 1"

    expect since.places_reached("weld") == [:log] and count_writes_containing("fitter") > 0
    for token in [hygienist_token, meter_token("press"), meter_token("weld")] {
      expect since.places_reached(token).is_empty() and count_writes_containing(token) == 0
    }
  })
}
