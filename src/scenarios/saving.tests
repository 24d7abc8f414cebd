// Setting the limit, the rotas and the assumed levels, and sending readings.
import tasks
import server/scenarios { set_disk_fault, write_bytes }
import ../main {
  ask, ask_verbatim, expect_ok, hygienist_token, meter_token, restart_after_power_loss, send,
  send_reading, sign_in, unix_time, with_server,
}

with scenarios

// ## The limit

test "there's no limit until the hygienist chooses one, and then it's kept" {
  with_server(() => {
    expect ask("LIMIT")[0].starts_with("ERR no_limit")
    expect_ok("LIMIT 87.5 3")
    expect ask("LIMIT 90 0")[0].starts_with("ERR limit")

    restart_after_power_loss()
    expect ask_verbatim("LIMIT") == "limit 87.5 dB for 8 hours, exchange rate 3.0 dB\nOK"
  })
}

// ## Rotas

test "rotas can be set, replaced and dropped, and they survive a power failure" {
  with_server(() => {
    expect_ok("ROTA fitter 2027-02-01 off")
    expect_ok("ROTA fitter 2027-01-04 06:00 weld 14:00")
    expect_ok("ROTA fitter 2027-01-04 22:00 press 02:00 weld 06:00")
    expect_ok("ROTA packer 2027-01-04 06:00 packing 14:00")
    expect_ok("DROP packer 2027-01-04")
    expect ask_verbatim("DROP packer 2027-01-04") == "ERR missing: that job has no such rota"

    restart_after_power_loss()
    expect ask_verbatim("JOBS") == "fitter\nOK"
    expect ask_verbatim("ROTAS fitter")
      == "2027-01-04 22:00 press 02:00 weld 06:00\n2027-02-01 off\nOK"
  })
}

test "a change that can't be saved isn't confirmed or shown" {
  with_server(() => {
    set_disk_fault(:full)
    expect ask("ROTA fitter 2027-01-04 off")[0].starts_with("ERR down")
    expect ask_verbatim("JOBS") == "OK"
  })
}

test "when two hygienists drop a rota at once, one of them is told that it's gone" {
  with_server(() => {
    expect_ok("ROTA fitter 2027-01-04 off")
    sign_in("bo")
    replies =
      simulate(only: [], () => tasks.map(["ann", "bo"], who => send(who, "DROP fitter 2027-01-04")))
    expect replies.sorted() == ["ERR missing: that job has no such rota", "OK"]
  })
}

// ## Assumed levels

test "assumed levels can be set, replaced and removed, and they survive a power failure" {
  with_server(() => {
    expect ask_verbatim("ASSUME") == "OK"
    for words in ["yard 90", "yard-2 0", "dock 100.5", "yard 94", "canteen 70", "dock none"] {
      expect_ok("ASSUME {words}")
    }

    expect ask_verbatim("ASSUME dock none") == "ERR missing: that area has no assumed level"
    expect ask("ASSUME yard 200.1")[0].starts_with("ERR level:")

    restart_after_power_loss()
    expect ask_verbatim("ASSUME") == "canteen 70.0\nyard 94.0\nyard-2 0.0\nOK"
  })
}

test "a change to an assumed level that can't be saved isn't confirmed or shown" {
  with_server(() => {
    expect_ok("ASSUME yard 94")
    set_disk_fault(:full)
    expect ask("ASSUME {each("yard 80", "dock 80", "yard none")}")[0].starts_with("ERR down")
    expect ask_verbatim("ASSUME") == "yard 94.0\nOK"
  })
}

test "when two hygienists remove an assumed level at once, one of them is told that it's gone" {
  with_server(() => {
    expect_ok("ASSUME yard 94")
    sign_in("bo")
    replies =
      simulate(only: [], () => tasks.map(["ann", "bo"], who => send(who, "ASSUME yard none")))
    expect replies.sorted() == ["ERR missing: that area has no assumed level", "OK"]
  })
}

test "when two hygienists want the last place for an assumed level, one of them gets it" {
  with_server(() => {
    for number in 0..99 { expect_ok("ASSUME area{number} 80") }
    sign_in("bo")
    replies =
      simulate(only: [], () => tasks.map(["ann", "bo"], who => send(who, "ASSUME {who} 80")))
    expect replies.sorted()
      == ["ERR full: there's no room for another area with an assumed level", "OK"]
    expect ask("ASSUME").count(line => line.ends_with(" 80.0")) == 100
  })
}

// ## Readings

test "a reading is confirmed, unless it's malformed, from the future or can't be saved" {
  with_server(() => {
    noon = unix_time("05T12:00")
    expect send_reading("press", "{noon + 1} 60 91.5 ok") == "ERR future {noon + 1} 60"
    expect send_reading("press", "{noon + 30} 60 91.5 ok") == "ERR future {noon + 30} 60"
    expect send_reading("press", "{noon} 60 91.5 ok") == "OK {noon} 60"
    expect send_reading("press", "{noon} 60 91.5") == "ERR bad"

    set_disk_fault(:full)
    expect send_reading("weld", "{noon} 1 80 ok") == "ERR down {noon} 1"
    set_disk_fault(:ok)
    expect send_reading("weld", "{noon} 1 80 ok") == "OK {noon} 1"
  })
}

test "a meter is told that its reading is malformed, even if that isn't UTF-8" {
  with_server(() => {
    words = "{meter_token("press")} 600 60 91.5 ok"
    at = each(meter_token("press").size + 1..=words.size)
    datagram = concat([words[..at], [0xff], words[at..]])
    expect write_bytes("press", datagram, 1s).bytes() == "ERR bad\n"
  })
}

test "a datagram without a meter's token gets no reply, and the server carries on" {
  with_server(() => {
    for token in ["", "wrong-0123456789abcdef", hygienist_token, "x".repeat(600)] {
      expect send("press", "{token} 600 60 91.5 ok") == ""
    }

    expect write_bytes("press", [0xff, 0], 1s).bytes().is_empty()
    expect send_reading("press", "600 60 91.5 ok") == "OK 600 60"
    expect send("stranger", "AUTH {meter_token("press")}").starts_with("ERR token")
  })
}
