// These tests run the real main on a simulated network, disk and clock.
import tasks
import time
import server/scenarios {
  checkpoint, close, count_writes_containing, move_clock, power_loss, run_command, send_sigterm,
  set_disk_fault, start, udp_connect_to, write_bytes, write_bytes_until,
}

with scenarios

const hygienist_token = "hygienist-0123456789"

const arguments = "--listen 127.0.0.1:8090 --meters 127.0.0.1:8091 --zone Europe/Paris"
const areas: List<Text> = ["press", "weld", "canteen"]

// The scenario begins at noon on 2027-01-05, with the connection "ann" signed in. Each area's meter
// has a socket of the same name.
fn with_server(scenario: fn()) {
  meter_tokens = areas.map(area => "{area}:{meter_token(area)}").join(",")
  variables = "HYGIENISTS=ann:{hygienist_token} METERS={meter_tokens}"
  scenarios.run(main, settings: "{arguments} {variables}".words().list(), () => {
    move_clock(Duration.from_ms(unix_time("05T12:00") * 1_000 - checkpoint().at))
    for area in areas { udp_connect_to(area, 8091) }
    sign_in("ann")
    scenario()
  })
}

fn meter_token(area: Str) -> Text { "{area}-0123456789abcdef" }

// Takes a day of January 2027 and a time in UTC, as in "04T06:00".
fn unix_time(day_and_time: Str) -> Int {
  (time.parse("2027-01-{day_and_time}:00Z") else panic("a bad time in a test")).seconds()
}

// Sends a datagram from an area's meter, and returns the reply.
fn send_reading(area: Str, reading: Str) -> Text { send(area, "{meter_token(area)} {reading}") }

fn sign_in(connection: Str) { expect send(connection, "AUTH {hygienist_token}") == "OK" }

// Sends a request on the named connection, which stays open. Returns the reply, which is empty if
// there wasn't one.
fn send(connection: Str, request: Str) -> Text {
  write_bytes(connection, "{request}\n", 10s).bytes().utf8_lossy().trim_end()
}

// Sends a reading for each minute from a time in UTC. Paris is an hour ahead of that.
fn hear(area: Str, from: Str, minutes: Int, level_and_status: Str) {
  for minute in 0..minutes {
    at = unix_time(from) + 60 * minute
    expect send_reading(area, "{at} 60 {level_and_status}") == "OK {at} 60"
  }
}

fn ask_verbatim(request: Str) -> Text { send("ann", request) }

// Sends a request as ann, and returns the reply's lines without their padding.
fn ask(request: Str) -> List<Text> {
  ask_verbatim(request).lines().map(line => line.words().list().join(" "))
}

fn expect_ok(request: Str) { expect ask_verbatim(request) == "OK" }

fn reconnect() {
  close("ann")
  sign_in("ann")
}

// Starts the server again, with the same arguments unless it's given others, and signs ann back in.
fn restart(new_arguments: [Text] = []) {
  start(new_arguments)
  reconnect()
}

fn restart_after_power_loss() {
  power_loss()
  restart()
}

// ## The limit

test "there's no limit until the hygienist chooses one, and then it's kept" {
  with_server(() => {
    expect ask("LIMIT")[0].starts_with("ERR no_limit")
    expect_ok("LIMIT 87.5 3")
    expect ask("LIMIT 90 0")[0].starts_with("ERR limit")

    restart_after_power_loss()
    expect ask_verbatim("LIMIT") == "limit 87.5 dB for 8 hours, exchange rate 3.0 dB\nOK"
  })
}

// ## Rotas

test "rotas can be set, replaced and dropped, and they survive a power failure" {
  with_server(() => {
    expect_ok("ROTA fitter 2027-02-01 off")
    expect_ok("ROTA fitter 2027-01-04 06:00 weld 14:00")
    expect_ok("ROTA fitter 2027-01-04 22:00 press 02:00 weld 06:00")
    expect_ok("ROTA packer 2027-01-04 06:00 packing 14:00")
    expect_ok("DROP packer 2027-01-04")
    expect ask_verbatim("DROP packer 2027-01-04") == "ERR missing: that job has no such rota"

    restart_after_power_loss()
    expect ask_verbatim("JOBS") == "fitter\nOK"
    expect ask_verbatim("ROTAS fitter")
      == "2027-01-04 22:00 press 02:00 weld 06:00\n2027-02-01 off\nOK"
  })
}

test "a change that can't be saved isn't confirmed or shown" {
  with_server(() => {
    set_disk_fault(:full)
    expect ask("ROTA fitter 2027-01-04 off")[0].starts_with("ERR down")
    expect ask_verbatim("JOBS") == "OK"
  })
}

test "when two hygienists drop a rota at once, one of them is told that it's gone" {
  with_server(() => {
    expect_ok("ROTA fitter 2027-01-04 off")
    sign_in("bo")
    replies =
      simulate(only: [], () => tasks.map(["ann", "bo"], who => send(who, "DROP fitter 2027-01-04")))
    expect replies.sorted() == ["ERR missing: that job has no such rota", "OK"]
  })
}

// ## Assumed levels

test "assumed levels can be set, replaced and removed, and they survive a power failure" {
  with_server(() => {
    expect ask_verbatim("ASSUME") == "OK"
    for words in ["yard 90", "yard-2 0", "dock 100.5", "yard 94", "canteen 70", "dock none"] {
      expect_ok("ASSUME {words}")
    }

    expect ask_verbatim("ASSUME dock none") == "ERR missing: that area has no assumed level"
    expect ask("ASSUME yard 200.1")[0].starts_with("ERR level:")

    restart_after_power_loss()
    expect ask_verbatim("ASSUME") == "canteen 70.0\nyard 94.0\nyard-2 0.0\nOK"
  })
}

test "a change to an assumed level that can't be saved isn't confirmed or shown" {
  with_server(() => {
    expect_ok("ASSUME yard 94")
    set_disk_fault(:full)
    expect ask("ASSUME {each("yard 80", "dock 80", "yard none")}")[0].starts_with("ERR down")
    expect ask_verbatim("ASSUME") == "yard 94.0\nOK"
  })
}

test "when two hygienists remove an assumed level at once, one of them is told that it's gone" {
  with_server(() => {
    expect_ok("ASSUME yard 94")
    sign_in("bo")
    replies =
      simulate(only: [], () => tasks.map(["ann", "bo"], who => send(who, "ASSUME yard none")))
    expect replies.sorted() == ["ERR missing: that area has no assumed level", "OK"]
  })
}

test "when two hygienists want the last place for an assumed level, one of them gets it" {
  with_server(() => {
    for number in 0..99 { expect_ok("ASSUME area{number} 80") }
    sign_in("bo")
    replies =
      simulate(only: [], () => tasks.map(["ann", "bo"], who => send(who, "ASSUME {who} 80")))
    expect replies.sorted()
      == ["ERR full: there's no room for another area with an assumed level", "OK"]
    expect ask("ASSUME").count(line => line.ends_with(" 80.0")) == 100
  })
}

// ## Readings

test "a reading is confirmed, unless it's malformed, from the future or can't be saved" {
  with_server(() => {
    noon = unix_time("05T12:00")
    expect send_reading("press", "{noon + 1} 60 91.5 ok") == "ERR future {noon + 1} 60"
    expect send_reading("press", "{noon + 30} 60 91.5 ok") == "ERR future {noon + 30} 60"
    expect send_reading("press", "{noon} 60 91.5 ok") == "OK {noon} 60"
    expect send_reading("press", "{noon} 60 91.5") == "ERR bad"

    set_disk_fault(:full)
    expect send_reading("weld", "{noon} 1 80 ok") == "ERR down {noon} 1"
    set_disk_fault(:ok)
    expect send_reading("weld", "{noon} 1 80 ok") == "OK {noon} 1"
  })
}

test "a meter is told that its reading is malformed, even if that isn't UTF-8" {
  with_server(() => {
    words = "{meter_token("press")} 600 60 91.5 ok"
    at = each(meter_token("press").size + 1..=words.size)
    datagram = concat([words[..at], [0xff], words[at..]])
    expect write_bytes("press", datagram, 1s).bytes() == "ERR bad\n"
  })
}

test "a datagram without a meter's token gets no reply, and the server carries on" {
  with_server(() => {
    for token in ["", "wrong-0123456789abcdef", hygienist_token, "x".repeat(600)] {
      expect send("press", "{token} 600 60 91.5 ok") == ""
    }

    expect write_bytes("press", [0xff, 0], 1s).bytes().is_empty()
    expect send_reading("press", "600 60 91.5 ok") == "OK 600 60"
    expect send("stranger", "AUTH {meter_token("press")}").starts_with("ERR token")
  })
}

// ## Reports

// Ten minutes past midnight in the weld shop, after five in the press shop and five in the canteen.
fn set_up_fitter() {
  expect_ok("LIMIT 85 3")
  expect_ok("ROTA fitter 2027-01-04 23:50 canteen 23:55 press 00:00 weld 00:10")
  hear("canteen", "04T22:50", 20, "85 ok")
  hear("press", "04T22:50", 20, "103 ok")
  hear("weld", "04T22:50", 20, "94 ok")
}

test "a job's report shows its dose and its sources, under the limit that's chosen now" {
  with_server(() => {
    set_up_fitter()
    expect ask_verbatim("JOB fitter 2027-01-04") == """
      2027-01-04, limit 85.0 dB for 8 hours, exchange rate 3.0 dB, times in Europe/Paris
      rota 23:50 canteen 23:55 press 00:00 weld 00:10
      verdict within
      area     share   dose  8h_dB  measured  unmeasured  overloaded
      press    79.0%  66.7%   83.2         5           0           0
      weld     19.8%  16.7%   77.2        10           0           0
      canteen   1.2%   1.1%   65.2         5           0           0
      TOTAL           84.4%   84.3        20           0           0
      OK
      """

    expect_ok("LIMIT 82 3")
    expect ask("JOB fitter 2027-01-04").has("verdict over")
    expect ask("JOB fitter 2027-01-04").has("TOTAL 168.8% 84.3 20 0 0")
  })
}

test "a day's report has every job at work, with those over the limit first" {
  with_server(() => {
    set_up_fitter()
    expect_ok("ROTA setter 2027-01-04 23:50 press 00:20")
    expect_ok("ROTA driver 2027-01-04 06:00 yard 14:00")
    expect_ok("ROTA cook 2027-01-04 23:50 canteen 00:10")
    expect_ok("ROTA welder 2027-01-04 off")
    expect ask("REPORT 2027-01-04") == [
      "2027-01-04, limit 85.0 dB for 8 hours, exchange rate 3.0 dB, times in Europe/Paris",
      "job verdict main_source share dose 8h_dB measured unmeasured overloaded",
      "setter over press 100.0% >=266.7% >=89.2 20 10 0",
      "driver unknown - - >=0.0% - 0 480 0",
      "fitter within press 79.0% 84.4% 84.3 20 0 0",
      "cook within canteen 100.0% 4.2% 71.2 20 0 0",
      "OK",
    ]
    expect ask("REPORT 2027-01-03").size == 3
  })
}

test "an overload counts only against a job that was there, and a repeat doesn't clear it" {
  with_server(() => {
    set_up_fitter()
    hear("press", "04T22:54", 1, "103 overload")
    hear("press", "04T23:00", 1, "103 overload")
    expect ask("JOB fitter 2027-01-04").has("verdict within")

    hear("press", "04T22:59", 1, "103 overload")
    hear("press", "04T22:59", 1, "60 ok")
    expect ask("JOB fitter 2027-01-04").has("verdict unknown")
    expect ask("JOB fitter 2027-01-04").has("TOTAL >=84.4% >=84.3 20 0 1")
  })
}

test "a day is assessed by the rota that was in force on it" {
  with_server(() => {
    expect ask("JOB fitter 2027-01-04")[0].starts_with("ERR no_limit")
    set_up_fitter()
    expect_ok("ROTA fitter 2027-01-06 06:00 yard 14:00")
    expect_ok("ROTA fitter 2027-01-09 off")

    expect ask("JOB fitter 2027-01-04").has("verdict within")
    expect ask("JOB fitter 2027-01-05").has("TOTAL >=0.0% - 0 20 0")
    expect ask("JOB fitter 2027-01-06").has("yard - >=0.0% - 0 480 0")
    for request in ["fitter 2027-01-03", "fitter 2027-01-09", "welder 2027-01-06"] {
      expect ask("JOB {request}")[0].starts_with("ERR no_shift")
    }
  })
}

test "each kind of report uses the day's part of a pattern, which survives a power failure" {
  with_server(() => {
    set_up_fitter()
    pattern = "2x 06:00 yard 14:00 / 23:50 weld 00:10 / 2x off"
    expect_ok("ROTA welder 2026-12-28 {pattern}")
    restart_after_power_loss()

    expect ask_verbatim("ROTAS welder") == "2026-12-28 {pattern}\nOK"
    expect ask_verbatim("JOB welder 2027-01-03").contains("rota 06:00 yard 14:00\nverdict unknown")
    expect ask_verbatim("JOB welder 2027-01-04").contains("rota 23:50 weld 00:10\nverdict within")
    expect ask_verbatim("REPORT 2027-01-04").contains("welder  within")
    expect not ask_verbatim("REPORT 2027-01-05").contains("welder")
    expect ask_verbatim("WHATIF welder 2027-01-04 23:50 weld 00:00").contains("change -16.7%")
    expect ask("WHATIF welder 2027-01-05 23:50 weld 00:00")[0].starts_with("ERR no_shift")
    expect ask("WHATIF welder 2027-01-04 2x 23:50 weld 00:00")[0].starts_with("ERR shift")
  })
}

test "a shift that the clocks skip isn't called within the limit, or a gain" {
  with_server(() => {
    // Paris goes from 02:00 to 03:00 on that night.
    expect_ok("LIMIT 85 3")
    expect_ok("ROTA stoker 2026-03-29 02:10 press 02:40")
    expect ask("REPORT 2026-03-29").has("stoker unknown - - >=0.0% - 0 0 0")
    expect ask("JOB stoker 2026-03-29").has("verdict unknown")

    no_answer = "change unknown, since the clocks skip a whole shift"
    expect ask("WHATIF stoker 2026-03-29 02:00 weld 03:00").has(no_answer)
    expect ask("WHATIF stoker 2026-03-29 06:00 weld 14:00").has(no_answer)
    expect_ok("ROTA fitter 2026-03-29 06:00 weld 14:00")
    expect ask("WHATIF fitter 2026-03-29 02:00 weld 03:00").has(no_answer)
  })
}

test "readings that reach one minute at the same time all count" {
  with_server(() => {
    expect_ok("LIMIT 85 3")
    expect_ok("ROTA fitter 2027-01-04 07:00 press 07:01")
    simulate(only: [], () => {
      _ = tasks.map_index(3, i => {
        udp_connect_to("sender-{i}", 8091)
        span = "{unix_time("04T06:00") + 20 * i} 20"
        expect send("sender-{i}", "{meter_token("press")} {span} 109 ok") == "OK {span}"
      })
    })

    expect ask("JOB fitter 2027-01-04").has("TOTAL 53.4% 82.3 1 0 0")
  })
}

// This runs many times, each with a crash, a power loss or a bad disk at a different point.
test "whatever fails, a reading is saved whole or not at all, and a confirmed one is kept" {
  with_server(() => {
    expect_ok("LIMIT 85 3")
    expect_ok("ROTA fitter 2027-01-04 07:00 press 07:02")
    reading = "{unix_time("04T06:00") + 30} 60 109 ok"
    reply = simulate(() => send_reading("press", reading))

    reconnect()
    report = ask_verbatim("JOB fitter 2027-01-04")
    was_saved = report.contains(">=53.4%")
    was_dropped = report.contains(">=0.0%")
    expect was_saved or (was_dropped and not reply.starts_with("OK"))

    // The meter sends it again, and it counts once.
    expect send_reading("press", reading).starts_with("OK")
    restart_after_power_loss()
    expect ask_verbatim("JOB fitter 2027-01-04").contains(">=53.4%")
  })
}

// ## Proposals

test "a proposed rota is assessed on the day's readings, and isn't saved" {
  with_server(() => {
    set_up_fitter()
    report = ask("JOB fitter 2027-01-04")
    expect ask("WHATIF fitter 2027-01-04 23:50 press 23:51 weld 00:10")
      == report[..report.size - 1] + [
        "proposed 23:50 press 23:51 weld 00:10",
        "verdict within",
        "area share dose 8h_dB measured unmeasured overloaded",
        "weld 70.4% 31.7% 80.0 19 0 0",
        "press 29.6% 13.4% 76.3 1 0 0",
        "TOTAL 45.0% 81.5 20 0 0",
        "change -39.4% of a full dose",
        "OK",
      ]

    louder = ask("WHATIF fitter 2027-01-04 23:50 press 00:10")
    expect louder.has("verdict over") and louder.has("change +182.3% of a full dose")
    expect ask("JOB fitter 2027-01-04") == report
  })
}

test "a move to or from an unmeasured area has no known effect" {
  with_server(() => {
    set_up_fitter()
    no_answer = "change unknown, since some minutes are unmeasured or overloaded"
    to_yard = ask("WHATIF fitter 2027-01-04 23:50 yard 00:10")
    expect to_yard.has("verdict unknown") and to_yard.has(no_answer)

    expect_ok("ROTA driver 2027-01-04 23:50 yard 00:10")
    expect ask("WHATIF driver 2027-01-04 23:50 weld 00:10").has(no_answer)
    expect ask("WHATIF nobody 2027-01-04 23:50 weld 00:10")[0].starts_with("ERR no_shift")
  })
}

test "a move to or from an overloaded meter has no known effect" {
  with_server(() => {
    set_up_fitter()
    hear("canteen", "04T23:05", 1, "85 overload")
    no_answer = "change unknown, since some minutes are unmeasured or overloaded"
    expect ask("WHATIF fitter 2027-01-04 23:50 canteen 00:10").has(no_answer)

    expect_ok("ROTA cook 2027-01-04 23:50 canteen 00:10")
    expect ask("WHATIF cook 2027-01-04 23:50 weld 00:10").has(no_answer)
  })
}

// ## Weeks

test "a job's week has a row for each day with a shift, and marks only the figures that lack data" {
  with_server(() => {
    set_up_fitter()
    expect_ok("ROTA fitter 2027-01-05 off / 06:00 weld 06:30 / 54x off")
    expect ask_verbatim("WEEK JOB fitter 2027-01-01") == """
      2027-01-01 to 2027-01-07, limit 85.0 dB for 40 hours, exchange rate 3.0 dB, times in Europe/Paris
      date        verdict  main_source  share    dose  8h_dB  measured  unmeasured  overloaded
      2027-01-04  within   press        79.0%   84.4%   84.3        20           0           0
      2027-01-06  unknown  -                -  >=0.0%      -         0          30           0
      verdict unknown
      area     share     dose  40h_dB  measured  unmeasured  overloaded
      press    79.0%    13.4%    76.3         5           0           0
      weld     19.8%   >=3.4%  >=70.3        10          30           0
      canteen   1.2%     0.3%    58.3         5           0           0
      TOTAL           >=16.9%  >=77.3        20          30           0
      OK
      """
  })
}

test "a week's report has every job with a shift in it, ordered like a day's" {
  with_server(() => {
    set_up_fitter()
    hear("press", "03T22:50", 1, "121 ok")
    expect_ok("ROTA setter 2027-01-03 23:50 press 00:20")
    expect_ok("ROTA driver 2027-01-04 06:00 yard 14:00")
    expect_ok("ROTA cook 2027-01-04 23:50 canteen 00:10")
    expect_ok("ROTA baker 2027-01-04 23:50 canteen 00:10")
    expect_ok("ROTA minder 2027-01-04 23:50 press 00:10")
    expect_ok("ROTA welder 2026-12-29 7x off / 06:00 weld 14:00")
    expect ask("WEEK REPORT 2026-12-29") == [
      "2026-12-29 to 2027-01-04, limit 85.0 dB for 40 hours, exchange rate 3.0 dB, times in Europe/Paris",
      "job verdict worst_day main_source share dose 40h_dB measured unmeasured overloaded shifts days_over",
      "setter over 2027-01-03 press 100.0% >=224.0% >=88.5 21 39 0 2 2",
      "driver unknown - - - >=0.0% - 0 480 0 1 0",
      "minder within 2027-01-04 press 100.0% 53.4% 82.3 20 0 0 1 1",
      "fitter within 2027-01-04 press 79.0% 16.9% 77.3 20 0 0 1 0",
      "baker within 2027-01-04 canteen 100.0% 0.9% 64.3 20 0 0 1 0",
      "cook within 2027-01-04 canteen 100.0% 0.9% 64.3 20 0 0 1 0",
      "OK",
    ]
    expect ask("WEEK REPORT 2026-12-27").size == 3
  })
}

test "a shift counts whole in the week where it begins, even if it overlaps another" {
  with_server(() => {
    set_up_fitter()
    expect_ok("ROTA welder 2027-01-04 23:50 weld 00:10 / 00:00 weld 00:10 / 54x off")
    expect ask("WEEK JOB welder 2026-12-29").has("TOTAL 6.7% 73.3 20 0 0")
    expect ask("WEEK JOB welder 2026-12-30").has("TOTAL 10.0% 75.0 30 0 0")
    expect ask("WEEK JOB welder 2027-01-05").has("TOTAL 3.4% 70.3 10 0 0")
  })
}

test "a proposed pattern begins on the week's date, replaces every rota in it and isn't saved" {
  with_server(() => {
    set_up_fitter()
    expect_ok("ROTA fitter 2027-01-05 off")
    (rotas, report) = (ask("ROTAS fitter"), ask("WEEK JOB fitter 2027-01-03"))
    expect ask("WEEK WHATIF fitter 2027-01-03 1x off / 23:50 press 00:10 / 5x off")
      == [report[0], "current"] + report[1..report.size - 1] + [
        "proposed off / 23:50 press 00:10 / 5x off",
        "date verdict main_source share dose 8h_dB measured unmeasured overloaded",
        "2027-01-04 over press 100.0% 266.7% 89.2 20 0 0",
        "verdict within",
        "area share dose 40h_dB measured unmeasured overloaded",
        "press 100.0% 53.4% 82.3 20 0 0",
        "TOTAL 53.4% 82.3 20 0 0",
        "change +36.5% of a full dose",
        "OK",
      ]

    repeated = ask("WEEK WHATIF fitter 2027-01-03 off / 23:50 press 00:10")
    expect repeated.has("TOTAL >=53.4% >=82.3 20 40 0")
    expect repeated.has("change unknown, since some minutes are unmeasured or overloaded")
    expect ask("WEEK WHATIF fitter 2027-01-03 off")[0].starts_with("ERR no_shift:")
    expect ask("WEEK WHATIF fitter 2027-01-05 06:00 weld 07:00")[0].starts_with("ERR no_shift:")
    expect ask("ROTAS fitter") == rotas and ask("WEEK JOB fitter 2027-01-03") == report
  })
}

// The clocks skip the first day's shift, and the second day's is fully measured.
fn set_up_stoker() {
  expect_ok("LIMIT 85 3")
  expect_ok("ROTA stoker 2026-03-29 2x 02:10 press 02:11 / 5x off")
  at = (time.parse("2026-03-30T00:10:00Z") else panic("a bad time in a test")).seconds()
  expect send_reading("press", "{at} 60 85 ok") == "OK {at} 60"
}

test "a week with a shift that the clocks skip isn't called within the limit" {
  with_server(() => {
    set_up_stoker()
    expect ask("WEEK JOB stoker 2026-03-29")[2..] == [
      "2026-03-29 unknown - - >=0.0% - 0 0 0",
      "2026-03-30 within press 100.0% 0.3% 58.3 1 0 0",
      "verdict unknown",
      "area share dose 40h_dB measured unmeasured overloaded",
      "press 100.0% 0.1% 51.3 1 0 0",
      "TOTAL >=0.1% >=51.3 1 0 0",
      "OK",
    ]
    expect ask("WEEK REPORT 2026-03-29")[2]
      == "stoker unknown 2026-03-30 press 100.0% >=0.1% >=51.3 1 0 0 2 0"
  })
}

test "a change to or from a week with a skipped shift has no known effect" {
  with_server(() => {
    set_up_stoker()
    no_answer = "change unknown, since the clocks skip a whole shift"
    expect ask("WEEK WHATIF stoker 2026-03-29 off / 02:10 press 02:11 / 5x off").has(no_answer)

    expect_ok("ROTA minder 2026-03-30 02:10 press 02:11 / 6x off")
    expect ask("WEEK WHATIF minder 2026-03-29 2x 02:10 press 02:11 / 5x off").has(no_answer)
  })
}

test "a week is refused with no limit, no shift or no room in the calendar" {
  with_server(() => {
    expect ask("WEEK JOB fitter 2027-01-04")[0].starts_with("ERR no_limit:")
    expect_ok("LIMIT 85 3")
    expect_ok("ROTA fitter 2027-01-04 06:00 weld 06:01")
    expect_ok("ROTA porter 2027-01-04 23:59 weld 00:01")

    expect ask("WEEK JOB fitter 2026-12-28")[0].starts_with("ERR no_shift:")
    expect ask("WEEK JOB nobody 2027-01-04")[0].starts_with("ERR no_shift:")
    expect ask("WEEK JOB Fitter 2027-01-04")[0].starts_with("ERR name:")
    expect ask("WEEK JOB fitter 2027-02-30")[0].starts_with("ERR date:")
    expect ask("WEEK JOB fitter 9999-12-25").has("TOTAL >=0.0% - 0 7 0")
    expect ask("WEEK JOB fitter 9999-12-26")[0].starts_with("ERR far:")
    expect ask("WEEK JOB porter 9999-12-25")[0].starts_with("ERR far:")
    expect ask("WEEK REPORT 9999-12-25") == ask("REPORT 9999-12-31")
  })
}

// ## Reports with assumed levels

test "an assumed level counts in its own area until a reading comes, and stays unmeasured" {
  with_server(() => {
    set_up_fitter()
    expect_ok("ROTA driver 2027-01-04 23:50 dock 00:00 weld 00:20 yard 01:20")
    expect_ok("ASSUME yard 94")
    expect_ok("ASSUME weld 97")
    expect ask("JOB driver 2027-01-04").last_items(7) == [
      "verdict over",
      "area share dose 8h_dB measured unmeasured overloaded",
      "yard 66.7% >=100.0% >=85.0 0 60 0",
      "weld 33.3% >=50.0% >=82.0 10 10 0",
      "dock 0.0% >=0.0% - 0 10 0",
      "TOTAL >=150.0% >=86.8 10 80 0",
      "OK",
    ]

    hear("weld", "04T23:10", 10, "94 ok")
    expect ask("JOB driver 2027-01-04").has("weld 25.0% 33.4% 80.2 20 0 0")

    // None of this shift has passed yet.
    expect ask("JOB driver 2027-02-01").has("TOTAL >=166.7% >=87.2 0 90 0")
  })
}

test "each report lists the assumed levels under its heading, and is as before once they're gone" {
  with_server(() => {
    set_up_fitter()
    command = each("REPORT", "JOB fitter", "WHATIF fitter")
    proposal = if command == "WHATIF fitter" { "23:50 weld 00:10" } else { "" }
    request = "{each("", "WEEK ")}{command} 2027-01-04 {proposal}"
    expect_ok("ROTA fitter 2027-01-05 off")
    before = ask_verbatim(request)

    // Every second in the press shop has a reading, and nobody goes to the yard.
    expect_ok("ASSUME yard 94")
    expect_ok("ASSUME press 120.5")
    var lines = ask_verbatim(request).lines()
    expect lines.remove(1) == "assumed press 120.5 dB, yard 94.0 dB"
    expect lines.join("\n") == before

    expect_ok("ASSUME yard none")
    expect_ok("ASSUME press none")
    expect ask_verbatim(request) == before
  })
}

test "a move to an area with an assumed level isn't called within the limit, or a gain" {
  with_server(() => {
    set_up_fitter()
    expect_ok("ASSUME yard 70")
    reply = ask("{each("", "WEEK ")}WHATIF fitter 2027-01-04 23:50 yard 00:10")
    expect reply.last_items(6)[0] == "verdict unknown"
    expect reply.last_items(6)[2].starts_with("yard 100.0% >=0.")
    expect reply.has("change unknown, since some minutes are unmeasured or overloaded")
  })
}

// ## Zones

// An old name, such as US/Eastern, is shown as it was given. Only the minute at 12:00 on that
// zone's clocks has a reading, so a report that placed the shift by other clocks wouldn't find it.
test "each report names the zone in which it placed its shifts" {
  with_server(() => {
    (zone, noon) = each(("GMT", "04T12:00"), ("US/Eastern", "04T17:00"), ("Etc/GMT-3", "04T09:00"))
    expect_ok("LIMIT 85 3")
    expect_ok("ASSUME yard 94")
    expect_ok("ROTA fitter 2027-01-04 12:00 press 12:01 / 6x off")
    hear("press", noon, 1, "85 ok")
    restart(arguments.replace("Europe/Paris", zone).words().map(word => "{word}"))

    for period in ["", "WEEK "] {
      for command in ["REPORT", "JOB fitter", "WHATIF fitter"] {
        proposal = if command == "WHATIF fitter" { "12:00 press 12:01" } else { "" }
        reply = ask_verbatim("{period}{command} 2027-01-04 {proposal}")
        expect reply.contains("within") and reply.lines()[0].ends_with(" dB, times in {zone}")
      }
    }
  })
}

// ## Starting and stopping

test "it won't start with a badly named area, or a meter that has a hygienist's token" {
  scenarios.run(main, autostart: false, () => {
    meter = each("Press:{meter_token("press")}", "press:{hygienist_token}")
    expect run_command("HYGIENISTS=ann:{hygienist_token} METERS={meter} {arguments}").exit_code == 2
  })
}

test "it won't start in an unknown time zone" {
  scenarios.run(main, autostart: false, () => {
    variables = "HYGIENISTS=ann:{hygienist_token} METERS=press:{meter_token("press")}"
    expect run_command("{variables} {arguments.replace("Paris", "Nowhere")}").exit_code == 2
  })
}

test "a shutdown doesn't wait for meters or for an idle hygienist" {
  with_server(() => {
    since = checkpoint()
    send_sigterm()
    expect since.exit_codes() == [0] and checkpoint().at - since.at < 1_000
  })
}

const each_report: [Str; 6] = [
  "REPORT 2027-01-04",
  "JOB fitter 2027-01-04",
  "WHATIF fitter 2027-01-04 06:00 weld 06:01",
  "WEEK REPORT 2027-01-04",
  "WEEK JOB fitter 2027-01-04",
  "WEEK WHATIF fitter 2027-01-04 06:00 weld 06:01",
]

// A report takes no time here, so changes on a slow disk keep the rest waiting, until before or
// after each of the shutdown's deadlines. test/shutdown.py has reports that take long themselves.
test "a shutdown answers every request that was waiting, and saves just the changes that it confirms" {
  with_server(() => {
    changes = each(1, 6, 11, 12, 13, 40)
    expect_ok("LIMIT 85 3")
    expect_ok("ROTA fitter 2027-01-04 06:00 weld 06:02")
    when_idle = each_report.map(request => "{ask_verbatim(request)}\n")
    stopping = "ERR stopping: the server is shutting down\n"

    set_disk_fault(:slow(250ms))
    requests = List.filled_by(changes, i => "ROTA job{i} 2027-01-04 off")
      + each_report.map(request => "{request}")
    (reply, _) = tasks.all(
      () => write_bytes_until("ann", "{requests.join("\n")}\n", 10s, so_far => so_far.is_closed()),
      () => {
        _ = tasks.sleep(100ms)
        send_sigterm()
      },
    )

    set_disk_fault(:ok)
    restart()
    saved = ask_verbatim("JOBS").lines().count(job => job.starts_with("job"))
    reports = if changes < 11 { when_idle.join("") } else { stopping.repeat(6) }
    expect saved == min(changes, 13)
    expect reply.bytes().utf8_lossy()
      == "OK\n".repeat(saved) + stopping.repeat(changes - saved) + reports
  })
}

// ## Connections

test "nothing runs without a hygienist's token" {
  with_server(() => {
    first_line = each("AUTH wrong-0123456789abcdef", "AUTH", "JOBS", "ROTA fitter 2027-01-04 off")
    reply = write_bytes("stranger", "{first_line}\nROTA fitter 2027-01-04 off\n", 1s)
    expect reply.bytes() == "ERR token: begin with AUTH and a hygienist's token\n"
    expect reply.is_closed()
    expect ask_verbatim("JOBS") == "OK"
  })
}

test "a line that isn't a command closes the connection, and the lines after it aren't run" {
  with_server(() => {
    reply = write_bytes("ann", "HELLO\nROTA fitter 2027-01-04 off\n", 1s)
    expect reply.bytes() == "ERR unknown: there's no such command\n" and reply.is_closed()
    reconnect()
    expect ask_verbatim("JOBS") == "OK"
    expect ask_verbatim("x".repeat(5_000)) == "ERR line: a line has 4096 bytes at most"
  })
}

test "a name that isn't UTF-8 is refused as a name, and the connection stays open" {
  with_server(() => {
    line = concat(["ROTA cook 2027-01-04 06:00 caf", [0xe9], " 14:00\n"])  // café, in Latin-1
    expect write_bytes("ann", line, 1s).bytes().starts_with("ERR name")
    expect ask_verbatim("JOBS") == "OK"
  })
}

// ## What's kept private

// All that a meter and a stranger are told, whichever way they try.
fn replies_to_outsiders(connection: Str) -> List<Text> {
  at = unix_time("04T22:55")
  readings = ["{at} 60 50 ok", "{at} 60 130 overload", "{at} 60", "{at + 86_400} 60 90 ok"]
  requests = [
    "LIMIT",
    "JOBS",
    "ROTAS fitter",
    "JOB fitter 2027-01-04",
    "DROP fitter 2027-01-04",
    "ASSUME",
    "ASSUME press none",
  ]
  var replies = readings.map(reading => send_reading("press", reading))
  for i, request in requests {
    replies.push(send_reading("press", request))
    replies.push(send("{connection}-{i}", request))
    replies.push(send("{connection}-meter-{i}", "AUTH {meter_token("press")}\n{request}"))
  }

  replies
}

test "a meter or a stranger can't tell if there's a limit, a rota, an assumed level or a reading" {
  with_server(() => {
    with_nothing_saved = replies_to_outsiders("early")
    set_up_fitter()
    expect_ok("ASSUME press 94")
    expect replies_to_outsiders("late") == with_nothing_saved
    expect ask("JOBS") == ["fitter", "OK"]
    expect ask("ASSUME") == ["press 94.0", "OK"]
  })
}

test "a token is never logged or saved, even with a request that's refused" {
  with_server(() => {
    since = checkpoint()
    set_up_fitter()
    _ = replies_to_outsiders("outsider")
    set_disk_fault(:full)
    expect send_reading("weld", "600 1 80 ok") == "ERR down 600 1"

    expect since.places_reached("weld") == [:log] and count_writes_containing("fitter") > 0
    for token in [hygienist_token, meter_token("press"), meter_token("weld")] {
      expect since.places_reached(token).is_empty() and count_writes_containing(token) == 0
    }
  })
}
