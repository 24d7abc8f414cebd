// REPORT, JOB and WHATIF.
import tasks
import server/scenarios { udp_connect_to }
import ../main {
  ask, ask_verbatim, expect_ok, hear, meter_token, reconnect, restart_after_power_loss, send,
  send_reading, set_up_fitter, unix_time, with_server,
}

with scenarios

// ## Reports

test "a job's report shows its dose and its sources, under the limit that's chosen now" {
  with_server(() => {
    set_up_fitter()
    expect ask_verbatim("JOB fitter 2027-01-04") == """
      2027-01-04, limit 85.0 dB for 8 hours, exchange rate 3.0 dB, times in Europe/Paris
      rota 23:50 canteen 23:55 press 00:00 weld 00:10
      verdict within
      area     share   dose  8h_dB  measured  unmeasured  overloaded
      press    79.0%  66.7%   83.2         5           0           0
      weld     19.8%  16.7%   77.2        10           0           0
      canteen   1.2%   1.1%   65.2         5           0           0
      TOTAL           84.4%   84.3        20           0           0
      OK
      """

    expect_ok("LIMIT 82 3")
    expect ask("JOB fitter 2027-01-04").has("verdict over")
    expect ask("JOB fitter 2027-01-04").has("TOTAL 168.8% 84.3 20 0 0")
  })
}

test "a day's report has every job at work, with those over the limit first" {
  with_server(() => {
    set_up_fitter()
    expect_ok("ROTA setter 2027-01-04 23:50 press 00:20")
    expect_ok("ROTA driver 2027-01-04 06:00 yard 14:00")
    expect_ok("ROTA cook 2027-01-04 23:50 canteen 00:10")
    expect_ok("ROTA welder 2027-01-04 off")
    expect ask("REPORT 2027-01-04") == [
      "2027-01-04, limit 85.0 dB for 8 hours, exchange rate 3.0 dB, times in Europe/Paris",
      "job verdict main_source share dose 8h_dB measured unmeasured overloaded",
      "setter over press 100.0% >=266.7% >=89.2 20 10 0",
      "driver unknown - - >=0.0% - 0 480 0",
      "fitter within press 79.0% 84.4% 84.3 20 0 0",
      "cook within canteen 100.0% 4.2% 71.2 20 0 0",
      "OK",
    ]
    expect ask("REPORT 2027-01-03").size == 3
  })
}

test "an overload counts only against a job that was there, and a repeat doesn't clear it" {
  with_server(() => {
    set_up_fitter()
    hear("press", "04T22:54", 1, "103 overload")
    hear("press", "04T23:00", 1, "103 overload")
    expect ask("JOB fitter 2027-01-04").has("verdict within")

    hear("press", "04T22:59", 1, "103 overload")
    hear("press", "04T22:59", 1, "60 ok")
    expect ask("JOB fitter 2027-01-04").has("verdict unknown")
    expect ask("JOB fitter 2027-01-04").has("TOTAL >=84.4% >=84.3 20 0 1")
  })
}

test "a day is assessed by the rota that was in force on it" {
  with_server(() => {
    expect ask("JOB fitter 2027-01-04")[0].starts_with("ERR no_limit")
    set_up_fitter()
    expect_ok("ROTA fitter 2027-01-06 06:00 yard 14:00")
    expect_ok("ROTA fitter 2027-01-09 off")

    expect ask("JOB fitter 2027-01-04").has("verdict within")
    expect ask("JOB fitter 2027-01-05").has("TOTAL >=0.0% - 0 20 0")
    expect ask("JOB fitter 2027-01-06").has("yard - >=0.0% - 0 480 0")
    for request in ["fitter 2027-01-03", "fitter 2027-01-09", "welder 2027-01-06"] {
      expect ask("JOB {request}")[0].starts_with("ERR no_shift")
    }
  })
}

test "each kind of report uses the day's part of a pattern, which survives a power failure" {
  with_server(() => {
    set_up_fitter()
    pattern = "2x 06:00 yard 14:00 / 23:50 weld 00:10 / 2x off"
    expect_ok("ROTA welder 2026-12-28 {pattern}")
    restart_after_power_loss()

    expect ask_verbatim("ROTAS welder") == "2026-12-28 {pattern}\nOK"
    expect ask_verbatim("JOB welder 2027-01-03").contains("rota 06:00 yard 14:00\nverdict unknown")
    expect ask_verbatim("JOB welder 2027-01-04").contains("rota 23:50 weld 00:10\nverdict within")
    expect ask_verbatim("REPORT 2027-01-04").contains("welder  within")
    expect not ask_verbatim("REPORT 2027-01-05").contains("welder")
    expect ask_verbatim("WHATIF welder 2027-01-04 23:50 weld 00:00").contains("change -16.7%")
    expect ask("WHATIF welder 2027-01-05 23:50 weld 00:00")[0].starts_with("ERR no_shift")
    expect ask("WHATIF welder 2027-01-04 2x 23:50 weld 00:00")[0].starts_with("ERR shift")
  })
}

test "a shift that the clocks skip isn't called within the limit, or a gain" {
  with_server(() => {
    // Paris goes from 02:00 to 03:00 on that night.
    expect_ok("LIMIT 85 3")
    expect_ok("ROTA stoker 2026-03-29 02:10 press 02:40")
    expect ask("REPORT 2026-03-29").has("stoker unknown - - >=0.0% - 0 0 0")
    expect ask("JOB stoker 2026-03-29").has("verdict unknown")

    no_answer = "change unknown, since the clocks skip a whole shift"
    expect ask("WHATIF stoker 2026-03-29 02:00 weld 03:00").has(no_answer)
    expect ask("WHATIF stoker 2026-03-29 06:00 weld 14:00").has(no_answer)
    expect_ok("ROTA fitter 2026-03-29 06:00 weld 14:00")
    expect ask("WHATIF fitter 2026-03-29 02:00 weld 03:00").has(no_answer)
  })
}

test "readings that reach one minute at the same time all count" {
  with_server(() => {
    expect_ok("LIMIT 85 3")
    expect_ok("ROTA fitter 2027-01-04 07:00 press 07:01")
    simulate(only: [], () => {
      _ = tasks.map_index(3, i => {
        udp_connect_to("sender-{i}", 8091)
        span = "{unix_time("04T06:00") + 20 * i} 20"
        expect send("sender-{i}", "{meter_token("press")} {span} 109 ok") == "OK {span}"
      })
    })

    expect ask("JOB fitter 2027-01-04").has("TOTAL 53.4% 82.3 1 0 0")
  })
}

// This runs many times, each with a crash, a power loss or a bad disk at a different point.
test "whatever fails, a reading is saved whole or not at all, and a confirmed one is kept" {
  with_server(() => {
    expect_ok("LIMIT 85 3")
    expect_ok("ROTA fitter 2027-01-04 07:00 press 07:02")
    reading = "{unix_time("04T06:00") + 30} 60 109 ok"
    reply = simulate(() => send_reading("press", reading))

    reconnect()
    report = ask_verbatim("JOB fitter 2027-01-04")
    was_saved = report.contains(">=53.4%")
    was_dropped = report.contains(">=0.0%")
    expect was_saved or (was_dropped and not reply.starts_with("OK"))

    // The meter sends it again, and it counts once.
    expect send_reading("press", reading).starts_with("OK")
    restart_after_power_loss()
    expect ask_verbatim("JOB fitter 2027-01-04").contains(">=53.4%")
  })
}

// ## Proposals

test "a proposed rota is assessed on the day's readings, and isn't saved" {
  with_server(() => {
    set_up_fitter()
    report = ask("JOB fitter 2027-01-04")
    expect ask("WHATIF fitter 2027-01-04 23:50 press 23:51 weld 00:10")
      == report[..report.size - 1] + [
        "proposed 23:50 press 23:51 weld 00:10",
        "verdict within",
        "area share dose 8h_dB measured unmeasured overloaded",
        "weld 70.4% 31.7% 80.0 19 0 0",
        "press 29.6% 13.4% 76.3 1 0 0",
        "TOTAL 45.0% 81.5 20 0 0",
        "change -39.4% of a full dose",
        "OK",
      ]

    louder = ask("WHATIF fitter 2027-01-04 23:50 press 00:10")
    expect louder.has("verdict over") and louder.has("change +182.3% of a full dose")
    expect ask("JOB fitter 2027-01-04") == report
  })
}

test "a move to or from an unmeasured area has no known effect" {
  with_server(() => {
    set_up_fitter()
    no_answer = "change unknown, since some minutes are unmeasured or overloaded"
    to_yard = ask("WHATIF fitter 2027-01-04 23:50 yard 00:10")
    expect to_yard.has("verdict unknown") and to_yard.has(no_answer)

    expect_ok("ROTA driver 2027-01-04 23:50 yard 00:10")
    expect ask("WHATIF driver 2027-01-04 23:50 weld 00:10").has(no_answer)
    expect ask("WHATIF nobody 2027-01-04 23:50 weld 00:10")[0].starts_with("ERR no_shift")
  })
}

test "a move to or from an overloaded meter has no known effect" {
  with_server(() => {
    set_up_fitter()
    hear("canteen", "04T23:05", 1, "85 overload")
    no_answer = "change unknown, since some minutes are unmeasured or overloaded"
    expect ask("WHATIF fitter 2027-01-04 23:50 canteen 00:10").has(no_answer)

    expect_ok("ROTA cook 2027-01-04 23:50 canteen 00:10")
    expect ask("WHATIF cook 2027-01-04 23:50 weld 00:10").has(no_answer)
  })
}
