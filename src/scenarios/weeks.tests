// WEEK REPORT, WEEK JOB and WEEK WHATIF.
import time
import server/scenarios
import ../main { ask, ask_verbatim, expect_ok, hear, send_reading, set_up_fitter, with_server }

with scenarios

test "a job's week has a row for each day with a shift, and marks only the figures that lack data" {
  with_server(() => {
    set_up_fitter()
    expect_ok("ROTA fitter 2027-01-05 off / 06:00 weld 06:30 / 54x off")
    expect ask_verbatim("WEEK JOB fitter 2027-01-01") == """
      2027-01-01 to 2027-01-07, limit 85.0 dB for 40 hours, exchange rate 3.0 dB, times in Europe/Paris
      date        verdict  main_source  share    dose  8h_dB  measured  unmeasured  overloaded
      2027-01-04  within   press        79.0%   84.4%   84.3        20           0           0
      2027-01-06  unknown  -                -  >=0.0%      -         0          30           0
      verdict unknown
      area     share     dose  40h_dB  measured  unmeasured  overloaded
      press    79.0%    13.4%    76.3         5           0           0
      weld     19.8%   >=3.4%  >=70.3        10          30           0
      canteen   1.2%     0.3%    58.3         5           0           0
      TOTAL           >=16.9%  >=77.3        20          30           0
      OK
      """
  })
}

test "a week's report has every job with a shift in it, ordered like a day's" {
  with_server(() => {
    set_up_fitter()
    hear("press", "03T22:50", 1, "121 ok")
    expect_ok("ROTA setter 2027-01-03 23:50 press 00:20")
    expect_ok("ROTA driver 2027-01-04 06:00 yard 14:00")
    expect_ok("ROTA cook 2027-01-04 23:50 canteen 00:10")
    expect_ok("ROTA baker 2027-01-04 23:50 canteen 00:10")
    expect_ok("ROTA minder 2027-01-04 23:50 press 00:10")
    expect_ok("ROTA welder 2026-12-29 7x off / 06:00 weld 14:00")
    expect ask("WEEK REPORT 2026-12-29") == [
      "2026-12-29 to 2027-01-04, limit 85.0 dB for 40 hours, exchange rate 3.0 dB, times in Europe/Paris",
      "job verdict worst_day main_source share dose 40h_dB measured unmeasured overloaded shifts days_over",
      "setter over 2027-01-03 press 100.0% >=224.0% >=88.5 21 39 0 2 2",
      "driver unknown - - - >=0.0% - 0 480 0 1 0",
      "minder within 2027-01-04 press 100.0% 53.4% 82.3 20 0 0 1 1",
      "fitter within 2027-01-04 press 79.0% 16.9% 77.3 20 0 0 1 0",
      "baker within 2027-01-04 canteen 100.0% 0.9% 64.3 20 0 0 1 0",
      "cook within 2027-01-04 canteen 100.0% 0.9% 64.3 20 0 0 1 0",
      "OK",
    ]
    expect ask("WEEK REPORT 2026-12-27").size == 3
  })
}

test "a shift counts whole in the week where it begins, even if it overlaps another" {
  with_server(() => {
    set_up_fitter()
    expect_ok("ROTA welder 2027-01-04 23:50 weld 00:10 / 00:00 weld 00:10 / 54x off")
    expect ask("WEEK JOB welder 2026-12-29").has("TOTAL 6.7% 73.3 20 0 0")
    expect ask("WEEK JOB welder 2026-12-30").has("TOTAL 10.0% 75.0 30 0 0")
    expect ask("WEEK JOB welder 2027-01-05").has("TOTAL 3.4% 70.3 10 0 0")
  })
}

test "a proposed pattern begins on the week's date, replaces every rota in it and isn't saved" {
  with_server(() => {
    set_up_fitter()
    expect_ok("ROTA fitter 2027-01-05 off")
    (rotas, report) = (ask("ROTAS fitter"), ask("WEEK JOB fitter 2027-01-03"))
    expect ask("WEEK WHATIF fitter 2027-01-03 1x off / 23:50 press 00:10 / 5x off")
      == [report[0], "current"] + report[1..report.size - 1] + [
        "proposed off / 23:50 press 00:10 / 5x off",
        "date verdict main_source share dose 8h_dB measured unmeasured overloaded",
        "2027-01-04 over press 100.0% 266.7% 89.2 20 0 0",
        "verdict within",
        "area share dose 40h_dB measured unmeasured overloaded",
        "press 100.0% 53.4% 82.3 20 0 0",
        "TOTAL 53.4% 82.3 20 0 0",
        "change +36.5% of a full dose",
        "OK",
      ]

    repeated = ask("WEEK WHATIF fitter 2027-01-03 off / 23:50 press 00:10")
    expect repeated.has("TOTAL >=53.4% >=82.3 20 40 0")
    expect repeated.has("change unknown, since some minutes are unmeasured or overloaded")
    expect ask("WEEK WHATIF fitter 2027-01-03 off")[0].starts_with("ERR no_shift:")
    expect ask("WEEK WHATIF fitter 2027-01-05 06:00 weld 07:00")[0].starts_with("ERR no_shift:")
    expect ask("ROTAS fitter") == rotas and ask("WEEK JOB fitter 2027-01-03") == report
  })
}

// The clocks skip the first day's shift, and the second day's is fully measured.
fn set_up_stoker() {
  expect_ok("LIMIT 85 3")
  expect_ok("ROTA stoker 2026-03-29 2x 02:10 press 02:11 / 5x off")
  at = (time.parse("2026-03-30T00:10:00Z") else panic("a bad time in a test")).seconds()
  expect send_reading("press", "{at} 60 85 ok") == "OK {at} 60"
}

test "a week with a shift that the clocks skip isn't called within the limit" {
  with_server(() => {
    set_up_stoker()
    expect ask("WEEK JOB stoker 2026-03-29")[2..] == [
      "2026-03-29 unknown - - >=0.0% - 0 0 0",
      "2026-03-30 within press 100.0% 0.3% 58.3 1 0 0",
      "verdict unknown",
      "area share dose 40h_dB measured unmeasured overloaded",
      "press 100.0% 0.1% 51.3 1 0 0",
      "TOTAL >=0.1% >=51.3 1 0 0",
      "OK",
    ]
    expect ask("WEEK REPORT 2026-03-29")[2]
      == "stoker unknown 2026-03-30 press 100.0% >=0.1% >=51.3 1 0 0 2 0"
  })
}

test "a change to or from a week with a skipped shift has no known effect" {
  with_server(() => {
    set_up_stoker()
    no_answer = "change unknown, since the clocks skip a whole shift"
    expect ask("WEEK WHATIF stoker 2026-03-29 off / 02:10 press 02:11 / 5x off").has(no_answer)

    expect_ok("ROTA minder 2026-03-30 02:10 press 02:11 / 6x off")
    expect ask("WEEK WHATIF minder 2026-03-29 2x 02:10 press 02:11 / 5x off").has(no_answer)
  })
}

test "a week is refused with no limit, no shift or no room in the calendar" {
  with_server(() => {
    expect ask("WEEK JOB fitter 2027-01-04")[0].starts_with("ERR no_limit:")
    expect_ok("LIMIT 85 3")
    expect_ok("ROTA fitter 2027-01-04 06:00 weld 06:01")
    expect_ok("ROTA porter 2027-01-04 23:59 weld 00:01")

    expect ask("WEEK JOB fitter 2026-12-28")[0].starts_with("ERR no_shift:")
    expect ask("WEEK JOB nobody 2027-01-04")[0].starts_with("ERR no_shift:")
    expect ask("WEEK JOB Fitter 2027-01-04")[0].starts_with("ERR name:")
    expect ask("WEEK JOB fitter 2027-02-30")[0].starts_with("ERR date:")
    expect ask("WEEK JOB fitter 9999-12-25").has("TOTAL >=0.0% - 0 7 0")
    expect ask("WEEK JOB fitter 9999-12-26")[0].starts_with("ERR far:")
    expect ask("WEEK JOB porter 9999-12-25")[0].starts_with("ERR far:")
    expect ask("WEEK REPORT 9999-12-25") == ask("REPORT 9999-12-31")
  })
}
