// What the reports on a day and on a week have in common.
import server/scenarios
import ../main {
  arguments, ask, ask_verbatim, expect_ok, hear, restart, set_up_fitter, with_server,
}

with scenarios

// ## Reports with assumed levels

test "an assumed level counts in its own area until a reading comes, and stays unmeasured" {
  with_server(() => {
    set_up_fitter()
    expect_ok("ROTA driver 2027-01-04 23:50 dock 00:00 weld 00:20 yard 01:20")
    expect_ok("ASSUME yard 94")
    expect_ok("ASSUME weld 97")
    expect ask("JOB driver 2027-01-04").last_items(7) == [
      "verdict over",
      "area share dose 8h_dB measured unmeasured overloaded",
      "yard 66.7% >=100.0% >=85.0 0 60 0",
      "weld 33.3% >=50.0% >=82.0 10 10 0",
      "dock 0.0% >=0.0% - 0 10 0",
      "TOTAL >=150.0% >=86.8 10 80 0",
      "OK",
    ]

    hear("weld", "04T23:10", 10, "94 ok")
    expect ask("JOB driver 2027-01-04").has("weld 25.0% 33.4% 80.2 20 0 0")

    // None of this shift has passed yet.
    expect ask("JOB driver 2027-02-01").has("TOTAL >=166.7% >=87.2 0 90 0")
  })
}

test "each report lists the assumed levels under its heading, and is as before once they're gone" {
  with_server(() => {
    set_up_fitter()
    command = each("REPORT", "JOB fitter", "WHATIF fitter")
    proposal = if command == "WHATIF fitter" { "23:50 weld 00:10" } else { "" }
    request = "{each("", "WEEK ")}{command} 2027-01-04 {proposal}"
    expect_ok("ROTA fitter 2027-01-05 off")
    before = ask_verbatim(request)

    // Every second in the press shop has a reading, and nobody goes to the yard.
    expect_ok("ASSUME yard 94")
    expect_ok("ASSUME press 120.5")
    var lines = ask_verbatim(request).lines()
    expect lines.remove(1) == "assumed press 120.5 dB, yard 94.0 dB"
    expect lines.join("\n") == before

    expect_ok("ASSUME yard none")
    expect_ok("ASSUME press none")
    expect ask_verbatim(request) == before
  })
}

test "a move to an area with an assumed level isn't called within the limit, or a gain" {
  with_server(() => {
    set_up_fitter()
    expect_ok("ASSUME yard 70")
    reply = ask("{each("", "WEEK ")}WHATIF fitter 2027-01-04 23:50 yard 00:10")
    expect reply.last_items(6)[0] == "verdict unknown"
    expect reply.last_items(6)[2].starts_with("yard 100.0% >=0.")
    expect reply.has("change unknown, since some minutes are unmeasured or overloaded")
  })
}

// ## Zones

// An old name, such as US/Eastern, is shown as it was given. Only the minute at 12:00 on that
// zone's clocks has a reading, so a report that placed the shift by other clocks wouldn't find it.
test "each report names the zone in which it placed its shifts" {
  with_server(() => {
    (zone, noon) = each(("GMT", "04T12:00"), ("US/Eastern", "04T17:00"), ("Etc/GMT-3", "04T09:00"))
    expect_ok("LIMIT 85 3")
    expect_ok("ASSUME yard 94")
    expect_ok("ROTA fitter 2027-01-04 12:00 press 12:01 / 6x off")
    hear("press", noon, 1, "85 ok")
    restart(arguments.replace("Europe/Paris", zone).words().map(word => "{word}"))

    for period in ["", "WEEK "] {
      for command in ["REPORT", "JOB fitter", "WHATIF fitter"] {
        proposal = if command == "WHATIF fitter" { "12:00 press 12:01" } else { "" }
        reply = ask_verbatim("{period}{command} 2027-01-04 {proposal}")
        expect reply.contains("within") and reply.lines()[0].ends_with(" dB, times in {zone}")
      }
    }
  })
}
