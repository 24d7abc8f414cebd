// A scenario test runs the real main on a simulated network, disk and clock. This file has their
// helpers and the tests of starting and stopping, and scenarios/ has the rest.
import tasks
import time
import server/scenarios {
  checkpoint, close, move_clock, power_loss, run_command, send_sigterm, set_disk_fault, start,
  udp_connect_to, write_bytes, write_bytes_until,
}

with scenarios

pub const hygienist_token = "hygienist-0123456789"

pub const arguments = "--listen 127.0.0.1:8090 --meters 127.0.0.1:8091 --zone Europe/Paris"
const areas: List<Text> = ["press", "weld", "canteen"]

// The scenario begins at noon on 2027-01-05, with the connection "ann" signed in. Each area's meter
// has a socket of the same name.
pub fn with_server(scenario: fn()) {
  meter_tokens = areas.map(area => "{area}:{meter_token(area)}").join(",")
  variables = "HYGIENISTS=ann:{hygienist_token} METERS={meter_tokens}"
  scenarios.run(main, settings: "{arguments} {variables}".words().list(), () => {
    move_clock(Duration.from_ms(unix_time("05T12:00") * 1_000 - checkpoint().at))
    for area in areas { udp_connect_to(area, 8091) }
    sign_in("ann")
    scenario()
  })
}

pub fn meter_token(area: Str) -> Text { "{area}-0123456789abcdef" }

// Takes a day of January 2027 and a time in UTC, as in "04T06:00".
pub fn unix_time(day_and_time: Str) -> Int {
  (time.parse("2027-01-{day_and_time}:00Z") else panic("a bad time in a test")).seconds()
}

// Sends a datagram from an area's meter, and returns the reply.
pub fn send_reading(area: Str, reading: Str) -> Text { send(area, "{meter_token(area)} {reading}") }

pub fn sign_in(connection: Str) { expect send(connection, "AUTH {hygienist_token}") == "OK" }

// Sends a request on the named connection, which stays open. Returns the reply, which is empty if
// there wasn't one.
pub fn send(connection: Str, request: Str) -> Text {
  write_bytes(connection, "{request}\n", 10s).bytes().utf8_lossy().trim_end()
}

// Sends a reading for each minute from a time in UTC. Paris is an hour ahead of that.
pub fn hear(area: Str, from: Str, minutes: Int, level_and_status: Str) {
  for minute in 0..minutes {
    at = unix_time(from) + 60 * minute
    expect send_reading(area, "{at} 60 {level_and_status}") == "OK {at} 60"
  }
}

pub fn ask_verbatim(request: Str) -> Text { send("ann", request) }

// Sends a request as ann, and returns the reply's lines without their padding.
pub fn ask(request: Str) -> List<Text> {
  ask_verbatim(request).lines().map(line => line.words().list().join(" "))
}

pub fn expect_ok(request: Str) { expect ask_verbatim(request) == "OK" }

pub fn reconnect() {
  close("ann")
  sign_in("ann")
}

// Starts the server again, with the same arguments unless it's given others, and signs ann back in.
pub fn restart(new_arguments: [Text] = []) {
  start(new_arguments)
  reconnect()
}

pub fn restart_after_power_loss() {
  power_loss()
  restart()
}

// Ten minutes past midnight in the weld shop, after five in the press shop and five in the canteen.
pub fn set_up_fitter() {
  expect_ok("LIMIT 85 3")
  expect_ok("ROTA fitter 2027-01-04 23:50 canteen 23:55 press 00:00 weld 00:10")
  hear("canteen", "04T22:50", 20, "85 ok")
  hear("press", "04T22:50", 20, "103 ok")
  hear("weld", "04T22:50", 20, "94 ok")
}

// ## Starting and stopping

test "it won't start with a badly named area, or a meter that has a hygienist's token" {
  scenarios.run(main, autostart: false, () => {
    meter = each("Press:{meter_token("press")}", "press:{hygienist_token}")
    expect run_command("HYGIENISTS=ann:{hygienist_token} METERS={meter} {arguments}").exit_code == 2
  })
}

test "it won't start in an unknown time zone" {
  scenarios.run(main, autostart: false, () => {
    variables = "HYGIENISTS=ann:{hygienist_token} METERS=press:{meter_token("press")}"
    expect run_command("{variables} {arguments.replace("Paris", "Nowhere")}").exit_code == 2
  })
}

test "a shutdown doesn't wait for meters or for an idle hygienist" {
  with_server(() => {
    since = checkpoint()
    send_sigterm()
    expect since.exit_codes() == [0] and checkpoint().at - since.at < 1_000
  })
}

const each_report: [Str; 6] = [
  "REPORT 2027-01-04",
  "JOB fitter 2027-01-04",
  "WHATIF fitter 2027-01-04 06:00 weld 06:01",
  "WEEK REPORT 2027-01-04",
  "WEEK JOB fitter 2027-01-04",
  "WEEK WHATIF fitter 2027-01-04 06:00 weld 06:01",
]

// A report takes no time here, so changes on a slow disk keep the rest waiting, until before or
// after each of the shutdown's deadlines. test/shutdown.py has reports that take long themselves.
test "a shutdown answers every request that was waiting, and saves just the changes that it confirms" {
  with_server(() => {
    changes = each(1, 6, 11, 12, 13, 40)
    expect_ok("LIMIT 85 3")
    expect_ok("ROTA fitter 2027-01-04 06:00 weld 06:02")
    when_idle = each_report.map(request => "{ask_verbatim(request)}\n")
    stopping = "ERR stopping: the server is shutting down\n"

    set_disk_fault(:slow(250ms))
    requests = List.filled_by(changes, i => "ROTA job{i} 2027-01-04 off")
      + each_report.map(request => "{request}")
    (reply, _) = tasks.all(
      () => write_bytes_until("ann", "{requests.join("\n")}\n", 10s, so_far => so_far.is_closed()),
      () => {
        _ = tasks.sleep(100ms)
        send_sigterm()
      },
    )

    set_disk_fault(:ok)
    restart()
    saved = ask_verbatim("JOBS").lines().count(job => job.starts_with("job"))
    reports = if changes < 11 { when_idle.join("") } else { stopping.repeat(6) }
    expect saved == min(changes, 13)
    expect reply.bytes().utf8_lossy()
      == "OK\n".repeat(saved) + stopping.repeat(changes - saved) + reports
  })
}
