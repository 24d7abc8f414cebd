#!/usr/bin/env python3
"""Runs the owner's cases for patterns and weeks on the built server. They go on from one another, and
need more readings than a scenario test can send in good time."""
import calendar
import os
import socket
import subprocess

PORT = int(os.environ["PORT"])
MONDAY = calendar.timegm((2024, 1, 8, 0, 0, 0))
DAY = 24 * 60 * 60

HEADING = "2024-01-08 to 2024-01-14, limit 85.0 dB for 40 hours, exchange rate 3.0 dB, times in Europe/London"

WEEK_REPORT = f"""{HEADING}
job     verdict  worst_day   main_source   share     dose  40h_dB  measured  unmeasured  overloaded  shifts  days_over
loader  over     2024-01-08  press        100.0%   120.0%    85.8       720           0           0       6          0
driver  unknown  2024-01-08  packing      100.0%  >=24.4%  >=78.9      2340          60           0       5          0
setter  within   2024-01-08  press         64.0%    62.5%    83.0      2400           0           0       5          1
night   within   2024-01-11  packing      100.0%    20.0%    78.0      1920           0           0       4          0
OK
"""

SETTERS_WEEK = f"""{HEADING}
date        verdict  main_source   share    dose  8h_dB  measured  unmeasured  overloaded
2024-01-08  over     press         94.1%  212.5%   88.3       480           0           0
2024-01-09  within   packing      100.0%   25.0%   79.0       480           0           0
2024-01-10  within   packing      100.0%   25.0%   79.0       480           0           0
2024-01-11  within   packing      100.0%   25.0%   79.0       480           0           0
2024-01-12  within   packing      100.0%   25.0%   79.0       480           0           0
verdict within
area     share   dose  40h_dB  measured  unmeasured  overloaded
press    64.0%  40.0%    81.0       240           0           0
packing  36.0%  22.5%    78.5      2160           0           0
TOTAL           62.5%    83.0      2400           0           0
OK
"""


def token(name):
    return f"{name}-0123456789abcdef"


class Server:
    def __init__(self, areas):
        self.areas = areas

    def start(self, zone="Europe/London"):
        address = f"127.0.0.1:{PORT}"
        meters = ",".join(f"{area}:{token(area)}" for area in self.areas)
        self.process = subprocess.Popen(
            [os.environ["PROGRAM"], "--listen", address, "--meters", address, "--zone", zone],
            env={**os.environ, "HYGIENISTS": f"ann:{token('ann')}", "METERS": meters},
            stdout=subprocess.PIPE,
        )
        assert self.process.stdout.readline().startswith(b"listening")
        self.socket = socket.create_connection(("127.0.0.1", PORT), timeout=300)
        self.stream = self.socket.makefile("rw")
        self.expect(f"AUTH {token('ann')}", "OK\n")

    def stop(self):
        self.process.kill()
        self.process.wait()

    def send(self, request):
        print(request, file=self.stream, flush=True)

    def ask(self, request):
        self.send(request)
        return self.reply()

    def reply(self):
        reply = ""
        for line in self.stream:
            reply += line
            if line.startswith(("OK", "ERR")):
                return reply
        raise AssertionError("the server hung up")

    def rows(self, request):
        """The reply's lines, without their padding."""
        return [" ".join(line.split()) for line in self.ask(request).splitlines()]

    def expect(self, request, expected):
        reply = self.ask(request)
        assert reply == expected, f"{request}\n{reply}"

    def expect_refusal(self, request, name):
        reply = self.ask(request)
        assert reply.startswith(f"ERR {name}: "), f"{request}\n{reply}"


def hear(area, starts, seconds, level_and_status):
    """Sends a reading for each start, in batches, and repeats each until it's confirmed."""
    with socket.socket(type=socket.SOCK_DGRAM) as meter:
        meter.settimeout(2)
        meter.connect(("127.0.0.1", PORT))
        for at in range(0, len(starts), 100):
            waiting = {f"{start} {seconds}" for start in starts[at : at + 100]}
            for _ in range(30):
                for span in waiting:
                    meter.send(f"{token(area)} {span} {level_and_status}".encode())
                try:
                    while waiting:
                        waiting.discard(meter.recv(512).decode().removeprefix("OK ").strip())
                    break
                except socket.timeout:
                    pass
            assert not waiting, "a reading was never confirmed"


def set_patterns(server):
    for rota in [
        "setter 2024-01-08 06:00 press 10:00 packing 14:00 / 4x 06:00 packing 14:00 / 2x off",
        "loader 2024-01-08 6x 06:00 press 08:00 / off",
        "night 2024-01-03 4x 22:00 packing 06:00 / 4x off",
        "driver 2024-01-08 4x 06:00 packing 14:00 / 06:00 packing 13:00 yard 14:00 / 2x off",
    ]:
        server.expect(f"ROTA {rota}", "OK\n")
    server.expect("ROTAS night", "2024-01-03 4x 22:00 packing 06:00 / 4x off\nOK\n")
    assert server.rows("REPORT 2024-01-13")[2:] == [
        "loader within press 100.0% 100.0% 85.0 120 0 0",
        "night within packing 100.0% 25.0% 79.0 480 0 0",
        "OK",
    ]
    server.expect_refusal("JOB night 2024-01-10", "no_shift")
    rows = server.rows("JOB setter 2024-01-15")
    assert "verdict over" in rows and "TOTAL 212.5% 88.3 480 0 0" in rows, rows


def report_the_week(server):
    server.expect("WEEK REPORT 2024-01-08", WEEK_REPORT)
    server.expect("WEEK JOB setter 2024-01-08", SETTERS_WEEK)


def propose_patterns(server):
    rotas = server.ask("ROTAS loader")
    day_headings = "date verdict main_source share dose 8h_dB measured unmeasured overloaded"
    area_headings = "area share dose 40h_dB measured unmeasured overloaded"
    days = [f"2024-01-{day:02} within press 100.0% 100.0% 85.0 120 0 0" for day in range(8, 14)]
    current = [HEADING, "current", day_headings, *days, "verdict over", area_headings]
    current += ["press 100.0% 120.0% 85.8 720 0 0", "TOTAL 120.0% 85.8 720 0 0"]

    assert server.rows("WEEK WHATIF loader 2024-01-08 5x 06:00 press 08:00 / 2x off") == current + [
        "proposed 5x 06:00 press 08:00 / 2x off",
        day_headings,
        *days[:5],
        "verdict within",
        area_headings,
        "press 100.0% 100.0% 85.0 600 0 0",
        "TOTAL 100.0% 85.0 600 0 0",
        "change -20.0% of a full dose",
        "OK",
    ]
    assert server.rows("WEEK WHATIF loader 2024-01-08 06:00 yard 08:00") == current + [
        "proposed 06:00 yard 08:00",
        day_headings,
        *[f"2024-01-{day:02} unknown - - >=0.0% - 0 120 0" for day in range(8, 15)],
        "verdict unknown",
        area_headings,
        "yard - >=0.0% - 0 840 0",
        "TOTAL >=0.0% - 0 840 0",
        "change unknown, since some minutes are unmeasured or overloaded",
        "OK",
    ]
    server.expect("ROTAS loader", rotas)


def change_a_rota_in_midweek(server):
    server.expect("ROTA setter 2024-01-10 off", "OK\n")
    rows = server.rows("WEEK JOB setter 2024-01-08")
    assert [row.split()[0] for row in rows[2:4]] == ["2024-01-08", "2024-01-09"], rows
    assert rows[4] == "verdict within" and rows[-2] == "TOTAL 47.5% 81.8 960 0 0", rows
    server.expect_refusal("WEEK JOB setter 2024-01-10", "no_shift")

    server.expect("DROP setter 2024-01-10", "OK\n")
    server.stop()
    server.start()
    report_the_week(server)


def overload_after_the_last_midnight(server):
    hear("packing", [MONDAY + 7 * DAY + 5 * 60 * 60], 1, "79 overload")
    rows = server.rows("WEEK REPORT 2024-01-08")[2:-1]
    assert [row.split()[0] for row in rows] == ["loader", "driver", "night", "setter"], rows
    assert rows[2] == "night unknown 2024-01-11 packing 100.0% >=20.0% >=78.0 1920 0 1 4 0", rows


def refuse_bad_patterns(server):
    before = server.ask("JOBS"), server.ask("ROTAS setter")
    for job in ["setter", "spare"]:
        for pattern in ["0x off", "57x off", "50x off / 7x 06:00 press 14:00", "off /", "off / / off"]:
            server.expect_refusal(f"ROTA {job} 2024-01-08 {pattern}", "pattern")
        server.expect_refusal(f"ROTA {job} 2024-01-08 off / 06:00 press", "shift")
    assert (server.ask("JOBS"), server.ask("ROTAS setter")) == before

    server.expect("ROTA spare 2024-01-08 1x 06:00 press 14:00 / 55x off", "OK\n")
    server.expect("ROTAS spare", "2024-01-08 06:00 press 14:00 / 55x off\nOK\n")


def refuse_bad_weeks(server):
    server.expect_refusal("WEEK WHATIF loader 2024-01-08 7x off / 06:00 press 08:00", "no_shift")
    server.expect_refusal("WEEK REPORT 9999-12-26", "far")
    server.expect_refusal("WEEK", "arguments")
    server.expect_refusal("WEEK JOBS", "arguments")
    server.expect("JOBS", "driver\nloader\nnight\nsetter\nspare\nOK\n")


def run_cases(server):
    server.expect("LIMIT 85 3", "OK\n")
    minutes = range(MONDAY, MONDAY + 8 * DAY, 60)
    hear("press", minutes, 60, "91 ok")
    hear("packing", minutes, 60, "79 ok")

    set_patterns(server)
    report_the_week(server)
    propose_patterns(server)
    change_a_rota_in_midweek(server)
    overload_after_the_last_midnight(server)
    refuse_bad_patterns(server)
    refuse_bad_weeks(server)


def main():
    server = Server(["press", "packing"])
    server.start()
    try:
        run_cases(server)
    finally:
        server.stop()


if __name__ == "__main__":
    main()
