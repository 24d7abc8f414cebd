#!/usr/bin/env python3
"""Runs the owner's cases for assumed levels on the built server. They go on from those for weeks."""
import sys

sys.dont_write_bytecode = True
import weeks
from weeks import DAY, MONDAY, Server, hear


def assume(server, *requests):
    for words in requests:
        server.expect(f"ASSUME {words}", "OK\n")


def verdicts_and_totals(server, request):
    return [row for row in server.rows(request) if row.startswith(("verdict", "TOTAL", "change"))]


def set_and_remove(server):
    server.expect("ASSUME", "OK\n")
    assume(server, "yard 94", "dock 100.5")
    server.expect("ASSUME", "dock 100.5\nyard 94.0\nOK\n")
    assume(server, "dock none")
    server.expect_refusal("ASSUME dock none", "missing")


def report_the_day(server):
    assert server.rows("JOB driver 2024-01-12")[1:] == [
        "assumed yard 94.0 dB",
        "rota 06:00 packing 13:00 yard 14:00",
        "verdict over",
        "area share dose 8h_dB measured unmeasured overloaded",
        "yard 82.1% >=100.0% >=85.0 0 60 0",
        "packing 17.9% 21.9% 78.4 420 0 0",
        "TOTAL >=121.9% >=85.9 420 60 0",
        "OK",
    ]
    assert server.rows("REPORT 2024-01-12")[3] == "driver over yard 82.1% >=121.9% >=85.9 420 60 0"


def report_the_week(server):
    assume(server, "yard 103")
    assert server.rows("WEEK REPORT 2024-01-08")[3:5] == [
        "driver over 2024-01-12 yard 86.8% >=184.4% >=87.6 2340 60 0 5 1",
        "loader over 2024-01-08 press 100.0% 120.0% 85.8 720 0 0 6 0",
    ]


def propose_the_yard(server):
    no_figure = "change unknown, since some minutes are unmeasured or overloaded"
    assert verdicts_and_totals(server, "WHATIF loader 2024-01-08 06:00 yard 08:00") == [
        "verdict within",
        "TOTAL 100.0% 85.0 120 0 0",
        "verdict over",
        "TOTAL >=1600.0% >=97.0 0 120 0",
        no_figure,
    ]
    rows = verdicts_and_totals(server, "WEEK WHATIF loader 2024-01-08 06:00 yard 08:00 / 6x off")
    assert rows[2:] == ["verdict over", "TOTAL >=320.0% >=90.0 0 120 0", no_figure], rows


def leave_readings_alone(server, before):
    assume(server, "press 94", "packing 60")
    lines = server.ask("JOB setter 2024-01-08").splitlines(keepends=True)
    assert lines.pop(1) == "assumed packing 60.0 dB, press 94.0 dB, yard 103.0 dB\n"
    assert "".join(lines) == before
    rows = verdicts_and_totals(server, "JOB setter 2024-01-08")
    assert rows == ["verdict over", "TOTAL 212.5% 88.3 480 0 0"], rows


def cover_a_silent_meter(server):
    request = "JOB loader 2024-01-16"
    assert verdicts_and_totals(server, request) == ["verdict over", "TOTAL >=200.0% >=88.0 0 120 0"]
    hear("press", [MONDAY + 8 * DAY + 6 * 60 * 60], 30, "91 ok")
    assert verdicts_and_totals(server, request) == ["verdict over", "TOTAL >=199.6% >=88.0 0 120 0"]

    before = server.ask(request), server.ask("ASSUME")
    server.stop()
    server.start()
    assert (server.ask(request), server.ask("ASSUME")) == before


def refuse_bad_requests(server):
    for level in ["200.1", "85.25", "loud"]:
        server.expect_refusal(f"ASSUME yard {level}", "level")
    server.expect_refusal("ASSUME Yard 85", "name")
    server.expect_refusal("ASSUME yard", "arguments")
    server.expect("ASSUME", "packing 60.0\npress 94.0\nyard 103.0\nOK\n")


def remove_them_all(server, before):
    assume(server, "yard none", "press none", "packing none")
    for request, reply in before.items():
        server.expect(request, reply)


def run_cases(server):
    weeks.run_cases(server)
    requests = ["JOB setter 2024-01-08", "JOB driver 2024-01-12", "WEEK REPORT 2024-01-08"]
    before = {request: server.ask(request) for request in requests}

    set_and_remove(server)
    report_the_day(server)
    report_the_week(server)
    propose_the_yard(server)
    leave_readings_alone(server, before["JOB setter 2024-01-08"])
    cover_a_silent_meter(server)
    refuse_bad_requests(server)
    remove_them_all(server, before)


def main():
    server = Server(["press", "packing"])
    server.start()
    try:
        run_cases(server)
    finally:
        server.stop()


if __name__ == "__main__":
    main()
