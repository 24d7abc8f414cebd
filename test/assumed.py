#!/usr/bin/env python3
"""Checks assumed levels against worked examples, on the built server. Each step goes on from the one
before."""
import sys

sys.dont_write_bytecode = True
import sample_week
from harness import Hygienist, Server, hear, unix_time


def set_and_remove(ann):
    ann.expect("ASSUME", "OK\n")
    ann.assume("yard 94", "dock 100.5")
    ann.expect("ASSUME", "dock 100.5\nyard 94.0\nOK\n")
    ann.assume("dock none")
    ann.expect_refusal("ASSUME dock none", "missing")


def report_the_day(ann):
    assert ann.rows("JOB driver 2024-01-12")[1:] == [
        "assumed yard 94.0 dB",
        "rota 06:00 packing 13:00 yard 14:00",
        "verdict over",
        "area share dose 8h_dB measured unmeasured overloaded",
        "yard 82.1% >=100.0% >=85.0 0 60 0",
        "packing 17.9% 21.9% 78.4 420 0 0",
        "TOTAL >=121.9% >=85.9 420 60 0",
        "OK",
    ]
    assert ann.rows("REPORT 2024-01-12")[3] == "driver over yard 82.1% >=121.9% >=85.9 420 60 0"


def report_the_week(ann):
    ann.assume("yard 103")
    assert ann.rows("WEEK REPORT 2024-01-08")[3:5] == [
        "driver over 2024-01-12 yard 86.8% >=184.4% >=87.6 2340 60 0 5 1",
        "loader over 2024-01-08 press 100.0% 120.0% 85.8 720 0 0 6 0",
    ]


def propose_the_yard(ann):
    no_figure = "change unknown, since some minutes are unmeasured or overloaded"
    assert ann.verdicts_and_totals("WHATIF loader 2024-01-08 06:00 yard 08:00") == [
        "verdict within",
        "TOTAL 100.0% 85.0 120 0 0",
        "verdict over",
        "TOTAL >=1600.0% >=97.0 0 120 0",
        no_figure,
    ]
    rows = ann.verdicts_and_totals("WEEK WHATIF loader 2024-01-08 06:00 yard 08:00 / 6x off")
    assert rows[2:] == ["verdict over", "TOTAL >=320.0% >=90.0 0 120 0", no_figure], rows


def leave_readings_alone(ann, before):
    ann.assume("press 94", "packing 60")
    lines = ann.ask("JOB setter 2024-01-08").splitlines(keepends=True)
    assert lines.pop(1) == "assumed packing 60.0 dB, press 94.0 dB, yard 103.0 dB\n"
    assert "".join(lines) == before
    rows = ann.verdicts_and_totals("JOB setter 2024-01-08")
    assert rows == ["verdict over", "TOTAL 212.5% 88.3 480 0 0"], rows


def cover_a_silent_meter(server, ann):
    request = "JOB loader 2024-01-16"
    assert ann.verdicts_and_totals(request) == ["verdict over", "TOTAL >=200.0% >=88.0 0 120 0"]
    hear("press", [unix_time("2024-01-16", "06:00")], 91, seconds=30)
    assert ann.verdicts_and_totals(request) == ["verdict over", "TOTAL >=199.6% >=88.0 0 120 0"]

    before = ann.ask(request), ann.ask("ASSUME")
    server.crash_and_restart(ann)
    assert (ann.ask(request), ann.ask("ASSUME")) == before


def refuse_bad_requests(ann):
    for level in ["200.1", "85.25", "loud"]:
        ann.expect_refusal(f"ASSUME yard {level}", "level")
    ann.expect_refusal("ASSUME Yard 85", "name")
    ann.expect_refusal("ASSUME yard", "arguments")
    ann.expect("ASSUME", "packing 60.0\npress 94.0\nyard 103.0\nOK\n")


def remove_them_all(ann, before):
    ann.assume("yard none", "press none", "packing none")
    for request, reply in before.items():
        ann.expect(request, reply)


def main():
    with Server(sample_week.AREAS) as server:
        ann = Hygienist()
        sample_week.set_up(ann)
        sample_week.overload_the_last_night()
        sample_week.add_a_spare_job(ann)
        requests = ["JOB setter 2024-01-08", "JOB driver 2024-01-12", "WEEK REPORT 2024-01-08"]
        before = {request: ann.ask(request) for request in requests}

        set_and_remove(ann)
        report_the_day(ann)
        report_the_week(ann)
        propose_the_yard(ann)
        leave_readings_alone(ann, before["JOB setter 2024-01-08"])
        cover_a_silent_meter(server, ann)
        refuse_bad_requests(ann)
        remove_them_all(ann, before)


main()
