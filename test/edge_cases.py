#!/usr/bin/env python3
"""Checks worked examples of unusual shifts, datagrams and requests, on the built server. Each step goes
on from the one before."""
import select
import sys

sys.dont_write_bytecode = True
from harness import Hygienist, Server, hear, meter_socket, minutes_from, minutes_on, token, unix_time

NO_CHANGE = "change +0.0% of a full dose"
TESTERS_DAY = ["verdict within", "TOTAL 44.5% 81.5 1 0 0"]


def work_while_the_clocks_go_back(ann):
    night = minutes_from(unix_time("2024-10-26", "21:00"), hours=9)
    hear("press", night, 85)
    hear("packing", night, 82)
    ann.expect("ROTA stoker 2024-10-26 22:00 press 06:00 / 6x off")
    rows = ann.verdicts_and_totals("JOB stoker 2024-10-26")
    assert rows == ["verdict over", "TOTAL 112.5% 85.5 540 0 0"], rows

    rows = ann.rows("WHATIF stoker 2024-10-26 22:00 press 01:30 packing 06:00")
    assert rows[-7:-1] == [
        "verdict within",
        "area share dose 8h_dB measured unmeasured overloaded",
        "press 56.0% 43.8% 81.4 210 0 0",
        "packing 44.0% 34.4% 80.4 330 0 0",
        "TOTAL 78.2% 83.9 540 0 0",
        "change -34.3% of a full dose",
    ], rows


def propose_the_same_shift(ann):
    assert ann.rows("WHATIF stoker 2024-10-26 22:00 press 06:00")[-2] == NO_CHANGE
    rows = ann.verdicts_and_totals("WEEK WHATIF stoker 2024-10-26 22:00 press 06:00 / 6x off")
    assert rows == ["verdict within", "TOTAL 22.5% 78.5 540 0 0"] * 2 + [NO_CHANGE], rows


def take_a_break_for_an_unmetered_area(ann):
    hear("press", minutes_on("2024-11-04", "06:00", "20:00"), 84)
    ann.expect("ROTA cleaner 2024-11-04 06:00 press 10:00 off 16:00 press 20:00")
    rows = ann.rows("JOB cleaner 2024-11-04")
    assert rows[2] == "verdict unknown" and rows[4:-1] == [
        "press 100.0% 79.4% 84.0 480 0 0",
        "off 0.0% >=0.0% - 0 360 0",
        "TOTAL >=79.4% >=84.0 480 360 0",
    ], rows


def judge_two_shifts_in_24_hours_apart(ann):
    hear("packing", minutes_from(unix_time("2024-11-11", "22:00"), hours=24), 84)
    ann.expect("ROTA relief 2024-11-11 22:00 packing 06:00 / 14:00 packing 22:00 / 5x off")
    rows = ann.rows("WEEK JOB relief 2024-11-11")
    assert rows[2:5] == [
        "2024-11-11 within packing 100.0% 79.4% 84.0 480 0 0",
        "2024-11-12 within packing 100.0% 79.4% 84.0 480 0 0",
        "verdict within",
    ], rows
    assert rows[-2] == "TOTAL 31.8% 80.0 960 0 0", rows
    row = ann.row_of("relief", "WEEK REPORT 2024-11-11")
    assert row == "relief within 2024-11-11 packing 100.0% 31.8% 80.0 960 0 0 2 0", row


def count_two_tokens_as_one_meter(server, ann):
    server.meters.append(("press", token("spare")))
    server.crash_and_restart(ann)
    with meter_socket() as meter:
        for name, span, level in [("press", "1731909600 40", 109), ("spare", "1731909620 40", 106)]:
            meter.send(f"{token(name)} {span} {level} ok".encode())
            assert meter.recv(512) == f"OK {span}\n".encode()
    ann.expect("ROTA tester 2024-11-18 06:00 press 06:01")
    assert ann.verdicts_and_totals("JOB tester 2024-11-18") == TESTERS_DAY


def ignore_an_oversized_datagram(ann):
    with meter_socket() as meter:
        meter.send(f"{token('press')} 1731909600 60 100 ok".ljust(512).encode())
        assert meter.recv(512) == b"OK 1731909600 60\n"
        meter.send(f"{token('press')} 1731909600 60 130 ok".ljust(513).encode())
        assert not select.select([meter], [], [], 1)[0], "it got a reply"
    assert ann.verdicts_and_totals("JOB tester 2024-11-18") == TESTERS_DAY


def explain_refusals(ann):
    for request, refusal in {
        "JOB relief 2024-11-13": "no_shift: that job has no shift that begins on that date",
        "WEEK JOB relief 2024-11-04": "no_shift: that job or proposal has no shift that begins in that week",
        "WHATIF tester 9999-12-31 22:00 press 06:00": "far: that shift would end after the year 9999",
        "WEEK JOB nobody 9999-12-26": "far: that week would end after the year 9999",
    }.items():
        ann.expect(request, f"ERR {refusal}\n")
    ann.expect_refusal("ROTA tester 2024-11-18 57x off / 06:00 Press 07:00", "pattern")
    ann.expect_refusal("ROTA tester 2024-11-18 06:00 Press 07:00 / 57x off", "name")


def read_odd_lines(ann):
    ann.assume("dock 85.50")
    ann.expect("ASSUME", "dock 85.5\nOK\n")
    ann.expect("LIMIT\r", "limit 85.0 dB for 8 hours, exchange rate 3.0 dB\nOK\n")
    ann.send("")
    assert list(ann.replies()) == ["ERR unknown: there's no such command\n"]


def main():
    with Server(["press", "packing"]) as server:
        ann = Hygienist()
        ann.expect("LIMIT 85 3")
        work_while_the_clocks_go_back(ann)
        propose_the_same_shift(ann)
        take_a_break_for_an_unmetered_area(ann)
        judge_two_shifts_in_24_hours_apart(ann)
        count_two_tokens_as_one_meter(server, ann)
        ignore_an_oversized_datagram(ann)
        explain_refusals(ann)
        read_odd_lines(ann)


main()
