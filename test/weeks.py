#!/usr/bin/env python3
"""Checks patterns and the reports on a week against worked examples. Each step goes on from the one
before. They run on the built server, since they need more readings than a scenario test can send in
good time."""
import sys

sys.dont_write_bytecode = True
import sample_week
from harness import Hygienist, Server

HEADING = "2024-01-08 to 2024-01-14, limit 85.0 dB for 40 hours, exchange rate 3.0 dB, times in Europe/London"

WEEK_REPORT = f"""{HEADING}
job     verdict  worst_day   main_source   share     dose  40h_dB  measured  unmeasured  overloaded  shifts  days_over
loader  over     2024-01-08  press        100.0%   120.0%    85.8       720           0           0       6          0
driver  unknown  2024-01-08  packing      100.0%  >=24.4%  >=78.9      2340          60           0       5          0
setter  within   2024-01-08  press         64.0%    62.5%    83.0      2400           0           0       5          1
night   within   2024-01-11  packing      100.0%    20.0%    78.0      1920           0           0       4          0
OK
"""

SETTERS_WEEK = f"""{HEADING}
date        verdict  main_source   share    dose  8h_dB  measured  unmeasured  overloaded
2024-01-08  over     press         94.1%  212.5%   88.3       480           0           0
2024-01-09  within   packing      100.0%   25.0%   79.0       480           0           0
2024-01-10  within   packing      100.0%   25.0%   79.0       480           0           0
2024-01-11  within   packing      100.0%   25.0%   79.0       480           0           0
2024-01-12  within   packing      100.0%   25.0%   79.0       480           0           0
verdict within
area     share   dose  40h_dB  measured  unmeasured  overloaded
press    64.0%  40.0%    81.0       240           0           0
packing  36.0%  22.5%    78.5      2160           0           0
TOTAL           62.5%    83.0      2400           0           0
OK
"""


def follow_the_patterns(ann):
    ann.expect("ROTAS night", "2024-01-03 4x 22:00 packing 06:00 / 4x off\nOK\n")
    assert ann.rows("REPORT 2024-01-13")[2:] == [
        "loader within press 100.0% 100.0% 85.0 120 0 0",
        "night within packing 100.0% 25.0% 79.0 480 0 0",
        "OK",
    ]
    ann.expect_refusal("JOB night 2024-01-10", "no_shift")
    rows = ann.rows("JOB setter 2024-01-15")
    assert "verdict over" in rows and "TOTAL 212.5% 88.3 480 0 0" in rows, rows


def report_the_week(ann):
    ann.expect("WEEK REPORT 2024-01-08", WEEK_REPORT)
    ann.expect("WEEK JOB setter 2024-01-08", SETTERS_WEEK)


def propose_patterns(ann):
    rotas = ann.ask("ROTAS loader")
    day_headings = "date verdict main_source share dose 8h_dB measured unmeasured overloaded"
    area_headings = "area share dose 40h_dB measured unmeasured overloaded"
    days = [f"2024-01-{day:02} within press 100.0% 100.0% 85.0 120 0 0" for day in range(8, 14)]
    current = [HEADING, "current", day_headings, *days, "verdict over", area_headings]
    current += ["press 100.0% 120.0% 85.8 720 0 0", "TOTAL 120.0% 85.8 720 0 0"]

    assert ann.rows("WEEK WHATIF loader 2024-01-08 5x 06:00 press 08:00 / 2x off") == current + [
        "proposed 5x 06:00 press 08:00 / 2x off",
        day_headings,
        *days[:5],
        "verdict within",
        area_headings,
        "press 100.0% 100.0% 85.0 600 0 0",
        "TOTAL 100.0% 85.0 600 0 0",
        "change -20.0% of a full dose",
        "OK",
    ]
    assert ann.rows("WEEK WHATIF loader 2024-01-08 06:00 yard 08:00") == current + [
        "proposed 06:00 yard 08:00",
        day_headings,
        *[f"2024-01-{day:02} unknown - - >=0.0% - 0 120 0" for day in range(8, 15)],
        "verdict unknown",
        area_headings,
        "yard - >=0.0% - 0 840 0",
        "TOTAL >=0.0% - 0 840 0",
        "change unknown, since some minutes are unmeasured or overloaded",
        "OK",
    ]
    ann.expect("ROTAS loader", rotas)


def change_a_rota_in_midweek(server, ann):
    ann.expect("ROTA setter 2024-01-10 off")
    rows = ann.rows("WEEK JOB setter 2024-01-08")
    assert [row.split()[0] for row in rows[2:4]] == ["2024-01-08", "2024-01-09"], rows
    assert rows[4] == "verdict within" and rows[-2] == "TOTAL 47.5% 81.8 960 0 0", rows
    ann.expect_refusal("WEEK JOB setter 2024-01-10", "no_shift")

    ann.expect("DROP setter 2024-01-10")
    server.crash_and_restart(ann)
    report_the_week(ann)


def overload_after_the_last_midnight(ann):
    sample_week.overload_the_last_night()
    rows = ann.rows("WEEK REPORT 2024-01-08")[2:-1]
    assert [row.split()[0] for row in rows] == ["loader", "driver", "night", "setter"], rows
    assert rows[2] == "night unknown 2024-01-11 packing 100.0% >=20.0% >=78.0 1920 0 1 4 0", rows


def refuse_bad_patterns(ann):
    before = ann.ask("JOBS"), ann.ask("ROTAS setter")
    for job in ["setter", "spare"]:
        for pattern in ["0x off", "57x off", "50x off / 7x 06:00 press 14:00", "off /", "off / / off"]:
            ann.expect_refusal(f"ROTA {job} 2024-01-08 {pattern}", "pattern")
        ann.expect_refusal(f"ROTA {job} 2024-01-08 off / 06:00 press", "shift")
    assert (ann.ask("JOBS"), ann.ask("ROTAS setter")) == before

    sample_week.add_a_spare_job(ann)
    ann.expect("ROTAS spare", "2024-01-08 06:00 press 14:00 / 55x off\nOK\n")


def refuse_bad_weeks(ann):
    ann.expect_refusal("WEEK WHATIF loader 2024-01-08 7x off / 06:00 press 08:00", "no_shift")
    ann.expect_refusal("WEEK REPORT 9999-12-26", "far")
    ann.expect_refusal("WEEK", "arguments")
    ann.expect_refusal("WEEK JOBS", "arguments")
    ann.expect("JOBS", "driver\nloader\nnight\nsetter\nspare\nOK\n")


def main():
    with Server(sample_week.AREAS) as server:
        ann = Hygienist()
        sample_week.set_up(ann)
        follow_the_patterns(ann)
        report_the_week(ann)
        propose_patterns(ann)
        change_a_rota_in_midweek(server, ann)
        overload_after_the_last_midnight(ann)
        refuse_bad_patterns(ann)
        refuse_bad_weeks(ann)


main()
