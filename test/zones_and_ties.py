#!/usr/bin/env python3
"""Checks worked examples of time zones, very quiet and very loud areas, a dose of exactly 100% and equal
doses, on the built server. Each step goes on from the one before."""
import sys

sys.dont_write_bytecode = True
from harness import Hygienist, Server, hear, minutes_on, unix_time


def name_the_zone(server, ann):
    hear("press", minutes_on("2024-07-08", "06:00", "07:00", "+01:00"), 97)
    hear("press", minutes_on("2024-07-08", "07:00", "15:00", "+01:00"), 80)
    ann.expect("ROTA fitter 2024-07-08 06:00 press 14:00")
    for zone, figures in [
        ("Europe/London", ["verdict over", "TOTAL 227.6% 88.6 480 0 0"]),
        ("GMT", ["verdict within", "TOTAL 31.5% 80.0 480 0 0"]),
        ("Europe/London", ["verdict over", "TOTAL 227.6% 88.6 480 0 0"]),
    ]:
        server.zone = zone
        server.crash_and_restart(ann)
        assert ann.verdicts_and_totals("JOB fitter 2024-07-08") == figures
        ann.expect("LIMIT", "limit 85.0 dB for 8 hours, exchange rate 3.0 dB\nOK\n")
        day = f"2024-07-08, limit 85.0 dB for 8 hours, exchange rate 3.0 dB, times in {zone}"
        week = f"2024-07-08 to 2024-07-14, limit 85.0 dB for 40 hours, exchange rate 3.0 dB, times in {zone}"
        for request in ["REPORT 2024-07-08", "JOB fitter 2024-07-08", "WHATIF fitter 2024-07-08 06:00 press 07:00"]:
            headings = [ann.ask(prefix + request).splitlines()[0] for prefix in ["", "WEEK "]]
            assert headings == [day, week], headings


def rank_quiet_areas(ann):
    hear("press", minutes_on("2024-02-08", "06:00", "07:00"), 60)
    hear("packing", minutes_on("2024-02-08", "07:00", "14:00"), 40)
    ann.expect("LIMIT 120 2")
    ann.expect("ROTA clerk 2024-02-08 06:00 press 07:00 packing 14:00")
    rows = ann.rows("JOB clerk 2024-02-08")
    assert rows[2] == "verdict within" and rows[4:-1] == [
        "press 99.3% 0.1% 54.0 60 0 0",
        "packing 0.7% 0.1% 39.6 420 0 0",
        "TOTAL 0.1% 54.0 480 0 0",
    ], rows


def report_the_quietest_and_the_loudest(ann):
    ann.expect("ROTA guard 2024-02-05 06:00 yard 06:00")
    ann.assume("yard 0")
    rows = ann.verdicts_and_totals("JOB guard 2024-02-05")
    assert rows == ["verdict unknown", "TOTAL >=0.1% >=3.2 0 1440 0"], rows
    rows = ann.verdicts_and_totals("WEEK JOB guard 2024-02-05")
    assert rows == ["verdict unknown", "TOTAL >=0.1% >=4.1 0 10080 0"], rows

    ann.expect("LIMIT 60 2")
    ann.assume("yard 200")
    rows = ann.verdicts_and_totals("WEEK JOB guard 2024-02-05")
    assert rows == ["verdict over", "TOTAL >=495848480701312747438080.0% >=204.1 0 10080 0"], rows
    ann.assume("yard none")
    ann.expect("LIMIT 85 3")


def allow_exactly_a_full_dose(ann):
    for day in range(4, 9):
        date = f"2024-03-{day:02}"
        hear("press", minutes_on(date, "00:00", "07:59"), 85)
        hear("packing", minutes_on(date, "07:59", "08:00"), 82)
        hear("packing", minutes_on(date, "08:00", "16:32"), 55)
    ann.expect("ROTA minder 2024-03-04 5x 00:00 press 07:59 packing 16:32 / 2x off")
    rows = ann.verdicts_and_totals("JOB minder 2024-03-08")
    assert rows == ["verdict within", "TOTAL 100.0% 85.0 992 0 0"], rows
    row = ann.row_of("minder", "WEEK REPORT 2024-03-04")
    assert row == "minder within 2024-03-04 press 99.8% 100.0% 85.0 4960 0 0 5 0", row


def allow_no_more(ann):
    hear("packing", [unix_time("2024-03-08", "12:00")], 55.1, seconds=1)
    rows = ann.verdicts_and_totals("JOB minder 2024-03-08")
    assert rows == ["verdict over", "TOTAL 100.1% 85.0 992 0 0"], rows
    row = ann.row_of("minder", "WEEK REPORT 2024-03-04")
    assert row == "minder over 2024-03-08 press 99.8% 100.1% 85.0 4960 0 0 5 1", row


def tie_equal_doses(ann):
    ann.assume("yard 83", "canteen 80")
    ann.expect("ROTA runner 2024-04-08 06:00 yard 08:00 canteen 12:00")
    ann.expect("ROTA porter 2024-04-08 06:00 yard 10:00 / 06:00 canteen 14:00 / 5x off")
    rows = ann.rows("JOB runner 2024-04-08")
    assert rows[5:7] == ["yard 50.0% >=15.8% >=77.0 0 120 0", "canteen 50.0% >=15.8% >=77.0 0 240 0"], rows

    rows = ann.rows("REPORT 2024-04-08")
    at = rows.index("porter unknown yard 100.0% >=31.5% >=80.0 0 240 0")
    assert rows[at + 1] == "runner unknown yard 50.0% >=31.5% >=80.0 0 360 0", rows

    for job in ["porter", "runner"]:
        row = ann.row_of(job, "WEEK REPORT 2024-04-08")
        assert row.split()[2:5] == ["2024-04-08", "yard", "50.0%"], row


def main():
    with Server(["press", "packing"]) as server:
        ann = Hygienist()
        ann.expect("LIMIT 85 3")
        name_the_zone(server, ann)
        rank_quiet_areas(ann)
        report_the_quietest_and_the_loudest(ann)
        allow_exactly_a_full_dose(ann)
        allow_no_more(ann)
        tie_equal_doses(ann)


main()
