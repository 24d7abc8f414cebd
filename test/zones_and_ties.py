#!/usr/bin/env python3
"""Runs the owner's cases for zones, quiet areas, exactly 100% and ties on the built server. They go on
from those for assumed levels."""
import sys
from datetime import datetime

sys.dont_write_bytecode = True
import assumed
from assumed import assume, verdicts_and_totals
from weeks import Server, hear


def minutes(date, start, end, offset="+00:00"):
    """The start of each minute between two times of day."""
    first, last = (int(datetime.fromisoformat(f"{date}T{at}{offset}").timestamp()) for at in (start, end))
    return range(first, last, 60)


def name_the_zone(server):
    hear("press", minutes("2024-07-08", "06:00", "07:00", "+01:00"), 60, "97 ok")
    hear("press", minutes("2024-07-08", "07:00", "15:00", "+01:00"), 60, "80 ok")
    server.expect("ROTA fitter 2024-07-08 06:00 press 14:00", "OK\n")
    for zone, figures in [
        ("Europe/London", ["verdict over", "TOTAL 227.6% 88.6 480 0 0"]),
        ("GMT", ["verdict within", "TOTAL 31.5% 80.0 480 0 0"]),
        ("Europe/London", ["verdict over", "TOTAL 227.6% 88.6 480 0 0"]),
    ]:
        server.stop()
        server.start(zone)
        assert verdicts_and_totals(server, "JOB fitter 2024-07-08") == figures
        server.expect("LIMIT", "limit 85.0 dB for 8 hours, exchange rate 3.0 dB\nOK\n")
        day = f"2024-07-08, limit 85.0 dB for 8 hours, exchange rate 3.0 dB, times in {zone}"
        week = f"2024-07-08 to 2024-07-14, limit 85.0 dB for 40 hours, exchange rate 3.0 dB, times in {zone}"
        for request in ["REPORT 2024-07-08", "JOB fitter 2024-07-08", "WHATIF fitter 2024-07-08 06:00 press 07:00"]:
            headings = [server.ask(prefix + request).splitlines()[0] for prefix in ["", "WEEK "]]
            assert headings == [day, week], headings


def rank_quiet_areas(server):
    hear("press", minutes("2024-02-08", "06:00", "07:00"), 60, "60 ok")
    hear("packing", minutes("2024-02-08", "07:00", "14:00"), 60, "40 ok")
    server.expect("LIMIT 120 2", "OK\n")
    server.expect("ROTA clerk 2024-02-08 06:00 press 07:00 packing 14:00", "OK\n")
    rows = server.rows("JOB clerk 2024-02-08")
    assert rows[2] == "verdict within" and rows[4:-1] == [
        "press 99.3% 0.1% 54.0 60 0 0",
        "packing 0.7% 0.1% 39.6 420 0 0",
        "TOTAL 0.1% 54.0 480 0 0",
    ], rows


def report_the_quietest_and_the_loudest(server):
    server.expect("ROTA guard 2024-02-05 06:00 yard 06:00", "OK\n")
    assume(server, "yard 0")
    rows = verdicts_and_totals(server, "JOB guard 2024-02-05")
    assert rows == ["verdict unknown", "TOTAL >=0.1% >=3.2 0 1440 0"], rows
    rows = verdicts_and_totals(server, "WEEK JOB guard 2024-02-05")
    assert rows == ["verdict unknown", "TOTAL >=0.1% >=4.1 0 10080 0"], rows

    server.expect("LIMIT 60 2", "OK\n")
    assume(server, "yard 200")
    rows = verdicts_and_totals(server, "WEEK JOB guard 2024-02-05")
    assert rows == ["verdict over", "TOTAL >=495848480701312747438080.0% >=204.1 0 10080 0"], rows
    assume(server, "yard none")
    server.expect("LIMIT 85 3", "OK\n")


def row_of(job, rows):
    return next(row for row in rows if row.startswith(f"{job} "))


def allow_exactly_a_full_dose(server):
    for day in range(4, 9):
        date = f"2024-03-{day:02}"
        hear("press", minutes(date, "00:00", "07:59"), 60, "85 ok")
        hear("packing", minutes(date, "07:59", "08:00"), 60, "82 ok")
        hear("packing", minutes(date, "08:00", "16:32"), 60, "55 ok")
    server.expect("ROTA minder 2024-03-04 5x 00:00 press 07:59 packing 16:32 / 2x off", "OK\n")
    rows = verdicts_and_totals(server, "JOB minder 2024-03-08")
    assert rows == ["verdict within", "TOTAL 100.0% 85.0 992 0 0"], rows
    row = row_of("minder", server.rows("WEEK REPORT 2024-03-04"))
    assert row == "minder within 2024-03-04 press 99.8% 100.0% 85.0 4960 0 0 5 0", row


def allow_no_more(server):
    hear("packing", minutes("2024-03-08", "12:00", "12:01"), 1, "55.1 ok")
    rows = verdicts_and_totals(server, "JOB minder 2024-03-08")
    assert rows == ["verdict over", "TOTAL 100.1% 85.0 992 0 0"], rows
    row = row_of("minder", server.rows("WEEK REPORT 2024-03-04"))
    assert row == "minder over 2024-03-08 press 99.8% 100.1% 85.0 4960 0 0 5 1", row


def tie_equal_doses(server):
    assume(server, "yard 83", "canteen 80")
    server.expect("ROTA runner 2024-04-08 06:00 yard 08:00 canteen 12:00", "OK\n")
    server.expect("ROTA porter 2024-04-08 06:00 yard 10:00 / 06:00 canteen 14:00 / 5x off", "OK\n")
    rows = server.rows("JOB runner 2024-04-08")
    assert rows[5:7] == ["yard 50.0% >=15.8% >=77.0 0 120 0", "canteen 50.0% >=15.8% >=77.0 0 240 0"], rows

    rows = server.rows("REPORT 2024-04-08")
    at = rows.index("porter unknown yard 100.0% >=31.5% >=80.0 0 240 0")
    assert rows[at + 1] == "runner unknown yard 50.0% >=31.5% >=80.0 0 360 0", rows

    rows = server.rows("WEEK REPORT 2024-04-08")
    for job in ["porter", "runner"]:
        assert row_of(job, rows).split()[2:5] == ["2024-04-08", "yard", "50.0%"], rows


def main():
    server = Server(["press", "packing"])
    server.start()
    try:
        assumed.run_cases(server)
        name_the_zone(server)
        rank_quiet_areas(server)
        report_the_quietest_and_the_loudest(server)
        allow_exactly_a_full_dose(server)
        allow_no_more(server)
        tie_equal_doses(server)
    finally:
        server.stop()


main()
