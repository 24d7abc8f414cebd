#!/usr/bin/env python3
"""Runs the built server on real sockets at its largest sizes, and compares its report with a plain
model. Readings are shuffled, repeated and overlapped, and the server is killed before it reports."""
import random
import sys
import time

sys.dont_write_bytecode = True
from harness import DAY, Hygienist, Server, deliver, hear, rows_of, unix_time

MIDNIGHT = unix_time("2024-01-08")
LIMIT, EXCHANGE_RATE = 87.0, 4.0
AREAS = [f"a{n}" for n in range(12)]
MAX_JOBS, MAX_ROTAS, MAX_LINE = 1000, 4000, 4096
rng = random.Random(1)


def make_readings():
    """A day in each area. The first has a few gaps, and the second a few overloads."""
    readings = []
    for number, area in enumerate(AREAS):
        start = 0
        while start < DAY:
            seconds = rng.choice([60, 60, rng.randint(1, 60)])
            is_faulty = rng.random() < 0.005
            status = "overload" if is_faulty and number == 1 else "ok"
            level = round(rng.uniform(60, 75 + 1.5 * number), 1)
            if not (is_faulty and number == 0):
                readings.append((area, MIDNIGHT + start, seconds, level, status))
            start += seconds
    readings += rng.sample(readings, 1000)
    readings += [(a, s + 7, n, 80.0, "ok") for a, s, n, _, _ in rng.sample(readings, 1000)]
    rng.shuffle(readings)
    return readings


def model_minutes(readings):
    """Maps an area and a minute to its percentage of a dose, and whether it's whole and overloaded."""
    loudest, overloads = {}, set()
    for area, start, seconds, level, status in readings:
        for second in range(start - MIDNIGHT, start - MIDNIGHT + seconds):
            loudest[area, second] = max(level, loudest.get((area, second), level))
            if status == "overload":
                overloads.add((area, second // 60))
    minutes = {}
    for area in AREAS:
        for minute in range(1440):
            seconds = [(area, minute * 60 + second) for second in range(60)]
            levels = [loudest[second] for second in seconds if second in loudest]
            allowed = [8 * 3600 / 2 ** ((level - LIMIT) / EXCHANGE_RATE) for level in levels]
            percent = sum(100 / seconds_allowed for seconds_allowed in allowed)
            minutes[area, minute] = (percent, len(levels) == 60, (area, minute) in overloads)
    return minutes


def make_shift(stints):
    """Returns a shift of 24 hours as it's written, and its area for each minute."""
    times = [0] + sorted(rng.sample(range(1, 1440), stints - 1)) + [1440]
    words, places = ["00:00"], []
    for start, end in zip(times, times[1:]):
        area = rng.choice(AREAS)
        words += [area, f"{end // 60 % 24:02}:{end % 60:02}"]
        places += [area] * (end - start)
    return " ".join(words), places


def check_row(row, places, minutes):
    _, verdict, main_source, _, dose, _, measured, unmeasured, overloaded = row
    heard = [minutes[area, minute] for minute, area in enumerate(places)]
    by_area = dict.fromkeys(places, 0)
    for area, (percent, _, _) in zip(places, heard):
        by_area[area] += percent
    percent = sum(by_area.values())
    gaps = sum(not is_whole for _, is_whole, _ in heard)
    overloads = sum(is_overloaded for _, _, is_overloaded in heard)

    assert [int(measured), int(unmeasured), int(overloaded)] == [1440 - gaps, gaps, overloads], row
    assert percent <= float(dose.strip(">=%")) < percent + 0.10001, (row, percent)
    assert main_source == max(by_area, key=by_area.get), row
    assert verdict == ("over" if percent > 100 else "unknown" if gaps or overloads else "within"), row


def main():
    readings = make_readings()
    shifts = {f"job{n}": make_shift(rng.choice([1, 2, 5, 400])) for n in range(MAX_JOBS)}
    with Server(AREAS, zone="UTC") as server:
        began = time.monotonic()
        deliver(readings)
        print(f"{len(readings)} readings took {time.monotonic() - began:.1f} s")

        ann = Hygienist(timeout=120)
        ann.expect(f"LIMIT {LIMIT} {EXCHANGE_RATE}")
        for job, (words, _) in shifts.items():
            ann.expect(f"ROTA {job} 2024-01-08 {words}")
        ann.expect_refusal("ROTA extra 2024-01-08 off", "full")
        longest, _ = make_shift(430)
        for year in range(3000, 3000 + MAX_ROTAS - 1):
            ann.expect(f"ROTA job0 {year}-01-01 {longest}".ljust(MAX_LINE))
        ann.expect_refusal("ROTA job0 9000-01-01 off", "full")

        server.crash_and_restart(ann)
        assert len(ann.rows("ROTAS job0")[:-1]) == MAX_ROTAS
        assert ann.rows(f"WHATIF job0 2024-01-08 {longest}")[-2].startswith("change ")

        began = time.monotonic()
        ann.send("REPORT 2024-01-08")
        hear(AREAS[0], [MIDNIGHT + 2 * DAY], 90.0)
        print(f"a reading during the report took {time.monotonic() - began:.2f} s")
        rows = [row.split() for row in rows_of(ann.reply())[2:-1]]
        print(f"the report took {time.monotonic() - began:.1f} s")

        minutes = model_minutes(readings)
        assert sorted(row[0] for row in rows) == sorted(shifts)
        assert {row[1] for row in rows} == {"over", "unknown", "within"}
        for row in rows:
            check_row(row, shifts[row[0]][1], minutes)

        server.process.terminate()
        assert server.process.wait(10) == 0


main()
