#!/usr/bin/env python3
"""Compares the built server's reports on a week with a plain model, for 1,000 jobs with random patterns,
and then for jobs with the longest week, each without assumed levels and with them. Levels are whole
exchange rates from the limit, so the model's doses are exact, and many are equal."""
import math
import random
import select
import sys
import time
from collections import Counter
from datetime import date, timedelta
from fractions import Fraction

sys.dont_write_bytecode = True
from harness import Hygienist, Server, deliver, hear, rows_of, unix_time

# Days are numbered from FIRST, and minutes from its midnight. London's clocks skip from 01:00 to 02:00
# on day 3.
FIRST = date(2024, 3, 28)
MIDNIGHT = unix_time(FIRST)
JUMP = 3 * 1440 + 60
METERED = ["press", "weld", "paint", "office"]
JOBS = 1000

# The yard has no meter, paint has gaps and weld has none. The other names are as long as a name can be.
MOST_ASSUMED = {"yard": 88, "paint": 112, "weld": 94} | {f"{n:032}": 199 for n in range(97)}
assumed = {}

# slow/largest_week.sh gives every job the longest week.
BUSY_JOBS = int(sys.argv[1]) if len(sys.argv) > 1 else 200
rng = random.Random(1)


def day_text(day):
    return str(FIRST + timedelta(day))


def make_readings():
    """Maps an area and a minute to its level, seconds and status. Paint has a few faults."""
    readings = {}
    for area, levels in zip(METERED, [[88, 91], [85], [82, 85], [70]]):
        for minute in range(8 * 1440):
            is_faulty = area == "paint" and rng.random() < 0.002
            fault = rng.choice([(59, "ok"), (60, "overload")]) if is_faulty else (60, "ok")
            readings[area, minute] = (rng.choice(levels), *fault)
    return readings


def assume_only(ann, levels):
    ann.assume(*[f"{area} none" for area in assumed])
    ann.assume(*[f"{area} {level}" for area, level in levels.items()])
    assumed.clear()
    assumed.update(levels)


def below_heading(reply):
    """Checks a report's line of assumed levels, and returns its other rows up to the OK."""
    if not assumed:
        return reply[1:-1]
    assert reply[1] == "assumed " + ", ".join(f"{area} {assumed[area]}.0 dB" for area in sorted(assumed))
    return reply[2:-1]


# A shift is its start on the clock and its stints. A pattern is a list of counts and shifts.
def make_pattern():
    def make_shift():
        start, length = rng.choice([(70, 10), (360, 60), (360, 120), (1320, 120), (1320, 360)])
        areas = rng.choices(METERED + ["yard", "dock"], [9, 9, 9, 9, 1, 1], k=rng.randint(1, 4))
        return start, [(area, length) for area in areas]

    return [(rng.randint(1, 4), rng.choice([None, make_shift()])) for _ in range(rng.randint(1, 4))]


def pattern_text(pattern):
    def part_text(count, shift):
        words = [f"{count}x"] if count > 1 else []
        if shift is None:
            return " ".join(words + ["off"])
        clock, stints = shift
        words.append(f"{clock // 60:02}:{clock % 60:02}")
        for area, length in stints:
            clock += length
            words += [area, f"{clock // 60 % 24:02}:{clock % 60:02}"]
        return " ".join(words)

    return " / ".join(part_text(*part) for part in pattern)


def places(rotas):
    """Maps each day of the week that has a shift to the area and number of each of its minutes."""
    week = {}
    for day in range(7):
        begun = max((start for start in rotas if start <= day), default=None)
        if begun is None:
            continue
        cycle = [shift for count, shift in rotas[begun] for _ in range(count)]
        if shift := cycle[(day - begun) % len(cycle)]:
            start, stints = shift
            areas = [area for area, length in stints for _ in range(length)]
            week[day] = [
                (area, clock if clock < JUMP else clock - 60)
                for clock, area in enumerate(areas, day * 1440 + start)
                if not JUMP <= clock < JUMP + 60
            ]
    return week


class Figures:
    """Those of some shifts, over a period of that many working days."""

    def __init__(self, shifts, days):
        self.days = days
        self.minutes = [place for shift in shifts for place in shift]
        heard = Counter(READINGS.get(place, (85, 0, "ok")) for place in self.minutes)
        allowed = lambda level: 8 * 3600 / Fraction(2) ** ((level - 85) // 3)
        self.dose = sum(n * seconds / allowed(level) for (level, seconds, _), n in heard.items()) / days
        silent = Counter()
        for area, minute in self.minutes:
            if area in assumed:
                silent[area] += 60 - READINGS.get((area, minute), (85, 0, "ok"))[1]
        self.dose += Fraction(sum(n / allowed(assumed[area]) for area, n in silent.items()), days)
        gaps = sum(n for (_, seconds, _), n in heard.items() if seconds < 60)
        overloads = sum(n for (_, _, status), n in heard.items() if status == "overload")
        self.counts = f"{len(self.minutes) - gaps} {gaps} {overloads}"
        self.is_skipped = not all(shifts)
        self.mark = ">=" if gaps or overloads or self.is_skipped else ""
        self.verdict = "over" if self.dose > 1 else "unknown" if self.mark else "within"
        self.tenths = math.ceil(self.dose * 1000)

    def cells(self):
        level = f"{self.mark}{85 + 3 * math.log2(self.dose):.1f}" if self.dose else "-"
        return f"{self.mark}{self.tenths / 10}% {level} {self.counts}"

    def areas(self):
        """Each area's name, share and figures, the loudest first."""
        visited = {}
        for place in self.minutes:
            visited.setdefault(place[0], []).append(place)
        own = [(area, Figures([minutes], self.days)) for area, minutes in visited.items()]
        share = lambda part: f"{float(100 * part.dose / self.dose):.1f}%" if self.dose else "-"
        return [(area, share(part), part) for area, part in sorted(own, key=lambda it: -it[1].dose)]

    def main_source(self):
        return " ".join(self.areas()[0][:2]) if self.dose else "- -"


def report_row(week):
    """Returns the row's rank, and all of it but the job's name."""
    days = {day: Figures([shift], 1) for day, shift in week.items()}
    whole = Figures(week.values(), 5)
    worst = day_text(max(days, key=lambda day: days[day].dose)) if whole.dose else "-"
    days_over = sum(day.dose > 1 for day in days.values())
    rank = (["over", "unknown", "within"].index(whole.verdict), -whole.dose)
    return rank, f"{whole.verdict} {worst} {whole.main_source()} {whole.cells()} {len(days)} {days_over}"


def tables(week):
    rows = ["date verdict main_source share dose 8h_dB measured unmeasured overloaded"]
    for day, shift in week.items():
        figures = Figures([shift], 1)
        rows.append(f"{day_text(day)} {figures.verdict} {figures.main_source()} {figures.cells()}")
    whole = Figures(week.values(), 5)
    rows += [f"verdict {whole.verdict}", "area share dose 40h_dB measured unmeasured overloaded"]
    rows += [f"{area} {share} {part.cells()}" for area, share, part in whole.areas()]
    return rows + [f"TOTAL {whole.cells()}"]


def change(current, proposed):
    before, after = Figures(current.values(), 5), Figures(proposed.values(), 5)
    if before.is_skipped or after.is_skipped:
        return "change unknown, since the clocks skip a whole shift"
    if before.mark or after.mark:
        return "change unknown, since some minutes are unmeasured or overloaded"
    return f"change {(after.tenths - before.tenths) / 10:+}% of a full dose"


def expect_rows(ann, request, expected):
    if expected is None:
        ann.expect_refusal(request, "no_shift")
    else:
        rows = ann.rows(request)
        assert below_heading(rows) == expected, (request, rows, expected)


def check_job(ann, job, week, pattern):
    proposed, text = places({0: pattern}), pattern_text(pattern)
    expect_rows(ann, f"WEEK JOB {job} {FIRST}", tables(week) if week else None)
    compared = None
    if week and proposed:
        compared = ["current", *tables(week), f"proposed {text}", *tables(proposed), change(week, proposed)]
    expect_rows(ann, f"WEEK WHATIF {job} {FIRST} {text}", compared)


def check_random_patterns(ann):
    weeks, proposals = {}, {}
    for number in range(JOBS):
        job = f"job{number}"
        rotas = {day: make_pattern() for day in rng.sample(range(-20, 9), rng.randint(1, 3))}
        for day, pattern in rotas.items():
            ann.expect(f"ROTA {job} {day_text(day)} {pattern_text(pattern)}")
        weeks[job] = places(rotas)
        if number < 300:
            proposals[job] = make_pattern()

    for levels in [{}, MOST_ASSUMED]:
        assume_only(ann, levels)
        for job, pattern in proposals.items():
            check_job(ann, job, weeks[job], pattern)
        check_report(ann, weeks)


def check_report(ann, weeks):
    expected = [(*report_row(week), job) for job, week in sorted(weeks.items()) if week]
    expected = [f"{job} {row}" for _, row, job in sorted(expected, key=lambda it: it[0])]
    assert {row.split()[1] for row in expected} == {"over", "unknown", "within"}
    for row, wanted in zip(below_heading(ann.rows(f"WEEK REPORT {FIRST}"))[1:], expected, strict=True):
        assert row == wanted, (row, wanted)


def check_largest_week(ann):
    """Each job works round the clock, with as many moves as fit in a line."""
    moves = [(METERED[number % 4], 4) for number in range(329)]
    pattern = [(56, (0, moves + [("weld", 1440 - 4 * len(moves))]))]
    for number in range(JOBS):
        for line in ann.rows(f"ROTAS job{number}")[:-1]:
            ann.expect(f"DROP job{number} {line.split()[0]}")
    for number in range(BUSY_JOBS):
        ann.expect(f"ROTA job{number} {FIRST} {pattern_text(pattern)}")
    week = places({0: pattern})
    for levels in [{}, MOST_ASSUMED]:
        assume_only(ann, levels)
        check_job(ann, "job0", week, pattern)
        check_long_report(ann, week)


def check_long_report(ann, week):
    began = time.monotonic()
    ann.send(f"WEEK REPORT {FIRST}")
    time.sleep(0.05)
    hear("press", [MIDNIGHT - 60], 90)
    confirmed = time.monotonic() - began
    assert not select.select([ann.socket], [], [], 0)[0], "the reading waited for the report"
    rows = [row.split(maxsplit=1)[1] for row in below_heading(rows_of(ann.reply()))[1:]]
    finished = time.monotonic() - began
    print(f"a reading was confirmed {confirmed:.2f} s into a report that took {finished:.1f} s")
    assert rows == [report_row(week)[1]] * BUSY_JOBS


READINGS = make_readings()


def main():
    with Server(METERED):
        ann = Hygienist(timeout=300)
        ann.expect("LIMIT 85 3")
        deliver([
            (area, MIDNIGHT + 60 * minute, seconds, level, status)
            for (area, minute), (level, seconds, status) in READINGS.items()
        ])
        check_random_patterns(ann)
        check_largest_week(ann)


main()
