#!/usr/bin/env python3
"""Runs the built server on real sockets at its largest sizes, and compares its report with a plain
model. Readings are shuffled, repeated and overlapped, and the server is killed before it reports."""
import calendar
import os
import random
import socket
import subprocess
import time

PORT = int(os.environ["PORT"])
MIDNIGHT = calendar.timegm((2024, 1, 8, 0, 0, 0))
DAY = 24 * 60 * 60
LIMIT, EXCHANGE_RATE = 87.0, 4.0
AREAS = [f"a{n}" for n in range(12)]
MAX_JOBS, MAX_ROTAS, MAX_LINE = 1000, 4000, 4096
rng = random.Random(1)


def token(name):
    return f"{name}-0123456789abcdef"


def start_server():
    meters = ",".join(f"{area}:{token(area)}" for area in AREAS)
    address = f"127.0.0.1:{PORT}"
    server = subprocess.Popen(
        [os.environ["PROGRAM"], "--listen", address, "--meters", address, "--zone", "UTC"],
        env={**os.environ, "HYGIENISTS": f"ann:{token('ann')}", "METERS": meters},
        stdout=subprocess.PIPE,
    )
    assert server.stdout.readline().startswith(b"listening")
    return server


class Hygienist:
    def __init__(self):
        self.stream = socket.create_connection(("127.0.0.1", PORT), timeout=120).makefile("rw")
        self.ask(f"AUTH {token('ann')}")

    def send(self, request):
        print(request, file=self.stream, flush=True)

    def reply(self, ending="OK"):
        lines = []
        for line in self.stream:
            if line.startswith(("OK", "ERR")):
                assert line.startswith(ending), line
                return lines
            lines.append(line.split())
        raise AssertionError("the server hung up")

    def ask(self, request, ending="OK"):
        self.send(request)
        return self.reply(ending)


def deliver(readings):
    """Sends readings in batches, and repeats each until it's confirmed."""
    for at in range(0, len(readings), 100):
        waiting = {}
        # A socket for each reading tells apart the replies to those that cover the same seconds.
        for area, start, seconds, level, status in readings[at : at + 100]:
            meter = socket.socket(type=socket.SOCK_DGRAM)
            meter.settimeout(2)
            meter.connect(("127.0.0.1", PORT))
            datagram = f"{token(area)} {MIDNIGHT + start} {seconds} {level} {status}".encode()
            meter.send(datagram)
            waiting[meter] = (datagram, f"OK {MIDNIGHT + start} {seconds}\n".encode())
        for meter, (datagram, confirmation) in waiting.items():
            with meter:
                assert wait_for_reply(meter, datagram) == confirmation


def wait_for_reply(meter, datagram):
    for _ in range(30):
        try:
            return meter.recv(512)
        except socket.timeout:
            meter.send(datagram)
    raise AssertionError("a reading was never confirmed")


def make_readings():
    """A day in each area. The first has a few gaps, and the second a few overloads."""
    readings = []
    for number, area in enumerate(AREAS):
        start = 0
        while start < DAY:
            seconds = rng.choice([60, 60, rng.randint(1, 60)])
            is_faulty = rng.random() < 0.005
            status = "overload" if is_faulty and number == 1 else "ok"
            level = round(rng.uniform(60, 75 + 1.5 * number), 1)
            if not (is_faulty and number == 0):
                readings.append((area, start, seconds, level, status))
            start += seconds
    readings += rng.sample(readings, 1000)
    readings += [(a, s + 7, n, 80.0, "ok") for a, s, n, _, _ in rng.sample(readings, 1000)]
    rng.shuffle(readings)
    return readings


def model_minutes(readings):
    """Maps an area and a minute to its percentage of a dose, and whether it's whole and overloaded."""
    loudest, overloads = {}, set()
    for area, start, seconds, level, status in readings:
        for second in range(start, start + seconds):
            loudest[area, second] = max(level, loudest.get((area, second), level))
            if status == "overload":
                overloads.add((area, second // 60))
    minutes = {}
    for area in AREAS:
        for minute in range(1440):
            seconds = [(area, minute * 60 + second) for second in range(60)]
            levels = [loudest[second] for second in seconds if second in loudest]
            allowed = [8 * 3600 / 2 ** ((level - LIMIT) / EXCHANGE_RATE) for level in levels]
            percent = sum(100 / seconds_allowed for seconds_allowed in allowed)
            minutes[area, minute] = (percent, len(levels) == 60, (area, minute) in overloads)
    return minutes


def make_shift(stints):
    """Returns a shift of 24 hours as it's written, and its area for each minute."""
    times = [0] + sorted(rng.sample(range(1, 1440), stints - 1)) + [1440]
    words, places = ["00:00"], []
    for start, end in zip(times, times[1:]):
        area = rng.choice(AREAS)
        words += [area, f"{end // 60 % 24:02}:{end % 60:02}"]
        places += [area] * (end - start)
    return " ".join(words), places


def check_row(row, places, minutes):
    _, verdict, main_source, _, dose, _, measured, unmeasured, overloaded = row
    heard = [minutes[area, minute] for minute, area in enumerate(places)]
    by_area = dict.fromkeys(places, 0)
    for area, (percent, _, _) in zip(places, heard):
        by_area[area] += percent
    percent = sum(by_area.values())
    gaps = sum(not is_whole for _, is_whole, _ in heard)
    overloads = sum(is_overloaded for _, _, is_overloaded in heard)

    assert [int(measured), int(unmeasured), int(overloaded)] == [1440 - gaps, gaps, overloads], row
    assert percent <= float(dose.strip(">=%")) < percent + 0.10001, (row, percent)
    assert main_source == max(by_area, key=by_area.get), row
    assert verdict == ("over" if percent > 100 else "unknown" if gaps or overloads else "within"), row


def main():
    readings = make_readings()
    shifts = {f"job{n}": make_shift(rng.choice([1, 2, 5, 400])) for n in range(MAX_JOBS)}
    server = start_server()
    try:
        began = time.monotonic()
        deliver(readings)
        print(f"{len(readings)} readings took {time.monotonic() - began:.1f} s")

        ann = Hygienist()
        ann.ask(f"LIMIT {LIMIT} {EXCHANGE_RATE}")
        for job, (words, _) in shifts.items():
            ann.ask(f"ROTA {job} 2024-01-08 {words}")
        ann.ask("ROTA extra 2024-01-08 off", "ERR full")
        longest, _ = make_shift(430)
        for year in range(3000, 3000 + MAX_ROTAS - 1):
            ann.ask(f"ROTA job0 {year}-01-01 {longest}".ljust(MAX_LINE))
        ann.ask("ROTA job0 9000-01-01 off", "ERR full")

        server.kill()
        server.wait()
        server = start_server()
        ann = Hygienist()
        assert len(ann.ask("ROTAS job0")) == MAX_ROTAS
        assert ann.ask(f"WHATIF job0 2024-01-08 {longest}")[-1][0] == "change"

        began = time.monotonic()
        ann.send("REPORT 2024-01-08")
        deliver([(AREAS[0], 2 * DAY, 60, 90.0, "ok")])
        print(f"a reading during the report took {time.monotonic() - began:.2f} s")
        rows = ann.reply()[2:]
        print(f"the report took {time.monotonic() - began:.1f} s")

        minutes = model_minutes(readings)
        assert sorted(row[0] for row in rows) == sorted(shifts)
        assert {row[1] for row in rows} == {"over", "unknown", "within"}
        for row in rows:
            check_row(row, shifts[row[0]][1], minutes)

        server.terminate()
        assert server.wait(10) == 0
    finally:
        server.kill()


main()
