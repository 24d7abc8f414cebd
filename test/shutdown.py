#!/usr/bin/env python3
"""Stops the built server while it's working on long reports. Work takes no time in a scenario test,
so only here does a shutdown run out of patience with one."""
import calendar
import os
import random
import socket
import subprocess
import time

PORT = int(os.environ["PORT"])
TOKEN = "ann-0123456789abcdef"
STOPPING = b"ERR stopping: the server is shutting down\n"

# Together the reports need about a minute, and a shutdown waits four seconds.
JOBS, HYGIENISTS, WEEKLY_HYGIENISTS = 1000, 40, 5

# After this many seconds the listener ends the connections, and whether one gets its replies is luck.
LISTENERS_PATIENCE = 3.4

# README.md promises to answer this many waiting requests, on this many connections.
MOST_WAITING, MOST_CONNECTIONS = 10_000, 500

# Requests of each kind, and how many lines a whole reply has.
LINES = {
    "REPORT 2024-01-08": JOBS + 3,
    "JOB job0 2024-01-08": 7,
    "WHATIF job0 2024-01-08 06:00 press 07:00": 13,
    "WEEK REPORT 2024-01-08": JOBS + 3,
    "WEEK REPORT 2024-01-09": JOBS + 3,
    "WEEK JOB job0 2024-01-08": 14,
    "WEEK WHATIF job0 2024-01-08 06:00 press 06:00": 29,
    "LIMIT": 2,
    "ROTA job0 2030-01-01 off": 1,
}


def start_server(data="data", zone="UTC"):
    address = f"127.0.0.1:{PORT}"
    server = subprocess.Popen(
        [os.environ["PROGRAM"], "--listen", address, "--meters", address, "--zone", zone, "--data", data],
        env={**os.environ, "HYGIENISTS": f"ann:{TOKEN}", "METERS": "press:press-0123456789abcdef"},
        stdout=subprocess.PIPE,
    )
    assert server.stdout.readline().startswith(b"listening")
    return server


def send(stream, request):
    stream.write(f"{request}\n".encode())
    stream.flush()


def expect_ok(stream, request):
    send(stream, request)
    assert stream.readline() == b"OK\n", request


def sign_in():
    stream = socket.create_connection(("127.0.0.1", PORT), timeout=60).makefile("rwb")
    expect_ok(stream, f"AUTH {TOKEN}")
    return stream


def hear_days(first, days):
    with socket.socket(type=socket.SOCK_DGRAM) as meter:
        meter.settimeout(60)
        meter.connect(("127.0.0.1", PORT))
        for start in range(first, first + days * 24 * 60 * 60, 60):
            meter.send(f"press-0123456789abcdef {start} 60 80 ok".encode())
            assert meter.recv(512) == f"OK {start} 60\n".encode()


def cut_reports_short():
    server = start_server()
    try:
        hear_days(0, 1)
        ann = sign_in()
        expect_ok(ann, "LIMIT 85 3")
        for number in range(JOBS):
            expect_ok(ann, f"ROTA job{number} 1970-01-01 00:00 press 00:00")

        waiting = [sign_in() for _ in range(HYGIENISTS)]
        for stream in waiting:
            send(stream, "REPORT 1970-01-01")
        for _ in range(WEEKLY_HYGIENISTS):
            waiting.append(sign_in())
            send(waiting[-1], "WEEK REPORT 1970-01-01")
        time.sleep(0.5)
        server.terminate()

        # A report that lacked some jobs could pass for a whole one, so none of it may be sent.
        for stream in waiting:
            reply = stream.read()
            assert reply == STOPPING, reply[:200]
        assert server.wait(30) == 0

        server = start_server()
        ann = sign_in()
        send(ann, "JOB job0 1970-01-01")
        assert [ann.readline() for _ in range(3)][2] == b"verdict within\n"
    finally:
        server.kill()
        server.wait()


def replies(stream):
    """All that arrives before the server closes the connection, as each reply's lines."""
    found = [[]]
    for line in stream:
        found[-1].append(line)
        if line.startswith((b"OK", b"ERR")):
            found.append([])
    assert found.pop() == [], "a reply was cut off"
    return found


def set_up_the_week():
    server = start_server("weeks", "Europe/London")
    try:
        hear_days(calendar.timegm((2024, 1, 8, 0, 0, 0)), 9)
        ann = sign_in()
        expect_ok(ann, "LIMIT 85 3")
        for number in range(JOBS):
            expect_ok(ann, f"ROTA job{number} 2024-01-08 06:00 press 18:00")
    finally:
        server.kill()
        server.wait()


def answer_all_that_wait(queues):
    """Sends each list of requests on a connection of its own, and stops the server. Together they're
    too much work for a shutdown."""
    server = start_server("weeks", "Europe/London")
    try:
        waiting = [sign_in() for _ in queues]
        for stream, requests in zip(waiting, queues):
            send(stream, "\n".join(requests))
        time.sleep(0.3)
        stopped = time.monotonic()
        server.terminate()

        for stream, requests in zip(waiting, queues):
            answered = replies(stream)
            assert len(answered) == len(requests), (len(answered), len(requests))
            for request, reply in zip(requests, answered):
                assert reply == [STOPPING] or (len(reply), reply[-1]) == (LINES[request], b"OK\n"), reply[:3]
        assert 2.5 <= time.monotonic() - stopped < LISTENERS_PATIENCE
        assert server.wait(30) == 0
    finally:
        server.kill()
        server.wait()


cut_reports_short()
set_up_the_week()
answer_all_that_wait([["WEEK REPORT 2024-01-08", "WEEK REPORT 2024-01-09"]] * 80)  # the owner's case
answer_all_that_wait([["WEEK REPORT 2024-01-08"] * MOST_WAITING])
rng = random.Random(1)
on_each = MOST_WAITING // MOST_CONNECTIONS
answer_all_that_wait([rng.choices(list(LINES), k=on_each) for _ in range(MOST_CONNECTIONS)])
