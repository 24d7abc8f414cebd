#!/usr/bin/env python3
"""Stops the built server while it's working on long reports. Work takes no time in a scenario test,
so only here does a shutdown run out of patience with one."""
import random
import sys
import time

sys.dont_write_bytecode = True
from harness import Hygienist, Server, hear, minutes_from, unix_time

STOPPING = "ERR stopping: the server is shutting down\n"

# Together the reports need about a minute, and a shutdown gives them TIME_FOR_REPORTS seconds.
JOBS, HYGIENISTS, WEEKLY_HYGIENISTS = 1000, 40, 5
TIME_FOR_REPORTS = 2.5

# After this many seconds the listener ends the connections, and whether one gets its replies is luck.
LISTENERS_PATIENCE = 3.4

# README.md promises to answer this many waiting requests, on this many connections.
MOST_WAITING, MOST_CONNECTIONS = 10_000, 500

# Requests of each kind, and how many lines a whole reply has.
LINES = {
    "REPORT 2024-01-08": JOBS + 3,
    "JOB job0 2024-01-08": 7,
    "WHATIF job0 2024-01-08 06:00 press 07:00": 13,
    "WEEK REPORT 2024-01-08": JOBS + 3,
    "WEEK REPORT 2024-01-09": JOBS + 3,
    "WEEK JOB job0 2024-01-08": 14,
    "WEEK WHATIF job0 2024-01-08 06:00 press 06:00": 29,
    "LIMIT": 2,
    "ROTA job0 2030-01-01 off": 1,
}


def give_every_job(rota):
    ann = Hygienist()
    ann.expect("LIMIT 85 3")
    for number in range(JOBS):
        ann.expect(f"ROTA job{number} {rota}")


def cut_reports_short():
    with Server(["press"], zone="UTC", data="day") as server:
        hear("press", minutes_from(0, hours=24), 80)
        give_every_job("1970-01-01 00:00 press 00:00")

        waiting = [Hygienist() for _ in range(HYGIENISTS)]
        for hygienist in waiting:
            hygienist.send("REPORT 1970-01-01")
        for _ in range(WEEKLY_HYGIENISTS):
            waiting.append(Hygienist())
            waiting[-1].send("WEEK REPORT 1970-01-01")
        time.sleep(0.5)
        server.process.terminate()

        # A report that lacked some jobs could pass for a whole one, so none of it may be sent.
        for hygienist in waiting:
            replies = list(hygienist.replies())
            assert replies == [STOPPING], [reply[:200] for reply in replies]
        assert server.process.wait(30) == 0

        server.start()
        assert Hygienist().rows("JOB job0 1970-01-01")[2] == "verdict within"


def server_with_the_week():
    return Server(["press"], data="week")


def set_up_the_week():
    with server_with_the_week():
        hear("press", minutes_from(unix_time("2024-01-08"), hours=9 * 24), 80)
        give_every_job("2024-01-08 06:00 press 18:00")


def answer_all_that_wait(queues):
    """Sends each list of requests on a connection of its own, and stops the server. Together they're
    too much work for a shutdown."""
    with server_with_the_week() as server:
        waiting = [Hygienist() for _ in queues]
        for hygienist, requests in zip(waiting, queues):
            hygienist.send("\n".join(requests))
        time.sleep(0.3)
        stopped = time.monotonic()
        server.process.terminate()

        for hygienist, requests in zip(waiting, queues):
            replies = list(hygienist.replies())
            assert len(replies) == len(requests), (len(replies), len(requests))
            for request, reply in zip(requests, replies):
                lines = reply.splitlines(keepends=True)
                assert reply == STOPPING or (len(lines), lines[-1]) == (LINES[request], "OK\n"), lines[:3]
        assert TIME_FOR_REPORTS <= time.monotonic() - stopped < LISTENERS_PATIENCE
        assert server.process.wait(30) == 0


def main():
    cut_reports_short()
    set_up_the_week()
    answer_all_that_wait([["WEEK REPORT 2024-01-08", "WEEK REPORT 2024-01-09"]] * 80)
    answer_all_that_wait([["WEEK REPORT 2024-01-08"] * MOST_WAITING])
    rng = random.Random(1)
    on_each = MOST_WAITING // MOST_CONNECTIONS
    answer_all_that_wait([rng.choices(list(LINES), k=on_each) for _ in range(MOST_CONNECTIONS)])


main()
