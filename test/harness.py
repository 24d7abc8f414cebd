"""Drives the built server on real sockets, for the scripts in this folder. It isn't a test itself."""
import os
import socket
import subprocess
from contextlib import ExitStack
from datetime import datetime

PORT = int(os.environ["PORT"])
DAY = 24 * 60 * 60

# This many datagrams fit in the server's socket buffer, so none is lost on the loopback address.
READINGS_AT_ONCE = 100


def token(name):
    return f"{name}-0123456789abcdef"


def unix_time(date, time="00:00", offset="+00:00"):
    return int(datetime.fromisoformat(f"{date}T{time}{offset}").timestamp())


def minutes_from(first, hours):
    """The start of each minute in that many hours."""
    return range(first, first + hours * 60 * 60, 60)


def minutes_on(date, start, end, offset="+00:00"):
    """The start of each minute between two times of day."""
    return range(unix_time(date, start, offset), unix_time(date, end, offset), 60)


class Server:
    """The server's process, with a meter in each area. It runs for the length of a `with` block."""

    def __init__(self, areas, zone="Europe/London", data=None):
        self.meters = [(area, token(area)) for area in areas]
        self.zone = zone
        self.data = data

    def __enter__(self):
        self.start()
        return self

    def __exit__(self, *_):
        self.kill()

    def start(self):
        address = f"127.0.0.1:{PORT}"
        command = [os.environ["PROGRAM"], "--listen", address, "--meters", address, "--zone", self.zone]
        if self.data:
            command += ["--data", self.data]
        meters = ",".join(f"{area}:{secret}" for area, secret in self.meters)
        env = {**os.environ, "HYGIENISTS": f"ann:{token('ann')}", "METERS": meters}
        self.process = subprocess.Popen(command, env=env, stdout=subprocess.PIPE)
        assert self.process.stdout.readline().startswith(b"listening")

    def kill(self):
        self.process.kill()
        self.process.wait()

    def crash_and_restart(self, hygienist):
        """Starts again with `zone` and `meters` as they are now, and signs the hygienist back in."""
        self.kill()
        self.start()
        hygienist.sign_in()


class Hygienist:
    """A connection that has signed in."""

    def __init__(self, timeout=60):
        self.timeout = timeout
        self.sign_in()

    def sign_in(self):
        self.socket = socket.create_connection(("127.0.0.1", PORT), self.timeout)
        self.lines = self.socket.makefile(newline="\n")
        self.expect(f"AUTH {token('ann')}")

    def send(self, request):
        self.socket.sendall(f"{request}\n".encode())

    def replies(self):
        """Yields each reply, with its OK or ERR, until the server closes the connection."""
        reply = []
        for line in self.lines:
            reply.append(line)
            if line.startswith(("OK", "ERR")):
                yield "".join(reply)
                reply = []
        assert not reply, "a reply was cut off"

    def reply(self):
        reply = next(self.replies(), None)
        assert reply, "the server hung up"
        return reply

    def ask(self, request):
        self.send(request)
        return self.reply()

    def expect(self, request, expected="OK\n"):
        reply = self.ask(request)
        assert reply == expected, f"{request}\n{reply}"

    def expect_refusal(self, request, code):
        reply = self.ask(request)
        assert reply.startswith(f"ERR {code}: "), f"{request}\n{reply}"

    def assume(self, *areas_and_levels):
        for words in areas_and_levels:
            self.expect(f"ASSUME {words}")

    def rows(self, request):
        return rows_of(self.ask(request))

    def row_of(self, job, request):
        """A job's row in a report on all jobs."""
        return next(row for row in self.rows(request) if row.startswith(f"{job} "))

    def verdicts_and_totals(self, request):
        return [row for row in self.rows(request) if row.startswith(("verdict", "TOTAL", "change"))]


def rows_of(reply):
    """The lines of a reply, without their padding. The last has to be OK."""
    rows = [" ".join(line.split()) for line in reply.splitlines()]
    assert rows[-1] == "OK", rows[-1]
    return rows


def meter_socket():
    meter = socket.socket(type=socket.SOCK_DGRAM)
    meter.settimeout(60)
    meter.connect(("127.0.0.1", PORT))
    return meter


def deliver(readings):
    """Sends each (area, start, seconds, level, status), and checks that it's confirmed."""
    with ExitStack() as stack:
        # A reply names only the seconds, so each reading that's waiting for one has its own socket.
        meters = [stack.enter_context(meter_socket()) for _ in readings[:READINGS_AT_ONCE]]
        for at in range(0, len(readings), READINGS_AT_ONCE):
            batch = list(zip(meters, readings[at : at + READINGS_AT_ONCE]))
            for meter, (area, start, seconds, level, status) in batch:
                meter.send(f"{token(area)} {start} {seconds} {level} {status}".encode())
            for meter, (_, start, seconds, _, _) in batch:
                assert meter.recv(512) == f"OK {start} {seconds}\n".encode()


def hear(area, starts, level, seconds=60, status="ok"):
    """Sends the same reading for each start."""
    deliver([(area, start, seconds, level, status) for start in starts])
