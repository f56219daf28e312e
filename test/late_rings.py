#!/usr/bin/env python3
"""A crowd of coordinators sends each query just before a ring's time is up. That mustn't delay it.

PROGRAM is the relay and PORT is a free port. The crowd stands in for a larger rescue, which
slow/late_ring.py has.
"""
import os
import socket
import subprocess
import time
from concurrent.futures import ThreadPoolExecutor

PORT = int(os.environ["PORT"])
TOKEN = "a-token-for-this-script"
SECRET = "a-32-byte-secret-for-this-script"
PEOPLE, STEPS, CROWD, WORKERS = 4_000, 10, 200, 50


def name(n):
    return "".join(chr(ord("a") + int(digit)) for digit in f"{n % PEOPLE:04}").ljust(64, "p")


class Client:
    def __init__(self, sign_in=f"COORDINATOR {TOKEN}"):
        self.socket = socket.create_connection(("127.0.0.1", PORT), timeout=120)
        self.lines = self.socket.makefile("r")
        self.ask(sign_in)

    def send(self, line):
        self.socket.sendall(f"{line}\n".encode())

    def read(self):
        """Passes over news of messages."""
        while (line := self.lines.readline().rstrip("\n")).startswith("MAIL"):
            pass
        return line

    def ask(self, line):
        """Returns what follows the OK."""
        self.send(line)
        reply = self.read()
        assert reply.startswith("OK"), (line, reply)
        return reply[3:]

    def listing(self):
        return tuple(self.read() for _ in range(int(self.read().removeprefix("OK "))))


def for_everyone(work):
    """Calls work(desk, n) for each person, and returns the results."""
    def share(start):
        desk = Client()
        return [work(desk, n) for n in range(start, PEOPLE, WORKERS)]

    with ThreadPoolExecutor(WORKERS) as workers:
        shares = list(workers.map(share, range(WORKERS)))
    return [shares[n % WORKERS][n // WORKERS] for n in range(PEOPLE)]


def set_up():
    """Leaves many resting lines, each with a message, for the queries to go through. Returns the
    lines that the people sign in with."""
    desk = Client()
    for n in range(100):
        desk.ask(f"ADD +1555{n:07}")
    keys = for_everyone(lambda desk, n: desk.ask(f"ENROLL {name(n)} +441{n:07}"))
    sign_ins = [f"PHONE +441{n:07} {key}" for n, key in enumerate(keys)]
    for_everyone(lambda desk, n: desk.ask(f"PLACE {name(n)} {name(n)}"))

    def introduce_and_text(desk, n):
        phone = Client(sign_ins[n])
        for step in range(1, STEPS + 1):
            phone.ask(f"TEXT {desk.ask(f'INTRODUCE {name(n)} {name(n + step)}')} hello")

    for_everyone(introduce_and_text)
    for_everyone(lambda desk, n: desk.ask(f"DISCHARGE {name(n)}"))
    return sign_ins


with subprocess.Popen(
    [os.environ["PROGRAM"], "--listen", f"127.0.0.1:{PORT}", "--ring-seconds", "1"],
    env={**os.environ, "COORDINATORS": f"cora:{TOKEN}", "NUMBER_SECRET": SECRET},
    stdout=subprocess.PIPE,
) as relay:
    try:
        assert relay.stdout.readline().startswith(b"listening")
        caller, callee = [Client(line) for line in set_up()[:2]]
        crowd, late = [Client() for _ in range(CROWD)], {}
        crowd[0].ask(f"PLACE rex {name(1)}")
        number = crowd[0].ask(f"INTRODUCE {name(0)} rex")

        for query in ["POOL", f"LINES {name(0)}", "USAGE", "UNREAD"]:
            due = time.monotonic() + 1
            caller.ask(f"DIAL {number}")
            time.sleep(max(due - 0.05 - time.monotonic(), 0))
            for desk in crowd:
                desk.send(query)
            assert caller.read() == f"UNANSWERED {number}"
            late[query.split()[0]] = round(time.monotonic() - due, 3)
            assert len({desk.listing() for desk in crowd}) == 1

        print("seconds late:", late)
        assert all(0 <= seconds < 1 for seconds in late.values()), late
    finally:
        relay.kill()
