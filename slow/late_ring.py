#!/usr/bin/env python3
"""Times a ring beside ten USAGEs, with 100,000 people and 500,000 and 1,800,000 introductions.

    slow/late_ring.py PROGRAM [FOLDER]

It takes several minutes, so the gate doesn't run it. FOLDER keeps the data, and must be new.
"""
import os
import socket
import subprocess
import sys
import tempfile
import time
from concurrent.futures import ThreadPoolExecutor

TOKEN = "a-token-for-this-script"
SECRET = "a-32-byte-secret-for-this-script"
NAMED = ["ann", "bo", "cy", "fay", "gus"]
OTHERS, DESKS, BATCH = 99_995, 64, 200


def name(n):
    return "".join(chr(ord("a") + int(digit)) for digit in f"{n % OTHERS:06}").ljust(64, "p")


class Client:
    def __init__(self, sign_in=f"COORDINATOR {TOKEN}"):
        self.socket = socket.create_connection(("127.0.0.1", port), timeout=120)
        self.lines = self.socket.makefile("r")
        self.run([sign_in])

    def send(self, line):
        self.socket.sendall(f"{line}\n".encode())

    def read(self):
        return self.lines.readline().rstrip("\n")

    def run(self, requests):
        """Returns what follows each OK."""
        replies = []
        for start in range(0, len(requests), BATCH):
            batch = requests[start:start + BATCH]
            self.send("\n".join(batch))
            replies += [self.read() for _ in batch]
        assert all(reply.startswith("OK") for reply in replies), set(replies)
        return [reply[3:] for reply in replies]


def in_bulk(requests):
    with ThreadPoolExecutor(DESKS) as workers:
        list(workers.map(lambda n: Client().run(requests[n::DESKS]), range(DESKS)))


def set_up():
    """Returns the lines that ann and fay sign in with."""
    desk = Client()
    keys = desk.run([f"ENROLL {person} +1555900{i + 1}" for i, person in enumerate(NAMED)])
    desk.run([f"ADD +1555{100 + n:04}" for n in range(203)])
    desk.run(["PLACE rex fay", "PLACE tom gus", "PLACE kit cy"])
    desk.run(["INTRODUCE ann rex", "INTRODUCE bo rex", "INTRODUCE ann tom"])
    in_bulk([f"ENROLL {name(n)} +441{n:012}" for n in range(OTHERS)])
    in_bulk([f"PLACE {name(n)} {name(n)}" for n in range(OTHERS)])
    return f"PHONE +15559001 {keys[0]}", f"PHONE +15559004 {keys[3]}"


def time_a_ring(sign_ins):
    (ann, _fay), desks = [Client(line) for line in sign_ins], [Client() for _ in range(10)]
    dialed_at = time.monotonic()
    ann.run(["DIAL +15550100"])
    time.sleep(dialed_at + 1.95 - time.monotonic())
    for desk in desks:
        desk.send("USAGE")
    assert ann.read() == "UNANSWERED +15550100"
    seconds = time.monotonic() - dialed_at

    listings = {tuple(desk.read() for _ in range(101)) for desk in desks}
    assert len(listings) == 1 and listings.pop()[0] == "OK 100"
    print(f"the ring ended at {seconds:.2f} s, the reports at {time.monotonic() - dialed_at:.2f} s")
    return seconds


with tempfile.TemporaryDirectory() as scratch, subprocess.Popen(
    [sys.argv[1], "--listen", "127.0.0.1:0", "--ring-seconds", "2",
     "--data", sys.argv[2] if sys.argv[2:] else scratch],
    env={**os.environ, "COORDINATORS": f"cora:{TOKEN}", "NUMBER_SECRET": SECRET},
    stdout=subprocess.PIPE,
) as relay:
    try:
        port = int(relay.stdout.readline().rsplit(b":", 1)[1])
        sign_ins, times = set_up(), []
        for steps in [range(1, 6), range(6, 19)]:
            for step in steps:
                in_bulk([f"INTRODUCE {name(n)} {name(n + step)}" for n in range(OTHERS)])
            times.append(time_a_ring(sign_ins))
        assert all(2 <= seconds < 3 for seconds in times), times
    finally:
        relay.kill()
