#!/usr/bin/env python3
"""Tries to tell enrolled numbers from others by how long a failed sign-in takes.

    stet build && slow/timing.py tmp/main

It takes a minute or two, and needs a quiet machine, so the gate doesn't run it. A relay that gives
nothing away still fails by chance, about one time in a thousand.
"""
import os
import random
import socket
import statistics
import struct
import subprocess
import sys
import tempfile
import time

TOKEN = "a-token-for-this-script"
SECRET = "a-32-byte-secret-for-this-script"
PEOPLE, SUSPECTS, TRIES = 2_000, 12, 3_000


def own_number(n):
    return f"+4410{n:07}"


def enroll(port):
    """Returns the last person's key."""
    with socket.create_connection(("127.0.0.1", port), timeout=30) as desk:
        replies = desk.makefile("r")
        desk.sendall(f"COORDINATOR {TOKEN}\n".encode())
        assert replies.readline() == "OK\n"
        for n in range(PEOPLE):
            name = "".join(chr(ord("a") + int(digit)) for digit in str(n))
            desk.sendall(f"ENROLL {name} {own_number(n)}\n".encode())
            _, key = replies.readline().split()
    return key


def time_refusal(port, line):
    with socket.create_connection(("127.0.0.1", port), timeout=30) as phone:
        # Closing with a reset frees the local port at once.
        phone.setsockopt(socket.SOL_SOCKET, socket.SO_LINGER, struct.pack("ii", 1, 0))
        time.sleep(0.0002)
        start = time.perf_counter_ns()
        phone.sendall(line)
        reply = phone.recv(99)
        elapsed = time.perf_counter_ns() - start
    assert reply == b"ERR denied\n", reply
    return elapsed


def share_slower(port, key):
    """How often an enrolled number is refused more slowly than another. Chance gives a half."""
    enrolled = random.sample(range(PEOPLE - 1), SUSPECTS)
    others = random.sample(range(PEOPLE, 2 * PEOPLE), SUSPECTS)
    times = {n: [] for n in enrolled + others}
    for _ in range(TRIES):
        for n in random.sample(list(times), len(times)):
            times[n].append(time_refusal(port, f"PHONE {own_number(n)} {key}\n".encode()))
    typical = {n: statistics.median(samples) for n, samples in times.items()}
    return statistics.mean(typical[a] > typical[b] for a in enrolled for b in others)


with tempfile.TemporaryDirectory() as folder:
    relay = subprocess.Popen(
        [os.path.abspath(sys.argv[1]), "--listen", "127.0.0.1:0"],
        cwd=folder,
        env={**os.environ, "COORDINATORS": f"cora:{TOKEN}", "NUMBER_SECRET": SECRET},
        stdout=subprocess.PIPE,
    )
    try:
        port = int(relay.stdout.readline().rsplit(b":", 1)[1])
        keys = {"a made-up key": "0" * 32, "someone else's key": enroll(port)}
        shares = {what: share_slower(port, key) for what, key in keys.items()}
    finally:
        relay.kill()
        relay.wait()

for what, share in shares.items():
    print(f"With {what}, the enrolled number was slower in {share:.0%} of pairs.")
assert all(0.1 < share < 0.9 for share in shares.values()), "timing shows who is enrolled"
