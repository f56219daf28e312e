#!/usr/bin/env python3
"""Tries to tell enrolled numbers from others by how long a failed sign-in takes.

    stet build && slow/timing.py tmp/main

It takes a minute or two, and needs a quiet machine, so the gate doesn't run it. A relay that gives
nothing away still fails by chance, about one time in a thousand.
"""
import random
import socket
import statistics
import struct
import sys
import tempfile
import time

sys.path.append(f"{sys.path[0]}/../test")
from harness import listening, own_number

PEOPLE, SUSPECTS, TRIES = 2_000, 12, 3_000


def time_refusal(relay, line):
    with socket.create_connection(relay.address, timeout=30) as phone:
        # Closing with a reset frees the local port at once.
        phone.setsockopt(socket.SOL_SOCKET, socket.SO_LINGER, struct.pack("ii", 1, 0))
        time.sleep(0.0002)
        start = time.perf_counter_ns()
        phone.sendall(line)
        reply = phone.recv(99)
        elapsed = time.perf_counter_ns() - start
    assert reply == b"ERR denied\n", reply
    return elapsed


def share_slower(relay, key):
    """How often an enrolled number is refused more slowly than another. Chance gives a half."""
    enrolled = random.sample(range(PEOPLE - 1), SUSPECTS)
    others = random.sample(range(PEOPLE, 2 * PEOPLE), SUSPECTS)
    times = {n: [] for n in enrolled + others}
    for _ in range(TRIES):
        for n in random.sample(list(times), len(times)):
            times[n].append(time_refusal(relay, f"PHONE {own_number(n)} {key}\n".encode()))
    typical = {n: statistics.median(samples) for n, samples in times.items()}
    return statistics.mean(typical[a] > typical[b] for a in enrolled for b in others)


with tempfile.TemporaryDirectory() as folder, listening(sys.argv[1], folder) as relay:
    keys = {"a made-up key": "0" * 32, "someone else's key": relay.enroll(PEOPLE)[-1].split()[2]}
    shares = {what: share_slower(relay, key) for what, key in keys.items()}

for what, share in shares.items():
    print(f"With {what}, the enrolled number was slower in {share:.0%} of pairs.")
assert all(0.1 < share < 0.9 for share in shares.values()), "timing shows who is enrolled"
