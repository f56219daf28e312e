#!/usr/bin/env python3
"""Times a ring beside ten USAGEs, with 100,000 people and 500,000 and 1,800,000 introductions.

    slow/ring_in_large_rescue.py PROGRAM [FOLDER]

It takes several minutes, so the gate doesn't run it. FOLDER keeps the data, and must be new.
"""
import sys
import tempfile
import time

sys.path.append(f"{sys.path[0]}/../test")
from harness import NAMED, Client, animal, listening, person

OTHERS, BATCH = 100_000 - len(NAMED), 200


def set_up(relay):
    """Returns the lines that ann and fay sign in with."""
    sign_ins = relay.set_up_rescue()
    relay.in_bulk([f"ADD +1555{100 + n:04}" for n in range(2, 203)] + ["PLACE kit cy"])
    relay.enroll(OTHERS)
    relay.in_bulk([f"PLACE {animal(n)} {person(n)}" for n in range(OTHERS)], BATCH)
    return sign_ins["ann"], sign_ins["fay"]


def introduce_everyone(relay, step):
    requests = [f"INTRODUCE {person(n)} {animal((n + step) % OTHERS)}" for n in range(OTHERS)]
    relay.in_bulk(requests, BATCH)


def time_a_ring(relay, sign_ins):
    ann, _fay = [Client(relay, line) for line in sign_ins]
    desks = [relay.desk() for _ in range(10)]
    dialed_at = time.monotonic()
    ann.run("DIAL +15550100")
    time.sleep(dialed_at + 1.95 - time.monotonic())
    for desk in desks:
        desk.send("USAGE")
    assert ann.read() == "UNANSWERED +15550100"
    seconds = time.monotonic() - dialed_at

    listings = {tuple(desk.read() for _ in range(101)) for desk in desks}
    assert len(listings) == 1 and listings.pop()[0] == "OK 100"
    print(f"the ring ended at {seconds:.2f} s, the reports at {time.monotonic() - dialed_at:.2f} s")
    return seconds


with tempfile.TemporaryDirectory() as scratch:
    folder = sys.argv[2] if sys.argv[2:] else scratch
    with listening(sys.argv[1], folder, ["--ring-seconds", "2"]) as relay:
        sign_ins, times = set_up(relay), []
        for steps in [range(1, 6), range(6, 19)]:
            for step in steps:
                introduce_everyone(relay, step)
            times.append(time_a_ring(relay, sign_ins))

assert all(2 <= seconds < 3 for seconds in times), times
