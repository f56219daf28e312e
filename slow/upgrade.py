#!/usr/bin/env python3
"""Gives a secret to a folder of 100,000 people, and kills that first start at many points.

    slow/upgrade.py OLD NEW

OLD is a build from before NUMBER_SECRET, such as commit dfe826b's, so the gate doesn't run this.
"""
import hashlib
import shutil
import sys
import tempfile
import time

sys.path.append(f"{sys.path[0]}/../test")
from harness import Client, listening, own_number, saved_bytes, started

OLD, NEW = sys.argv[1:]
PEOPLE, KILLS = 100_000, 20
SAMPLE = [*range(0, PEOPLE, 997), PEOPLE - 1]


def count_given_away(folder):
    """The store escapes a few bytes, so a part of a hash counts."""
    saved = saved_bytes(folder)
    hashes = [hashlib.sha256(own_number(n).encode()).digest() for n in SAMPLE]
    return sum(any(hash[at:at + 8] in saved for at in range(0, 32, 8)) for hash in hashes)


def check(folder, sign_ins):
    with listening(NEW, folder) as relay:
        assert count_given_away(folder) == 0
        for n in SAMPLE:
            Client(relay, sign_ins[n])


with tempfile.TemporaryDirectory() as top:
    original, folder = f"{top}/original", f"{top}/data"
    with listening(OLD, original) as relay:
        sign_ins = relay.enroll(PEOPLE)
    assert count_given_away(original) == len(SAMPLE)

    shutil.copytree(original, folder)
    began = time.monotonic()
    with listening(NEW, folder):
        seconds = time.monotonic() - began
    print(f"The first start took {seconds:.2f} s.")
    check(folder, sign_ins)

    for kill in range(KILLS):
        shutil.rmtree(folder)
        shutil.copytree(original, folder)
        with started(NEW, folder):
            time.sleep(seconds * kill / KILLS)
        check(folder, sign_ins)
