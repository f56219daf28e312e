#!/usr/bin/env python3
"""Gives a secret to a folder of 100,000 people, and kills that first start at many points.

    slow/upgrade.py OLD NEW

OLD is a build from before NUMBER_SECRET, such as commit dfe826b's, so the gate doesn't run this.
"""
import hashlib
import os
import pathlib
import shutil
import socket
import subprocess
import sys
import tempfile
import time
from concurrent.futures import ThreadPoolExecutor

OLD, NEW = sys.argv[1:]
TOKEN = "a-token-for-this-script"
SECRET = "a-32-byte-secret-for-this-script"
PEOPLE, DESKS, KILLS = 100_000, 50, 20
SAMPLE = [*range(0, PEOPLE, 997), PEOPLE - 1]


def person(n):
    return "".join(chr(ord("a") + int(digit)) for digit in f"{n:06}").ljust(64, "p")


def own_number(n):
    return f"+441{n:012}"


def start(program, folder):
    return subprocess.Popen(
        [program, "--listen", "127.0.0.1:0", "--data", folder],
        env={**os.environ, "COORDINATORS": f"cora:{TOKEN}", "NUMBER_SECRET": SECRET},
        stdout=subprocess.PIPE,
    )


def run(program, folder, work):
    """Calls work with the relay's port once it's listening, and then kills it."""
    with start(program, folder) as relay:
        try:
            return work(int(relay.stdout.readline().rsplit(b":", 1)[1]))
        finally:
            relay.kill()


def ask(port, lines):
    with socket.create_connection(("127.0.0.1", port), timeout=120) as client:
        replies = client.makefile("r")
        for line in lines:
            client.sendall(f"{line}\n".encode())
            reply = replies.readline()
            assert reply.startswith("OK"), (line, reply)
            yield reply[3:].strip()


def enroll(port):
    """Returns each person's key."""
    def work(share):
        lines = [f"ENROLL {person(n)} {own_number(n)}" for n in share]
        return zip(share, list(ask(port, [f"COORDINATOR {TOKEN}", *lines]))[1:])

    with ThreadPoolExecutor(DESKS) as workers:
        shares = workers.map(work, [range(n, PEOPLE, DESKS) for n in range(DESKS)])
        return {n: key for share in shares for n, key in share}


def count_given_away(folder):
    """The store escapes a few bytes, so a part of a hash counts."""
    saved = b"".join(file.read_bytes() for file in pathlib.Path(folder).iterdir())
    hashes = [hashlib.sha256(own_number(n).encode()).digest() for n in SAMPLE]
    return sum(any(hash[at:at + 8] in saved for at in range(0, 32, 8)) for hash in hashes)


def check(port):
    assert count_given_away(folder) == 0
    for n in SAMPLE:
        list(ask(port, [f"PHONE {own_number(n)} {keys[n]}"]))


with tempfile.TemporaryDirectory() as top:
    original, folder = f"{top}/original", f"{top}/data"
    keys = run(OLD, original, enroll)
    assert count_given_away(original) == len(SAMPLE)

    shutil.copytree(original, folder)
    began = time.monotonic()
    seconds = run(NEW, folder, lambda _: time.monotonic() - began)
    print(f"The first start took {seconds:.2f} s.")
    run(NEW, folder, check)

    for kill in range(KILLS):
        shutil.rmtree(folder)
        shutil.copytree(original, folder)
        with start(NEW, folder) as first:
            time.sleep(seconds * kill / KILLS)
            first.kill()
        run(NEW, folder, check)
