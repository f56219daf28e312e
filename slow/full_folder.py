#!/usr/bin/env python3
"""Frees a place in a folder that an earlier relay filled with 100,000 people.

    slow/full_folder.py OLD NEW

OLD is a build from before REMOVE, such as commit 7bcfbb8's, so the gate doesn't run this.
"""
import contextlib
import os
import socket
import subprocess
import sys
import tempfile
from concurrent.futures import ThreadPoolExecutor

OLD, NEW = sys.argv[1:]
TOKEN = "a-token-for-this-script"
SECRET = "a-32-byte-secret-for-this-script"
PEOPLE, DESKS = 100_000, 50
NAMED = ["ann", "bo", "cy", "fay", "gus"]


def person(n):
    return "".join(chr(ord("a") + int(digit)) for digit in f"{n:06}")


@contextlib.contextmanager
def relay(program, folder):
    """Gives the relay's port once it's listening, and then kills it."""
    with subprocess.Popen(
        [program, "--listen", "127.0.0.1:0", "--data", folder],
        env={**os.environ, "COORDINATORS": f"cora:{TOKEN}", "NUMBER_SECRET": SECRET},
        stdout=subprocess.PIPE,
    ) as process:
        try:
            yield int(process.stdout.readline().rsplit(b":", 1)[1])
        finally:
            process.kill()


def ask(port, lines):
    """Returns the replies to a coordinator's requests."""
    replies = []
    with socket.create_connection(("127.0.0.1", port), timeout=120) as client:
        received = client.makefile("r")
        for line in [f"COORDINATOR {TOKEN}", *lines]:
            client.sendall(f"{line}\n".encode())
            replies.append(received.readline().strip())
    return replies[1:]


def run(port, lines):
    assert all(reply.startswith("OK") for reply in ask(port, lines))


with tempfile.TemporaryDirectory() as folder:
    with relay(OLD, folder) as port, ThreadPoolExecutor(DESKS) as workers:
        run(port, [f"ENROLL {name} +1555900{i + 1}" for i, name in enumerate(NAMED)])
        run(port, ["ADD +15550100", "ADD +15550101", "PLACE rex fay", "PLACE tom gus"])
        run(port, ["INTRODUCE ann rex", "INTRODUCE bo rex", "INTRODUCE ann tom"])
        others = [f"ENROLL {person(n)} +441{n:012}" for n in range(PEOPLE - len(NAMED))]
        list(workers.map(lambda n: run(port, others[n::DESKS]), range(DESKS)))

    with relay(NEW, folder) as port:
        assert ask(port, ["ENROLL zed +15559009", "REMOVE bo"]) == ["ERR full", "OK 1"]
        enrolled, refused = ask(port, ["ENROLL zed +15559009", "ENROLL di +15559008"])
        assert len(enrolled.removeprefix("OK ")) == 32 and refused == "ERR full"
