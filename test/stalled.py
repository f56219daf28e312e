#!/usr/bin/env python3
"""One phone signs in again and again, and leaves each connection stuck with replies unread.

That mustn't use up the relay's connections. PROGRAM is the relay and PORT is a free port.
"""
import os
import resource
import socket
import subprocess
import time

PORT = int(os.environ["PORT"])
TOKEN = "a-token-for-this-script"
SECRET = "a-32-byte-secret-for-this-script"
FILES = 256  # The relay has room for fewer connections than this.


def connect():
    client = socket.socket()
    client.setsockopt(socket.SOL_SOCKET, socket.SO_RCVBUF, 1_024)
    client.settimeout(30)
    client.connect(("127.0.0.1", PORT))
    return client


def ask(client, line):
    """Returns what follows the OK."""
    client.sendall(f"{line}\n".encode())
    reply = client.makefile("r").readline().rstrip("\n")
    assert reply.startswith("OK"), (line, reply)
    return reply[3:]


def set_up():
    """Gives ann a long list of lines. Returns her sign-in and fay's."""
    desk = connect()
    ask(desk, f"COORDINATOR {TOKEN}")
    sign_ins = [
        f"PHONE {number} " + ask(desk, f"ENROLL {name} {number}")
        for name, number in [("ann", "+15559000"), ("fay", "+15559001")]
    ]
    for n in range(64):
        animal = ("a" * n).ljust(64, "z")
        for line in [f"ADD +1555{n:07}", f"PLACE {animal} fay", f"INTRODUCE ann {animal}"]:
            ask(desk, line)
    return sign_ins


relay = subprocess.Popen(
    [os.environ["PROGRAM"], "--listen", f"127.0.0.1:{PORT}"],
    env={**os.environ, "COORDINATORS": f"cora:{TOKEN}", "NUMBER_SECRET": SECRET},
    stdout=subprocess.PIPE,
    preexec_fn=lambda: resource.setrlimit(resource.RLIMIT_NOFILE, (FILES, FILES)),
)
try:
    assert relay.stdout.readline().startswith(b"listening")
    ann, fay = set_up()
    stuck = []
    for _ in range(FILES):
        stuck.append(connect())
        ask(stuck[-1], ann)
        stuck[-1].sendall(b"LINES\n" * 1_000)
        time.sleep(0.08)

    ask(connect(), fay)
    ask(connect(), f"COORDINATOR {TOKEN}")
finally:
    relay.kill()
    relay.wait()
