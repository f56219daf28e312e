#!/usr/bin/env python3
"""One phone signs in again and again, and leaves each connection stuck with replies unread.

That mustn't use up the relay's connections. PROGRAM is the relay.
"""
import os
import time

from harness import Client, animal, listening, person, stand_in

FILES = 256  # The relay has room for fewer connections than this.
TIMEOUT = 30


def set_up(relay):
    """Gives an adopter a long list of lines. Returns their sign-in and the foster's."""
    sign_ins, desk = relay.enroll(2), relay.desk()
    for n in range(64):
        desk.run(f"ADD {stand_in(n)}")
        desk.run(f"PLACE {animal(n)} {person(1)}")
        desk.run(f"INTRODUCE {person(0)} {animal(n)}")
    return sign_ins


with listening(os.environ["PROGRAM"], max_files=FILES) as relay:
    adopter, foster = set_up(relay)
    stuck = []
    for _ in range(FILES):
        stuck.append(Client(relay, adopter, timeout=TIMEOUT, receive_buffer=1_024))
        stuck[-1].send(*["LINES"] * 1_000)
        time.sleep(0.08)

    Client(relay, foster, timeout=TIMEOUT)
    relay.desk(timeout=TIMEOUT)
