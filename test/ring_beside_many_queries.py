#!/usr/bin/env python3
"""A crowd of coordinators sends each query just before a ring's time is up. That mustn't delay it.

PROGRAM is the relay. The crowd stands in for the size of slow/ring_in_large_rescue.py.
"""
import os
import time

from harness import WORKERS, Client, animal, in_parallel, listening, person, stand_in

PEOPLE, STEPS, CROWD = 4_000, 10, 200


class Phone(Client):
    def read(self):
        """Passes over news of messages."""
        while (line := super().read()).startswith("MAIL"):
            pass
        return line


def set_up(relay):
    """Leaves many resting lines, each with a message, for the queries to go through. Returns the
    lines that the people sign in with."""
    relay.in_bulk([f"ADD {stand_in(n)}" for n in range(100)])
    sign_ins = relay.enroll(PEOPLE)
    relay.in_bulk([f"PLACE {animal(n)} {person(n)}" for n in range(PEOPLE)])

    def introduce_and_text(start):
        desk = relay.desk()
        for n in range(start, PEOPLE, WORKERS):
            phone = Phone(relay, sign_ins[n])
            for step in range(1, STEPS + 1):
                number = desk.run(f"INTRODUCE {person(n)} {animal((n + step) % PEOPLE)}")
                phone.run(f"TEXT {number} hello")

    in_parallel(introduce_and_text, range(WORKERS))
    relay.in_bulk([f"DISCHARGE {animal(n)}" for n in range(PEOPLE)])
    return sign_ins


with listening(os.environ["PROGRAM"], flags=["--ring-seconds", "1"]) as relay:
    caller, callee = [Phone(relay, line) for line in set_up(relay)[:2]]
    crowd, late = [relay.desk() for _ in range(CROWD)], {}
    crowd[0].run(f"PLACE rex {person(1)}")
    number = crowd[0].run(f"INTRODUCE {person(0)} rex")

    for query in ["POOL", f"LINES {person(0)}", "USAGE", "UNREAD"]:
        due = time.monotonic() + 1
        caller.run(f"DIAL {number}")
        time.sleep(max(due - 0.05 - time.monotonic(), 0))
        for desk in crowd:
            desk.send(query)
        assert caller.read() == f"UNANSWERED {number}"
        late[query.split()[0]] = round(time.monotonic() - due, 3)
        assert len({tuple(desk.read_listing()) for desk in crowd}) == 1

print("seconds late:", late)
assert all(0 <= seconds < 1 for seconds in late.values()), late
