#!/usr/bin/env python3
"""Runs the built relay at its limits, on real sockets and a real disk.

PROGRAM is the relay. It prints how long each part takes.
"""
import base64
import contextlib
import hashlib
import math
import os
import time

from harness import Client, Relay, in_parallel, saved_bytes, started
from harness import animal, own_number, person, stand_in

POOL, PEOPLE, ANIMALS, CALLS = 1_000, 100_000, 100_000, 400
MESSAGES, ON_ONE_NUMBER = 100_000, 20


@contextlib.contextmanager
def timed(what, limit=math.inf):
    start = time.monotonic()
    yield
    seconds = time.monotonic() - start
    print(f"{seconds:7.3f} s  {what}", flush=True)
    assert seconds < limit, f"{what}: over {limit} s"


@contextlib.contextmanager
def timed_relay(folder="data"):
    with started(os.environ["PROGRAM"], folder) as process:
        with timed("start"):
            relay = Relay(process)
        yield relay


def fill(relay):
    """Fills every table, with animal n at person n's home. Returns the people's sign-ins."""
    with timed("enroll"):
        sign_ins = relay.enroll(PEOPLE)
    with timed("place"):
        relay.in_bulk([f"PLACE {animal(n)} {person(n)}" for n in range(ANIMALS)])
    with timed("add numbers"):
        relay.in_bulk([f"ADD {stand_in(n)}" for n in range(POOL)])
    with timed("rekey, which looks through the whole pool"):
        key = relay.desk().run(f"REKEY {person(0)} {own_number(0)}")
    sign_ins[0] = f"PHONE {own_number(0)} {key}"
    for line in ["ADD +19990000", "ENROLL extra +19990000", f"PLACE extra {person(0)}"]:
        relay.desk().expect(line, "ERR full")
    return sign_ins


def exhaust_and_move(relay):
    with timed("give one home every number"):
        numbers = relay.in_bulk([f"INTRODUCE {person(10 + n)} {animal(0)}" for n in range(POOL)])
    assert sorted(numbers) == [stand_in(n) for n in range(POOL)]
    client = relay.desk()
    client.expect(f"INTRODUCE {person(2)} {animal(0)}", "ERR exhausted")

    # The new home has only one number free, so each of the rest searches the whole pool.
    relay.in_bulk([f"INTRODUCE {person(10 + POOL + n)} {animal(1)}" for n in range(POOL - 1)])
    with timed("move to a home that's nearly full"):
        fates = [row.split()[1] for row in client.listing(f"MOVE {animal(0)} {person(1)}")]
    assert fates == ["kept"] + ["ended"] * (POOL - 1)
    with timed("move to an empty home"):
        assert len(client.listing(f"MOVE {animal(1)} {person(2)}")) == POOL - 1
    assert len(client.listing(f"LINES {person(1)}")) == POOL
    with timed("discharge"):
        client.expect(f"DISCHARGE {animal(1)}", f"OK {POOL - 1}")


def share_one_number(relay, sign_ins):
    pairs = [(n, n + 1) for n in range(10 + 2 * POOL, PEOPLE, 2)]
    with timed("introduce everyone else in pairs"):
        numbers = relay.in_bulk([f"INTRODUCE {person(a)} {animal(f)}" for a, f in pairs])
    assert set(numbers) == {stand_in(0)}

    # The coordinators' long, busy connections mustn't have slowed the way in for others.
    with timed("sign in phones", limit=4):
        calls = in_parallel(lambda pair: [Client(relay, sign_ins[n]) for n in pair], pairs[:CALLS])
    speeches = [str(i).ljust(4_092, ".") for i in range(CALLS)]
    with timed(f"hold {CALLS} calls at once on one number"):
        for (adopter, foster), (_, home) in zip(calls, pairs):
            adopter.expect(f"DIAL {stand_in(0)}", "OK")
            assert foster.read() == f"RING {stand_in(0)} {animal(home)}"
            foster.expect(f"ANSWER {stand_in(0)}", "OK")
            assert adopter.read() == f"ANSWERED {stand_in(0)}"
        for (adopter, _), speech in zip(calls, speeches):
            adopter.expect(f"SAY {speech}", "OK")
        for (_, foster), speech in zip(calls, speeches):
            assert foster.read() == f"HEAR {speech}"
    with timed("say a burst of lines, which mustn't put the listener behind"):
        (adopter, foster), burst = calls[0], speeches[:12]
        adopter.send(*[f"SAY {speech}" for speech in burst])
        assert [adopter.read() for _ in burst] == ["OK"] * len(burst)
        assert [foster.read() for _ in burst] == [f"HEAR {speech}" for speech in burst]
    with timed("end one of them"):
        relay.desk().expect(f"END {person(pairs[0][0])} {animal(pairs[0][1])}", "OK")
    assert [phone.read() for phone in calls[0]] == [f"CUT {stand_in(0)}"] * 2


def free_a_place(relay):
    client, last = relay.desk(), PEOPLE - 2  # An adopter, who also has an animal.
    client.expect(f"REMOVE {person(last)}", "ERR has_animals")
    client.expect(f"DISCHARGE {animal(last)}", "OK 0")
    client.expect("ENROLL extra +19990000", "ERR full")
    with timed("remove one of 100,000 people"):
        client.expect(f"REMOVE {person(last)}", "OK 1")
    assert len(client.run("ENROLL extra +19990000")) == 32
    client.expect("ENROLL another +19990001", "ERR full")


def write_all(relay, sign_ins, writer, numbers):
    """Signs a writer in, and leaves all the messages that fit on these numbers."""
    phone = Client(relay, sign_ins[writer])
    for number in numbers:
        for i in range(ON_ONE_NUMBER):
            phone.expect(f"TEXT {number} " + f"{writer} {i} ".ljust(500, "."), "OK")
    return phone


def fill_inboxes(relay):
    """Gives homes 0 to 3 an animal with an adopter on every number, and leaves all the messages
    that fit. Home 0 answers its adopters. Returns the people's sign-ins."""
    sign_ins = relay.enroll(10 + 4 * POOL)
    relay.in_bulk([f"ADD {stand_in(n)}" for n in range(POOL)])
    relay.in_bulk([f"PLACE {animal(n)} {person(n)}" for n in range(4)])
    introductions = [f"INTRODUCE {person(10 + n)} {animal(n // POOL)}" for n in range(4 * POOL)]
    numbers = relay.in_bulk(introductions)

    def write(writer, its_numbers):
        client = write_all(relay, sign_ins, writer, its_numbers)
        client.expect(f"TEXT {its_numbers[0]} more", "ERR full")
        client.leave()

    with timed(f"leave {MESSAGES} messages"):
        in_parallel(lambda n: write(10 + n, [numbers[n]]), range(4 * POOL))
        write(0, numbers[:POOL])
    Client(relay, sign_ins[1]).expect(f"TEXT {stand_in(0)} more", "ERR full")
    return sign_ins


def move_messages(relay, sign_ins):
    """Returns the new home's inbox."""
    client, home = relay.desk(), Client(relay, sign_ins[4])
    with timed("inbox"):
        before = Client(relay, sign_ins[0]).listing("INBOX")
    with timed("move with every inbox full"):
        assert len(client.listing(f"MOVE {animal(0)} {person(4)}")) == POOL
    notices = [home.read() for _ in range(POOL)]
    assert sorted(notices) == [f"MAIL {stand_in(n)} {animal(0)}" for n in range(POOL)]
    assert len(before) == 100 and home.listing("INBOX") == before
    adopter = Client(relay, sign_ins[10])
    assert [row.split()[3] for row in adopter.listing("INBOX")] == ["former"] * ON_ONE_NUMBER

    with timed("discharge with every inbox full"):
        for n in range(3):
            client.expect(f"DISCHARGE {animal(n)}", f"OK {POOL}")
    with timed("unread, behind 60,000 messages on resting numbers"):
        assert [row.split()[0] for row in client.listing("UNREAD")] == [person(3)] * 100
    with timed("clear one, and leave another in its place"):
        home.expect("CLEAR 1", "OK")
        Client(relay, sign_ins[3]).expect(f"TEXT {stand_in(0)} more", "OK")
    return home.listing("INBOX")


def remove_the_busiest(relay):
    """Removes an adopter who has every number, with full inboxes at both ends of each. Returns the
    line that their phone signed in with."""
    sign_ins = relay.enroll(POOL + 1)
    relay.in_bulk([f"ADD {stand_in(n)}" for n in range(POOL)])
    relay.in_bulk([f"PLACE {animal(n)} {person(n)}" for n in range(POOL)])
    numbers = relay.in_bulk([f"INTRODUCE {person(POOL)} {animal(n)}" for n in range(POOL)])

    in_parallel(lambda home: write_all(relay, sign_ins, home, [numbers[home]]).leave(), range(POOL))
    adopter, client = write_all(relay, sign_ins, POOL, numbers), relay.desk()
    with timed(f"remove an adopter with {POOL} introductions and every inbox full"):
        client.expect(f"REMOVE {person(POOL)}", f"OK {POOL}")
    assert adopter.read() == "BYE signed_out"
    return sign_ins[POOL]


with timed_relay() as relay:
    sign_ins = fill(relay)
    exhaust_and_move(relay)
    share_one_number(relay, sign_ins)
    free_a_place(relay)
    with timed("usage"):
        usage = relay.desk().listing("USAGE")
    assert len(usage) == 100 and usage[0] == f"{person(0)} live=0 resting={POOL} free=0"

# The first relay was killed, so this one shows what reached the disk.
with timed_relay() as relay:
    assert relay.desk().listing("USAGE") == usage
    with timed("stop"):
        relay.process.terminate()
        assert relay.process.wait(30) == 0

with timed_relay("messages") as relay:
    sign_ins = fill_inboxes(relay)
    inbox = move_messages(relay, sign_ins)

# Only a built relay has the real cipher. The store escapes a few bytes, so a part of a hash counts.
saved = saved_bytes("messages")
written = inbox[0].split(" ", 5)[5].encode()
assert written.endswith(b"." * 450) and person(4).encode() in saved
digest = hashlib.sha256(written).digest()
for trace in [b"." * 16, base64.b64encode(b"." * 15), b"2e" * 16, digest[:8], digest[8:16]]:
    assert trace not in saved, trace

with timed_relay("messages") as relay:
    assert Client(relay, sign_ins[4]).listing("INBOX") == inbox
    Client(relay, sign_ins[3]).expect(f"TEXT {stand_in(0)} more", "ERR full")

with timed_relay("removal") as relay:
    sign_in = remove_the_busiest(relay)

with timed_relay("removal") as relay:
    Client(relay, sign_in, "ERR denied")
    assert relay.desk().listing("UNREAD") == []
    assert relay.desk().listing("USAGE")[0] == f"{person(0)} live=0 resting=1 free={POOL - 1}"
    with timed(f"enroll them again, with {POOL} rests"):
        relay.in_bulk([f"ENROLL {person(POOL)} {own_number(POOL)}"])
    assert relay.desk().listing("USAGE")[0] == f"{person(POOL)} live=0 resting={POOL} free=0"
