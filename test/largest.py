#!/usr/bin/env python3
"""Runs the built relay at its limits, on real sockets and a real disk.

PROGRAM is the relay and PORT is a free port. It prints how long each part takes.
"""
import base64
import contextlib
import hashlib
import math
import os
import pathlib
import socket
import subprocess
import time
from concurrent.futures import ThreadPoolExecutor

PORT = int(os.environ["PORT"])
TOKEN = "a-token-for-this-script"
SECRET = "a-32-byte-secret-for-this-script"
POOL, PEOPLE, ANIMALS, CALLS, DESKS = 1_000, 100_000, 100_000, 400, 64
MESSAGES, ON_ONE_NUMBER = 100_000, 20


def spelled(n):
    return "".join(chr(ord("a") + int(digit)) for digit in f"{n:06}")


def person(n):
    return spelled(n).ljust(64, "p")


def animal(n):
    return spelled(n).ljust(64, "z")


def own_number(n):
    return f"+441{n:012}"


def stand_in(n):
    return f"+1555{n:011}"


class Client:
    def __init__(self, sign_in, reply="OK"):
        self.socket = socket.create_connection(("127.0.0.1", PORT), timeout=120)
        self.lines = self.socket.makefile("r", encoding="utf-8")
        self.expect(sign_in, reply)

    def read(self):
        return self.lines.readline().rstrip("\n")

    def ask(self, line):
        self.socket.sendall(f"{line}\n".encode())
        return self.read()

    def expect(self, line, expected):
        reply = self.ask(line)
        assert reply == expected, (line, reply, expected)

    def listing(self, line):
        return [self.read() for _ in range(int(self.ask(line).removeprefix("OK ")))]


def desk():
    return Client(f"COORDINATOR {TOKEN}")


def in_bulk(lines):
    """Shares the requests among many coordinators, and returns what follows each OK."""
    def work(start):
        client = desk()
        return [client.ask(line) for line in lines[start::DESKS]]

    with ThreadPoolExecutor(DESKS) as workers:
        shares = list(workers.map(work, range(DESKS)))
    replies = [shares[i % DESKS][i // DESKS] for i in range(len(lines))]
    assert all(reply.startswith("OK") for reply in replies), {r for r in replies if r[:2] != "OK"}
    return [reply[3:] for reply in replies]


@contextlib.contextmanager
def timed(what, limit=math.inf):
    start = time.monotonic()
    yield
    seconds = time.monotonic() - start
    print(f"{seconds:7.3f} s  {what}", flush=True)
    assert seconds < limit, f"{what}: over {limit} s"


@contextlib.contextmanager
def relay(folder="data"):
    command = [os.environ["PROGRAM"], "--listen", f"127.0.0.1:{PORT}", "--data", folder]
    environment = {**os.environ, "COORDINATORS": f"cora:{TOKEN}", "NUMBER_SECRET": SECRET}
    process = subprocess.Popen(command, env=environment, stdout=subprocess.PIPE)
    try:
        with timed("start"):
            assert process.stdout.readline().startswith(b"listening")
        yield process
    finally:
        process.kill()
        process.wait()


def fill():
    """Fills every table, with animal n at person n's home. Returns the people's keys."""
    with timed("enroll"):
        keys = in_bulk([f"ENROLL {person(n)} {own_number(n)}" for n in range(PEOPLE)])
    with timed("place"):
        in_bulk([f"PLACE {animal(n)} {person(n)}" for n in range(ANIMALS)])
    with timed("add numbers"):
        in_bulk([f"ADD {stand_in(n)}" for n in range(POOL)])
    with timed("rekey, which looks through the whole pool"):
        keys[0] = in_bulk([f"REKEY {person(0)} {own_number(0)}"])[0]
    for line in ["ADD +19990000", "ENROLL extra +19990000", f"PLACE extra {person(0)}"]:
        desk().expect(line, "ERR full")
    return keys


def exhaust_and_move():
    with timed("give one home every number"):
        numbers = in_bulk([f"INTRODUCE {person(10 + n)} {animal(0)}" for n in range(POOL)])
    assert sorted(numbers) == [stand_in(n) for n in range(POOL)]
    client = desk()
    client.expect(f"INTRODUCE {person(2)} {animal(0)}", "ERR exhausted")

    # The new home has only one number free, so each of the rest searches the whole pool.
    in_bulk([f"INTRODUCE {person(10 + POOL + n)} {animal(1)}" for n in range(POOL - 1)])
    with timed("move to a home that's nearly full"):
        fates = [row.split()[1] for row in client.listing(f"MOVE {animal(0)} {person(1)}")]
    assert fates == ["kept"] + ["ended"] * (POOL - 1)
    with timed("move to an empty home"):
        assert len(client.listing(f"MOVE {animal(1)} {person(2)}")) == POOL - 1
    assert len(client.listing(f"LINES {person(1)}")) == POOL
    with timed("discharge"):
        client.expect(f"DISCHARGE {animal(1)}", f"OK {POOL - 1}")


def share_one_number(keys):
    pairs = [(n, n + 1) for n in range(10 + 2 * POOL, PEOPLE, 2)]
    with timed("introduce everyone else in pairs"):
        numbers = in_bulk([f"INTRODUCE {person(a)} {animal(f)}" for a, f in pairs])
    assert set(numbers) == {stand_in(0)}

    def sign_in(pair):
        return [Client(f"PHONE {own_number(n)} {keys[n]}") for n in pair]

    # The coordinators' long, busy connections mustn't have slowed the way in for others.
    with timed("sign in phones", limit=4), ThreadPoolExecutor(DESKS) as workers:
        calls = list(workers.map(sign_in, pairs[:CALLS]))
    speeches = [str(i).ljust(4_092, ".") for i in range(CALLS)]
    with timed(f"hold {CALLS} calls at once on one number"):
        for (adopter, foster), (_, home) in zip(calls, pairs):
            adopter.expect(f"DIAL {stand_in(0)}", "OK")
            assert foster.read() == f"RING {stand_in(0)} {animal(home)}"
            foster.expect(f"ANSWER {stand_in(0)}", "OK")
            assert adopter.read() == f"ANSWERED {stand_in(0)}"
        for (adopter, _), speech in zip(calls, speeches):
            adopter.expect(f"SAY {speech}", "OK")
        for (_, foster), speech in zip(calls, speeches):
            assert foster.read() == f"HEAR {speech}"
    with timed("say a burst of lines, which mustn't put the listener behind"):
        (adopter, foster), burst = calls[0], speeches[:12]
        adopter.socket.sendall("".join(f"SAY {speech}\n" for speech in burst).encode())
        assert [adopter.read() for _ in burst] == ["OK"] * len(burst)
        assert [foster.read() for _ in burst] == [f"HEAR {speech}" for speech in burst]
    with timed("end one of them"):
        desk().expect(f"END {person(pairs[0][0])} {animal(pairs[0][1])}", "OK")
    assert [phone.read() for phone in calls[0]] == [f"CUT {stand_in(0)}"] * 2


def free_a_place():
    client, last = desk(), PEOPLE - 2  # An adopter, who also has an animal.
    client.expect(f"REMOVE {person(last)}", "ERR has_animals")
    client.expect(f"DISCHARGE {animal(last)}", "OK 0")
    client.expect("ENROLL extra +19990000", "ERR full")
    with timed("remove one of 100,000 people"):
        client.expect(f"REMOVE {person(last)}", "OK 1")
    assert client.ask("ENROLL extra +19990000").startswith("OK ")
    client.expect("ENROLL another +19990001", "ERR full")


def words(writer, i):
    return f"{writer} {i} ".ljust(500, ".")


def fill_inboxes():
    """Gives homes 0 to 3 an animal with an adopter on every number, and leaves all the messages
    that fit. Home 0 answers its adopters. Returns a function that signs a person in."""
    keys = in_bulk([f"ENROLL {person(n)} {own_number(n)}" for n in range(10 + 4 * POOL)])
    in_bulk([f"ADD {stand_in(n)}" for n in range(POOL)])
    in_bulk([f"PLACE {animal(n)} {person(n)}" for n in range(4)])
    numbers = in_bulk([f"INTRODUCE {person(10 + n)} {animal(n // POOL)}" for n in range(4 * POOL)])

    def phone(n):
        return Client(f"PHONE {own_number(n)} {keys[n]}")

    def write(writer, its_numbers):
        client = phone(writer)
        for number in its_numbers:
            for i in range(ON_ONE_NUMBER):
                client.expect(f"TEXT {number} {words(writer, i)}", "OK")
        client.expect(f"TEXT {its_numbers[0]} more", "ERR full")
        client.socket.shutdown(socket.SHUT_RDWR)

    with timed(f"leave {MESSAGES} messages"):
        with ThreadPoolExecutor(DESKS) as workers:
            list(workers.map(lambda n: write(10 + n, [numbers[n]]), range(4 * POOL)))
        write(0, numbers[:POOL])
    phone(1).expect(f"TEXT {stand_in(0)} more", "ERR full")
    return phone


def move_messages(phone):
    """Returns the new home's inbox."""
    client, home = desk(), phone(4)
    with timed("inbox"):
        before = phone(0).listing("INBOX")
    with timed("move with every inbox full"):
        assert len(client.listing(f"MOVE {animal(0)} {person(4)}")) == POOL
    notices = [home.read() for _ in range(POOL)]
    assert sorted(notices) == [f"MAIL {stand_in(n)} {animal(0)}" for n in range(POOL)]
    assert len(before) == 100 and home.listing("INBOX") == before
    assert [row.split()[3] for row in phone(10).listing("INBOX")] == ["former"] * ON_ONE_NUMBER

    with timed("discharge with every inbox full"):
        for n in range(3):
            client.expect(f"DISCHARGE {animal(n)}", f"OK {POOL}")
    with timed("unread, behind 60,000 messages on resting numbers"):
        assert [row.split()[0] for row in client.listing("UNREAD")] == [person(3)] * 100
    with timed("clear one, and leave another in its place"):
        home.expect("CLEAR 1", "OK")
        phone(3).expect(f"TEXT {stand_in(0)} more", "OK")
    return home.listing("INBOX")


def remove_the_busiest():
    """Removes an adopter who has every number, with full inboxes at both ends of each. Returns the
    line that their phone signed in with."""
    keys = in_bulk([f"ENROLL {person(n)} {own_number(n)}" for n in range(POOL + 1)])
    in_bulk([f"ADD {stand_in(n)}" for n in range(POOL)])
    in_bulk([f"PLACE {animal(n)} {person(n)}" for n in range(POOL)])
    numbers = in_bulk([f"INTRODUCE {person(POOL)} {animal(n)}" for n in range(POOL)])

    def write(writer, its_numbers):
        client = Client(f"PHONE {own_number(writer)} {keys[writer]}")
        for number in its_numbers:
            for i in range(ON_ONE_NUMBER):
                client.expect(f"TEXT {number} {words(writer, i)}", "OK")
        return client

    def write_and_leave(home):
        write(home, [numbers[home]]).socket.shutdown(socket.SHUT_RDWR)

    with ThreadPoolExecutor(DESKS) as workers:
        list(workers.map(write_and_leave, range(POOL)))
    adopter, client = write(POOL, numbers), desk()
    with timed(f"remove an adopter with {POOL} introductions and every inbox full"):
        client.expect(f"REMOVE {person(POOL)}", f"OK {POOL}")
    assert adopter.read() == "BYE signed_out"
    return f"PHONE {own_number(POOL)} {keys[POOL]}"


with relay():
    keys = fill()
    exhaust_and_move()
    share_one_number(keys)
    free_a_place()
    with timed("usage"):
        usage = desk().listing("USAGE")
    assert len(usage) == 100 and usage[0] == f"{person(0)} live=0 resting={POOL} free=0"

# The first relay was killed, so this one shows what reached the disk.
with relay() as process:
    assert desk().listing("USAGE") == usage
    with timed("stop"):
        process.terminate()
        assert process.wait(30) == 0

with relay("messages"):
    phone = fill_inboxes()
    inbox = move_messages(phone)

# Only a built relay has the real cipher. The store escapes a few bytes, so a part of a hash counts.
saved = b"".join(file.read_bytes() for file in pathlib.Path("messages").iterdir())
written = inbox[0].split(" ", 5)[5].encode()
assert written.endswith(b"." * 450) and person(4).encode() in saved
digest = hashlib.sha256(written).digest()
for trace in [b"." * 16, base64.b64encode(b"." * 15), b"2e" * 16, digest[:8], digest[8:16]]:
    assert trace not in saved, trace

with relay("messages"):
    assert phone(4).listing("INBOX") == inbox
    phone(3).expect(f"TEXT {stand_in(0)} more", "ERR full")

with relay("removal"):
    sign_in = remove_the_busiest()

with relay("removal"):
    Client(sign_in, "ERR denied")
    assert desk().listing("UNREAD") == []
    assert desk().listing("USAGE")[0] == f"{person(0)} live=0 resting=1 free={POOL - 1}"
    with timed(f"enroll them again, with {POOL} rests"):
        in_bulk([f"ENROLL {person(POOL)} {own_number(POOL)}"])
    assert desk().listing("USAGE")[0] == f"{person(POOL)} live=0 resting={POOL} free=0"
