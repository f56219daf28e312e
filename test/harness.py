"""What the scripts in test/ and slow/ share: starting a built relay, its clients and made-up names.

It has no #! line, so `stet test --scripts` doesn't run it.
"""
import contextlib
import os
import pathlib
import resource
import socket
import subprocess
from concurrent.futures import ThreadPoolExecutor

TOKEN = "a-token-for-this-script"
SECRET = "a-32-byte-secret-for-this-script"
WORKERS = 64
NAMED = ["ann", "bo", "cy", "fay", "gus"]


def spelled(n):
    """A name can't have digits, so this writes each as a letter."""
    return "".join(chr(ord("a") + int(digit)) for digit in f"{n:06}")


# These names and numbers are as long as the relay allows.

def person(n):
    return spelled(n).ljust(64, "p")


def animal(n):
    return spelled(n).ljust(64, "z")


def own_number(n):
    return f"+441{n:012}"


def stand_in(n):
    return f"+1555{n:011}"


def in_parallel(work, items):
    with ThreadPoolExecutor(WORKERS) as workers:
        return list(workers.map(work, items))


def saved_bytes(folder):
    return b"".join(file.read_bytes() for file in pathlib.Path(folder).iterdir())


class Client:
    """A connection that has sent this sign-in, and got this reply."""

    def __init__(self, relay, sign_in, reply="OK", timeout=120, receive_buffer=None):
        self.socket = socket.socket()
        if receive_buffer:
            self.socket.setsockopt(socket.SOL_SOCKET, socket.SO_RCVBUF, receive_buffer)
        self.socket.settimeout(timeout)
        self.socket.connect(relay.address)
        self.lines = self.socket.makefile("r", encoding="utf-8")
        self.expect(sign_in, reply)

    def send(self, *lines):
        self.socket.sendall("".join(f"{line}\n" for line in lines).encode())

    def read(self):
        return self.lines.readline().rstrip("\n")

    def read_ok(self, request):
        """Returns what follows the OK."""
        reply = self.read()
        assert reply.startswith("OK"), (request, reply)
        return reply[3:]

    def read_listing(self):
        return [self.read() for _ in range(int(self.read().removeprefix("OK ")))]

    def expect(self, request, expected):
        self.send(request)
        reply = self.read()
        assert reply == expected, (request, reply, expected)

    def run(self, request):
        self.send(request)
        return self.read_ok(request)

    def listing(self, request):
        self.send(request)
        return self.read_listing()

    def leave(self):
        self.socket.shutdown(socket.SHUT_RDWR)


class Relay:
    def __init__(self, process):
        """Waits until the process is listening."""
        line = process.stdout.readline()
        assert line.startswith(b"listening"), line
        self.process, self.address = process, ("127.0.0.1", int(line.rsplit(b":", 1)[1]))

    def desk(self, **options):
        return Client(self, f"COORDINATOR {TOKEN}", **options)

    def in_bulk(self, requests, batch_size=1):
        """Shares the requests among many coordinators, who each send a batch before they read.
        Returns what follows each OK."""
        def work(share):
            desk, replies = self.desk(), []
            for start in range(0, len(share), batch_size):
                batch = share[start:start + batch_size]
                desk.send(*batch)
                replies += [desk.read_ok(request) for request in batch]
            return replies

        desks = min(WORKERS, len(requests))
        shares = in_parallel(work, [requests[start::desks] for start in range(desks)])
        return [shares[i % desks][i // desks] for i in range(len(requests))]

    def enroll(self, count):
        """Enrolls this many people, from person(0) on. Returns the lines that they sign in with."""
        keys = self.in_bulk([f"ENROLL {person(n)} {own_number(n)}" for n in range(count)])
        return [f"PHONE {own_number(n)} {key}" for n, key in enumerate(keys)]

    def set_up_rescue(self):
        """Sets up src/rescue.tests' rescue, with its three introductions. Returns the sign-ins."""
        desk, sign_ins = self.desk(), {}
        for i, name in enumerate(NAMED, start=1):
            sign_ins[name] = f"PHONE +1555900{i} " + desk.run(f"ENROLL {name} +1555900{i}")
        for request in [
            "ADD +15550100", "ADD +15550101", "PLACE rex fay", "PLACE tom gus",
            "INTRODUCE ann rex", "INTRODUCE bo rex", "INTRODUCE ann tom",
        ]:
            desk.run(request)
        return sign_ins


@contextlib.contextmanager
def started(program, folder="data", flags=(), max_files=None):
    """Gives the relay's process at once, and kills it afterward."""
    def limit_files():
        resource.setrlimit(resource.RLIMIT_NOFILE, (max_files, max_files))

    with subprocess.Popen(
        [program, "--listen", f"127.0.0.1:{os.environ.get('PORT', 0)}", "--data", folder, *flags],
        env={**os.environ, "COORDINATORS": f"cora:{TOKEN}", "NUMBER_SECRET": SECRET},
        stdout=subprocess.PIPE,
        preexec_fn=limit_files if max_files else None,
    ) as process:
        try:
            yield process
        finally:
            process.kill()


@contextlib.contextmanager
def listening(*arguments, **options):
    """Like `started`, but gives a Relay once it's listening."""
    with started(*arguments, **options) as process:
        yield Relay(process)
