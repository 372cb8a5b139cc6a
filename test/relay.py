"""What the scripts here share: the built relay, and a client for it."""
import concurrent.futures
import contextlib
import os
import pathlib
import queue
import re
import shutil
import socket
import subprocess
import sys
import tempfile
import threading
import time

COMMAND = [os.environ["PROGRAM"], "--listen", "127.0.0.1:0", "--data", "data"]
LOG = pathlib.Path("relay.log")
LONGEST_NAME = "b" * 255
LONGEST_TEXT = "x" * 500

port = None  # The relay chooses a free one each time that it starts.


class DidNotStart(Exception):
    """Its arguments are the relay's exit code and last message."""


class Client:
    def __init__(self, name):
        self.socket = socket.create_connection(("127.0.0.1", port))
        self.replies, self.notices = queue.Queue(), queue.Queue()
        threading.Thread(target=self.read, daemon=True).start()
        self.run([f"HELLO secret-token-of-{name}"])

    def read(self):
        with contextlib.suppress(ConnectionResetError):
            for line in self.socket.makefile():
                words = line.split()
                (self.replies if words[0] in ("OK", "ERR", "BYE") else self.notices).put(words)
        self.replies.put(["the connection closed"])

    def send(self, commands):
        self.socket.sendall("".join(f"{command}\n" for command in commands).encode())
        return [self.replies.get(timeout=60) for _ in commands]

    def run(self, commands):
        started = time.monotonic()
        for reply in self.send(commands):
            assert reply[0] == "OK", reply
        print(f"{len(commands)} x {commands[-1].split()[0]}: {time.monotonic() - started:.2f}s")

    def has_room_for(self, commands):
        """Sends commands that only a lack of memory may refuse, and stops at the first that it does."""
        for command in commands:
            [reply] = self.send([command])
            if reply != ["OK"]:
                assert reply == ["ERR", "try_later"], (command, reply)
                return False
        return True

    def take(self, kind, count):
        found = []
        while len(found) < count:
            notice = self.notices.get(timeout=60)
            if notice[0] == kind:
                found.append(notice)
        return found

    def take_rest(self):
        return [self.notices.get() for _ in range(self.notices.qsize())]

    def take_review(self):
        lines = self.take("REVIEW", 1)
        while lines[-1][0] != "END":
            lines.append(self.notices.get(timeout=60))
        return lines


def split_into_most_parts(job, goods):
    """Returns the command that splits a job into 20 parts, each with those goods."""
    return f"SPLIT {job} " + " | ".join([goods] * 20)


def hang_up(specialist, clerk, invoice, desks):
    """Expects that the invoice's jobs soon come to be at those desks."""
    specialist.socket.shutdown(socket.SHUT_RDWR)
    for _ in range(60):
        time.sleep(1)
        clerk.run([f"STATUS {invoice}"])
        if [pending[2:] for pending in clerk.take("PENDING", len(desks))] == desks:
            return
    raise AssertionError(f"the jobs didn't all become {desks[0]}")


@contextlib.contextmanager
def serving(roles, absent={}, keeps_data=False, **environment):
    """Runs a relay, and gives a signed-in client for each name in `roles`.

    Those in `absent` are on the staff too. With `keeps_data`, the next relay starts from what this
    one saved.
    """
    global port
    with open("staff.txt", "w") as staff:
        for name, role in (roles | absent).items():
            print(name, role, f"secret-token-of-{name}", file=staff)

    command = [*COMMAND, "--staff", "staff.txt"]
    with open(LOG, "w") as log:
        relay = subprocess.Popen(command, stdout=subprocess.PIPE, stderr=log, env=os.environ | environment)
    try:
        greeting = relay.stdout.readline()
        if not greeting.startswith(b"listening"):
            raise DidNotStart(relay.wait(timeout=30), LOG.read_text().splitlines()[-1])
        port = int(greeting.rpartition(b":")[2])
        yield [Client(name) for name in roles]
        relay.terminate()
        assert relay.wait(timeout=30) == 0
        assert not re.search("task stopped|couldn't erase", LOG.read_text())
        if not keeps_data:
            shutil.rmtree("data")
    finally:
        relay.kill()
        sys.stderr.write(LOG.read_text())


def run_cases(*cases):
    """Runs the cases side by side, each in a folder of its own. Put the slowest first."""
    folders = [tempfile.mkdtemp(prefix=case.__name__, dir=os.getcwd()) for case in cases]
    with concurrent.futures.ProcessPoolExecutor(max_workers=4) as pool:
        list(pool.map(run_in, folders, cases))


def run_in(folder, case):
    os.chdir(folder)
    case()
