#!/usr/bin/env python3
"""Runs the largest invoice, and the most open jobs, through the built relay."""
import os
import queue
import socket
import subprocess
import threading
import time

PORT = int(os.environ["PORT"])
LONGEST_TEXT = "x" * 500


class Client:
    def __init__(self, name):
        self.socket = socket.create_connection(("127.0.0.1", PORT))
        self.replies, self.notices = queue.Queue(), queue.Queue()
        threading.Thread(target=self.read, daemon=True).start()
        self.run([f"HELLO secret-token-of-{name}"])

    def read(self):
        for line in self.socket.makefile():
            words = line.split()
            (self.replies if words[0] in ("OK", "ERR") else self.notices).put(words)

    def send(self, commands):
        self.socket.sendall("".join(f"{command}\n" for command in commands).encode())
        return [self.replies.get(timeout=60) for _ in commands]

    def run(self, commands):
        started = time.monotonic()
        for reply in self.send(commands):
            assert reply[0] == "OK", reply
        print(f"{len(commands)} x {commands[-1].split()[0]}: {time.monotonic() - started:.2f}s")

    def take(self, kind, count):
        found = []
        while len(found) < count:
            notice = self.notices.get(timeout=60)
            if notice[0] == kind:
                found.append(notice)
        return found


def largest_invoice(cora, ana, ben):
    ana.run(["CLAIM 64"])
    ben.run(["CLAIM 29"])
    whole = f"6403000000000000 1000000000000 1000000000000 {LONGEST_TEXT}"
    cora.run(["OPEN A"] + [f"ADD A {line} {whole}" for line in range(1, 1001)])
    cora.run(["FINISH A"])

    parts = " | ".join([f"2905000000000000 50000000000.000 50000000000.00 {LONGEST_TEXT}"] * 20)
    ana.run([f"SPLIT {job[1]} {parts}" for job in ana.take("JOB", 1000)])
    for _ in range(20):
        ben.run([f"ANSWER {job[1]} {LONGEST_TEXT}" for job in ben.take("JOB", 1000)])

    cora.take("REVIEW", 1)
    assert cora.take("ANSWER", 20_000) == [["ANSWER", "ben", LONGEST_TEXT]] * 20_000
    assert cora.notices.get(timeout=60) == ["END", "A"]
    cora.run(["STATUS A", "DELETE A"])


def most_jobs(cora, ana, ben):
    cora.run([f"OPEN {invoice}" for invoice in range(51)])
    cora.run([f"ADD {n // 1000} {n % 1000 + 1} 8482 1 1 bearing" for n in range(50_000)])
    assert cora.send(["ADD 50 1 8482 1 1 bearing"]) == [["ERR", "over_quota"]]

    ana.run(["CLAIM 84"])
    ben.run(["CLAIM 8"])
    jobs = ana.take("JOB", 1000)
    ana.socket.shutdown(socket.SHUT_RDWR)
    assert ben.take("JOB", 1000) == jobs


with open("staff.txt", "w") as staff:
    for name, role in [("cora", 1), ("ana", 2), ("ben", 2)]:
        print(name, role, f"secret-token-of-{name}", file=staff)

options = ["--listen", f"127.0.0.1:{PORT}", "--staff", "staff.txt", "--data", "data"]
relay = subprocess.Popen([os.environ["PROGRAM"], *options], stdout=subprocess.PIPE)
try:
    assert relay.stdout.readline().startswith(b"listening")
    clients = [Client(name) for name in ("cora", "ana", "ben")]
    largest_invoice(*clients)
    most_jobs(*clients)
    relay.terminate()
    assert relay.wait(timeout=30) == 0
finally:
    relay.kill()
