#!/usr/bin/env python3
"""Runs the largest invoice, and the most open jobs, through the built relay."""
import socket

from relay import LONGEST_TEXT, Client, serving, split_into_most_parts


def largest_invoice(cora, ana, ben):
    ana.run(["CLAIM 64"])
    ben.run(["CLAIM 29"])
    whole = f"6403000000000000 1000000000000 1000000000000 {LONGEST_TEXT}"
    cora.run(["OPEN A"] + [f"ADD A {line} {whole}" for line in range(1, 1001)])
    cora.run(["FINISH A"])

    part = f"2905000000000000 50000000000.000 50000000000.00 {LONGEST_TEXT}"
    ana.run([split_into_most_parts(job[1], part) for job in ana.take("JOB", 1000)])
    for _ in range(20):
        ben.run([f"ANSWER {job[1]} {LONGEST_TEXT}" for job in ben.take("JOB", 1000)])

    cora.take("REVIEW", 1)
    assert cora.take("ANSWER", 20_000) == [["ANSWER", "ben", LONGEST_TEXT]] * 20_000
    assert cora.notices.get(timeout=60) == ["END", "A"]
    correct_one_line(cora, ana)
    cora.run(["STATUS A", "DELETE A"])


def correct_one_line(cora, ana):
    cora.run(["SHOW A 1"])
    first = cora.take_review()
    ana.run(["CLAIM 2905"])
    cora.run(["REOPEN A", f"DISPUTE A 1 2905000000000000 {LONGEST_TEXT}", "FINISH A"])
    ana.run([f"ANSWER {job[1]} fine" for job in ana.take("JOB", 20)])
    assert cora.take_review()[42:] == first[42:-1] + [["CHANGED", "1"], ["END", "A"]]
    cora.run(["SHOW A 1"])
    assert cora.take_review() == first


def largest_shares(cora, ana):
    """Each line's exact shares end in .9995, so one of its 20 parts has to be rounded down."""
    whole = f"6403000000000000 1000000000000 999999999999.99 {LONGEST_TEXT}"
    cora.run(["OPEN B"] + [f"ADD B {line} {whole}" for line in range(1, 1001)])
    jobs = [job[1] for job in ana.take("JOB", 1000)]
    for part, count in [("1 1 * x", 2000), ("1 1000000000000 * x", 800)]:
        assert ana.send([f"SPLIT {jobs[0]} {'|'.join([part] * count)}"]) == [["ERR", "over_quota"]]

    part = f"3405000000000000 50000000000.000 * {LONGEST_TEXT}"
    ana.run([split_into_most_parts(job, part) for job in jobs])
    cora.run(["STATUS B", "DELETE B"])
    values = [part[3] for part in cora.take("PART", 20_000)]
    assert values == (["50000000000.00"] * 19 + ["49999999999.99"]) * 1000


def most_jobs(cora, ana, ben):
    cora.run([f"OPEN {invoice}" for invoice in range(51)])
    cora.run(["ADD 50 2 64 2 2 shoes"])
    ana.run([f"SPLIT {ana.take('JOB', 1)[0][1]} 641 1 1 left | 641 1 1 right"])
    ana.run([f"ANSWER {job[1]} fine" for job in ana.take("JOB", 2)])
    cora.run([f"ADD {n // 1000} {n % 1000 + 1} 8482 1 1 bearing" for n in range(50_000)])
    assert cora.send(["ADD 50 1 8482 1 1 bearing"]) == [["ERR", "over_quota"]]

    # There's room for only one of the two parts, so neither loses its answer.
    cora.run(["REMOVE 49 1000"])
    assert cora.send(["DISPUTE 50 2 641 Why?"]) == [["ERR", "over_quota"]]
    cora.run(["ADD 49 1000 8482 1 1 bearing"])

    ana.run(["CLAIM 84"])
    ben.run(["CLAIM 8"])
    jobs = ana.take("JOB", 1000)
    ana.socket.shutdown(socket.SHUT_RDWR)
    assert ben.take("JOB", 1000) == jobs

    # Ana's claim may come during the hand-on, and Ben's then takes all 50,000 at once.
    for specialist, name, prefix in [(Client("ana"), "ana", "84"), (ben, "ben", "848")]:
        specialist.run([f"CLAIM {prefix}"])
        cora.run([f"STATUS {invoice}" for invoice in range(50)])
        assert all(pending[2:] == ["specialist", name] for pending in cora.take("PENDING", 50_000))


with serving({"cora": 1, "ana": 2, "ben": 2}) as clients:
    largest_invoice(*clients)
    most_jobs(*clients)

with serving({"cora": 1, "ana": 2}) as (cora, ana):
    ana.run(["CLAIM 64"])
    largest_shares(cora, ana)
