#!/usr/bin/env python3
"""A clerk can delete any invoice while the relay's memory is full.

An argument chooses other random shapes.
"""
import itertools
import random
import sys

from memory import RELAY_REFUSES_FIRST, STORE_REFUSES_FIRST, STORE_REFUSES_SOONEST, fill_memory
from relay import LONGEST_NAME, LONGEST_TEXT, run_cases, serving, split_into_most_parts
from shapes import Shape, delete_each, draw_shape

STAFF = {"cora": 1, "carl": 1, "ana": 2}


# ## Answered invoices


def review(cora, ana, invoice, size, asks=False):
    """Has each short line recoded or asked about, and answered. Returns whether there was room."""
    lines = [f"ADD {invoice} {line} 6403 10 100 shoes" for line in range(1, size + 1)]
    if not cora.has_room_for([f"OPEN {invoice}", *lines, f"FINISH {invoice}"]):
        return False
    jobs = ana.take("JOB", size)
    if not ana.has_room_for(f"ASK {job[1]} why" if asks else f"RECODE {job[1]} 640399" for job in jobs):
        return False
    if not ana.has_room_for(f"ANSWER {job[1]} fine" for job in (jobs if asks else ana.take("JOB", size))):
        return False
    assert cora.take_review()[0] == ["REVIEW", invoice]
    return True


def review_until_full_and_delete(cora, ana):
    ana.run(["CLAIM 64"])
    names = (f"I{number}" for number in itertools.count(1))
    reviewed = list(itertools.takewhile(lambda invoice: review(cora, ana, invoice, 500), names))
    cora.run([f"DELETE {invoice}" for invoice in reviewed])
    cora.run(["OPEN new", "ADD new 1 6403 10 100 shoes"])


def topped_up_by_reviews():
    with serving(STAFF, STET_MEMORY=RELAY_REFUSES_FIRST) as (cora, carl, ana):
        last = fill_memory(carl)
        carl.run([f"DELETE {last - back}" for back in range(2)])
        review_until_full_and_delete(cora, ana)


def short_lines():
    """These free the least memory for the number of histories that they have."""
    with serving(STAFF, STET_MEMORY=STORE_REFUSES_FIRST) as (cora, carl, ana):
        ana.run(["CLAIM 64"])
        shapes = dict(zip("ABCDEF", itertools.product([300, 100, 1000], [False, True])))
        for invoice, (size, asks) in shapes.items():
            assert review(cora, ana, invoice, size, asks)

        for invoice in shapes:
            fill_memory(carl)
            cora.run([f"DELETE {invoice}"])
        cora.run(["LIST"])
        assert not any(notice[0] == "INVOICE" for notice in cora.take_rest())


def most_histories():
    """Each of 20,000 answers has a trail and a reply, which are too many to erase in one change."""
    with serving(STAFF, STET_MEMORY=STORE_REFUSES_FIRST) as (cora, carl, ana):
        ana.run(["CLAIM 64"])
        cora.run(["OPEN A"])
        for first in range(1, 1001, 10):
            cora.run([f"ADD A {line} 64 20 20 x" for line in range(first, first + 10)])
            for _, job, *_ in ana.take("JOB", 10):
                ana.run([f"ASK {job} Leather?"])
                cora.run([f"REPLY {job}.1 Yes"])
                ana.run([split_into_most_parts(job, "64999 1 1 x")])
            ana.run([f"ANSWER {job[1]} ok" for job in ana.take("JOB", 200)])

        fill_memory(carl)
        cora.run(["DELETE A"])


# ## Invoices with thousands of open jobs


def split_lines(cora, ana, size, text="x"):
    ana.run(["CLAIM 64"])
    cora.run(["OPEN A"] + [f"ADD A {line} 64 20 20 x" for line in range(1, size + 1)])
    ana.run([split_into_most_parts(job[1], f"34 1 1 {text}") for job in ana.take("JOB", size)])


def unclaimed_jobs():
    with serving(STAFF, STET_MEMORY=STORE_REFUSES_SOONEST) as (cora, carl, ana):
        split_lines(cora, ana, 1000)
        fill_memory(carl)
        cora.run(["DELETE A"])
        assert cora.send(["STATUS A"]) == [["ERR", "missing"]]


def line_by_line():
    with serving(STAFF, STET_MEMORY=STORE_REFUSES_SOONEST) as (cora, carl, ana):
        split_lines(cora, ana, 1000)
        fill_memory(carl)
        cora.run([f"REMOVE A {line}" for line in range(1, 1001)] + ["DELETE A"])


def after_long_answers():
    memory = "60M"  # This has room for 10,000 jobs, but not for their answers once it's been filled.
    with serving(STAFF | {LONGEST_NAME: 2}, STET_MEMORY=memory) as (cora, carl, ana, ben):
        ben.run(["CLAIM 3"])
        split_lines(cora, ana, 500)
        cora.run(["FINISH A"])
        fill_memory(carl)
        assert not ben.has_room_for(f"ANSWER {job} {LONGEST_TEXT}" for job in range(501, 10_501))
        cora.run(["DELETE A"])
        assert cora.send(["STATUS A"]) == [["ERR", "missing"]]


def stopped_partway():
    """The relay is stopped as it erases an invoice, and the next one finishes that."""
    with serving({"cora": 1, "ana": 2}, keeps_data=True) as (cora, ana):
        split_lines(cora, ana, 1000, LONGEST_TEXT)
        ana.run(["CLAIM 3"])
        ana.take("JOB", 1000)
        cora.socket.sendall(b"DELETE A\n")
        ana.take("GONE", 1)

    memory = "30M"  # This is too little to start with, unless the invoice is erased first.
    with serving({"cora": 1}, STET_MEMORY=memory) as [cora]:
        cora.run(["OPEN A", "ADD A 1 64 1 1 x"])


# ## Invoices of any shape


def random_shapes():
    rng = random.Random(sys.argv[1] if len(sys.argv) > 1 else "0")
    delete_each([draw_shape(rng) for _ in range(16)], clerk="cora", name_size=1)


def extreme_shapes():
    """The most histories, archived lines and open questions that can be made within a minute."""
    shapes = [
        Shape(lines=1000, recodes=1),
        Shape(lines=200, earlier_reviews=9),
        Shape(lines=25, parts=20, questions=20, is_answered=False),
    ]
    delete_each(shapes, clerk=LONGEST_NAME, name_size=64)


if __name__ == "__main__":
    run_cases(
        extreme_shapes,
        topped_up_by_reviews,
        most_histories,
        random_shapes,
        short_lines,
        after_long_answers,
        unclaimed_jobs,
        line_by_line,
        stopped_partway,
    )
