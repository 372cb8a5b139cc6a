#!/usr/bin/env python3
"""A clerk can delete her invoices while the relay's memory is full."""
import itertools

from memory import RELAY_REFUSES_FIRST, STORE_REFUSES_FIRST, fill_memory
from relay import serving

STAFF = {"cora": 1, "carl": 1, "ana": 2}


def review(cora, ana, invoice, size, asks=False):
    """Has each short line recoded or asked about, and answered. Returns whether there was room."""
    lines = [f"ADD {invoice} {line} 6403 10 100 shoes" for line in range(1, size + 1)]
    if not cora.has_room_for([f"OPEN {invoice}", *lines, f"FINISH {invoice}"]):
        return False
    jobs = ana.take("JOB", size)
    if not ana.has_room_for(f"ASK {job[1]} why" if asks else f"RECODE {job[1]} 640399" for job in jobs):
        return False
    if not ana.has_room_for(f"ANSWER {job[1]} fine" for job in (jobs if asks else ana.take("JOB", size))):
        return False
    assert cora.take_review()[0] == ["REVIEW", invoice]
    return True


def short_lines(cora, carl, ana):
    ana.run(["CLAIM 64"])
    shapes = dict(zip("ABCDEF", itertools.product([300, 100, 1000], [False, True])))
    for invoice, (size, asks) in shapes.items():
        assert review(cora, ana, invoice, size, asks)

    for invoice in shapes:
        fill_memory(carl)
        cora.run([f"DELETE {invoice}"])
    cora.run(["LIST"])
    assert not any(notice[0] == "INVOICE" for notice in cora.take_rest())


def filled_by_reviews(cora, ana):
    ana.run(["CLAIM 64"])
    names = (f"I{number}" for number in itertools.count(1))
    reviewed = list(itertools.takewhile(lambda invoice: review(cora, ana, invoice, 500), names))
    cora.run([f"DELETE {invoice}" for invoice in reviewed])
    cora.run(["OPEN new", "ADD new 1 6403 10 100 shoes"])


def topped_up_by_reviews(cora, carl, ana):
    last = fill_memory(carl)
    carl.run([f"DELETE {last - back}" for back in range(2)])
    filled_by_reviews(cora, ana)


if __name__ == "__main__":
    with serving(STAFF, STET_MEMORY=STORE_REFUSES_FIRST) as clients:
        short_lines(*clients)
    with serving(STAFF, STET_MEMORY=RELAY_REFUSES_FIRST) as clients:
        topped_up_by_reviews(*clients)
