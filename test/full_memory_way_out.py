#!/usr/bin/env python3
"""After recodes, answers and amendments have had all the memory that they may, the whole staff can sign in.

The clerk whose connection needs the most memory is then sent everything, and deletes it.
"""
import socket

from memory import CRAMPED, RELAY_REFUSES_FIRST, SHORT_LINES, add_short_lines, fill_memory
from relay import LONGEST_NAME, LONGEST_TEXT, Client, serving

INVOICES = [f"{number:064}" for number in range(1000)]
LINES = range(1, 1001)


def most_reviews_and_questions(cora, ana):
    ana.run(["CLAIM 64"])
    for invoice in INVOICES[:-1]:
        assert cora.has_room_for([f"OPEN {invoice}", f"ADD {invoice} 1 64 1 1 x", f"FINISH {invoice}"])
    ana.run([f"ANSWER {job[1]} fine" for job in ana.take("JOB", 999)])
    cora.run([f"OPEN {INVOICES[-1]}"] + [f"ADD {INVOICES[-1]} {line} 64 2 2 x" for line in LINES])
    jobs = [job[1] for job in ana.take("JOB", 1000)]
    ana.run([f"ASK {job} Why?" for job in jobs])


def use_up_the_reserve(carl, ben):
    """Carl's short lines grow in ways that the store allows once it's full."""
    add_short_lines(carl)
    ben.run(["CLAIM 29"])
    first = int(ben.take("JOB", 1)[0][1])
    fill_memory(carl)

    for _ in range(2):
        jobs = iter(range(first, first + 2000))
        ben.has_room_for(f"RECODE {next(jobs)} 3400000000000000" for _ in range(200))
        ben.has_room_for(f"ANSWER {job} {LONGEST_TEXT}" for job in jobs)
        first += 2000
    untouched = SHORT_LINES[4000:]
    amendments = (f"AMEND {invoice} {line} 34 2 2 {LONGEST_TEXT[:100]}" for invoice, line in untouched)
    assert not carl.has_room_for(amendments)


def way_out(cora, carl, ana, ben, latecomers):
    most_reviews_and_questions(cora, ana)
    cora.socket.shutdown(socket.SHUT_RDWR)
    use_up_the_reserve(carl, ben)

    for name in latecomers:
        Client(name)
    cora = Client(LONGEST_NAME)
    assert cora.take("END", 999) == [["END", invoice] for invoice in INVOICES[:-1]]
    cora.take("QUESTION", 1000)
    cora.run(["LIST", f"SHOW {INVOICES[0]} 1"] + [f"DELETE {invoice}" for invoice in INVOICES])


for memory, count in [(RELAY_REFUSES_FIRST, 60), (CRAMPED, 6)]:
    latecomers = {f"{number:0255}": number % 3 + 1 for number in range(count)}
    with serving({LONGEST_NAME: 1, "carl": 1, "ana": 2, "ben": 2}, latecomers, STET_MEMORY=memory) as clients:
        way_out(*clients, latecomers)
