#!/usr/bin/env python3
"""Whatever has used up the memory, everyone can sign in, make 50 claims, read reviews and delete."""
import itertools
import socket
import time

from memory import CRAMPED, RELAY_REFUSES_FIRST, SHORT_LINES, add_short_lines, fill_memory
from relay import LONGEST_NAME, LONGEST_TEXT, Client, run_cases, serving

INVOICES = [f"{number:064}" for number in range(1000)]
LINES = range(1, 1001)
OTHERS = {"ana": 2, "sue": 3, "cora": 1}


# ## After long answers


def answer_until_refused_and_collect(memory, description):
    with serving({"cora": 1, "ana": 2}, absent={"sue": 3}, STET_MEMORY=memory) as (cora, ana):
        ana.run(["CLAIM 64"])
        for invoices in itertools.count(1):
            lines = [f"ADD I{invoices} {line} 640399 10 100 {description}" for line in range(1, 1001)]
            if not cora.has_room_for([f"OPEN I{invoices}", *lines, f"FINISH I{invoices}"]):
                break
        assert ana.has_room_for(f"ANSWER {job} {LONGEST_TEXT}" for job in range(1, 2001))
        assert not ana.has_room_for(f"ANSWER {job} {LONGEST_TEXT}" for job in itertools.count(2001))

        Client("sue")
        review = cora.take_review()
        assert review[0] == ["REVIEW", "I1"] and len(review) == 3002
        cora.socket.shutdown(socket.SHUT_RDWR)
        time.sleep(1)  # so that she's signed out, and doesn't just take over her session
        cora = Client("cora")
        assert cora.take_review() == review
        cora.run(["LIST", "SHOW I1 1"])
        cora.take("INVOICE", 1)
        while cora.take_review() != review:
            pass

        cora.run([f"DELETE I{number}" for number in range(1, invoices)])
        cora.send([f"DELETE I{invoices}"])  # Its OPEN may have been refused.
        cora.run(["OPEN new", "ADD new 1 640399 10 100 shoes", "STATUS new"])
        ana.run([f"ANSWER {cora.take('PENDING', 1)[0][1]} {LONGEST_TEXT}"])


def after_long_answers():
    answer_until_refused_and_collect(RELAY_REFUSES_FIRST, description="d" * 200)


# ## After recodes, answers and amendments


def most_reviews_and_questions(cora, ana):
    ana.run(["CLAIM 64"])
    for invoice in INVOICES[:-1]:
        assert cora.has_room_for([f"OPEN {invoice}", f"ADD {invoice} 1 64 1 1 x", f"FINISH {invoice}"])
    ana.run([f"ANSWER {job[1]} fine" for job in ana.take("JOB", 999)])
    cora.run([f"OPEN {INVOICES[-1]}"] + [f"ADD {INVOICES[-1]} {line} 64 2 2 x" for line in LINES])
    jobs = [job[1] for job in ana.take("JOB", 1000)]
    ana.run([f"ASK {job} Why?" for job in jobs])


def use_up_the_reserve(carl, ben):
    """Carl's short lines grow in ways that the store allows once it's full."""
    add_short_lines(carl)
    ben.run(["CLAIM 29"])
    first = int(ben.take("JOB", 1)[0][1])
    fill_memory(carl)

    for _ in range(2):
        jobs = iter(range(first, first + 2000))
        ben.has_room_for(f"RECODE {next(jobs)} 3400000000000000" for _ in range(200))
        ben.has_room_for(f"ANSWER {job} {LONGEST_TEXT}" for job in jobs)
        first += 2000
    untouched = SHORT_LINES[4000:]
    amendments = (f"AMEND {invoice} {line} 34 2 2 {LONGEST_TEXT[:100]}" for invoice, line in untouched)
    assert not carl.has_room_for(amendments)


def latecomers_get_in(memory, count):
    """The clerk whose connection needs the most memory comes last, is sent everything, and deletes it."""
    staff = {LONGEST_NAME: 1, "carl": 1, "ana": 2, "ben": 2}
    latecomers = {f"{number:0255}": number % 3 + 1 for number in range(count)}
    with serving(staff, latecomers, STET_MEMORY=memory) as (cora, carl, ana, ben):
        most_reviews_and_questions(cora, ana)
        cora.socket.shutdown(socket.SHUT_RDWR)
        use_up_the_reserve(carl, ben)

        for name in latecomers:
            Client(name)
        cora = Client(LONGEST_NAME)
        assert cora.take("END", 999) == [["END", invoice] for invoice in INVOICES[:-1]]
        cora.take("QUESTION", 1000)
        cora.run(["LIST", f"SHOW {INVOICES[0]} 1"] + [f"DELETE {invoice}" for invoice in INVOICES])


def many_latecomers():
    latecomers_get_in(RELAY_REFUSES_FIRST, count=60)


def cramped_latecomers():
    latecomers_get_in(CRAMPED, count=6)


# ## After claims


def claim_most(name, place):
    """Signs a specialist in, who tries for 1,000 prefixes that match no job."""
    specialist = Client(name)
    replies = specialist.send([f"CLAIM {100_000 + place * 1000 + n}" for n in range(1000)])
    assert replies[:50] == [["OK"]] * 50, (place, replies[:50])
    assert all(reply in (["OK"], ["ERR", "try_later"]) for reply in replies)
    assert specialist.send(["CLAIM 100000"]) == [["ERR", "taken"] if place else ["OK"]]
    return specialist


def others_get_in(carl, filler):
    Client("ana").run(["CLAIM 64"] + [f"CLAIM 64{n}" for n in range(49)])
    Client("sue")
    Client("cora")
    carl.run([f"DELETE {filler}"])


def after_most_claims():
    claimants = {f"s{place}": 2 for place in range(10)}
    with serving({"carl": 1}, claimants | OTHERS, STET_MEMORY=RELAY_REFUSES_FIRST) as [carl]:
        filler = fill_memory(carl)
        for place, name in enumerate(claimants):
            claim_most(name, place)
        others_get_in(carl, filler)


def after_longest_claims():
    """A large staff with the longest names and prefixes claims once answers have had the reserve.

    One of them already has 1,000 claims, which have to end when he hangs up.
    """
    claimants = {f"{place:0255}": 2 for place in range(80)}
    with serving({"carl": 1, "ben": 2}, claimants | OTHERS, STET_MEMORY=RELAY_REFUSES_FIRST) as (carl, ben):
        first, *rest = claimants
        hoarder = claim_most(first, 0)
        ben.run(["CLAIM 29"])
        add_short_lines(carl)
        filler = fill_memory(carl)
        assert not ben.has_room_for(f"ANSWER {job} {LONGEST_TEXT}" for job in range(1, 8001))

        for place, name in enumerate(rest):
            prefixes = [f"7{place:03}{n:012}" for n in range(100)]
            specialist = Client(name)
            specialist.run([f"CLAIM {prefix}" for prefix in prefixes[:50]])
            specialist.has_room_for(f"CLAIM {prefix}" for prefix in prefixes[50:])

        hoarder.socket.shutdown(socket.SHUT_RDWR)
        time.sleep(2)
        ben.run(["CLAIM 100000", "CLAIM 100999"])
        others_get_in(carl, filler)


if __name__ == "__main__":
    run_cases(
        after_long_answers,
        many_latecomers,
        cramped_latecomers,
        after_longest_claims,
        after_most_claims,
    )
