#!/usr/bin/env python3
"""What adds no data still works while the relay's memory is full, even on the largest invoice."""
from memory import STORE_REFUSES_FIRST, fill_memory
from relay import LONGEST_TEXT, Client, hang_up, serving, split_into_most_parts


def answer_lines(cora, ana, lines):
    """Adds lines to invoice A, each with the most parts and the longest answers."""
    cora.run([f"ADD A {line} 641 20 20 {LONGEST_TEXT}" for line in lines])
    ana.run([split_into_most_parts(job[1], f"642 1 1 {LONGEST_TEXT}") for job in ana.take("JOB", len(lines))])
    ana.run([f"ANSWER {job[1]} {LONGEST_TEXT}" for job in ana.take("JOB", 20 * len(lines))])


def largest_invoice(cora, carl, ana):
    cora.run(["OPEN A"])
    for first in range(1, 1000, 9):
        answer_lines(cora, ana, range(first, first + 9))

    cora.run([f"ADD A 1000 64 1 1 {LONGEST_TEXT}", "FINISH A"])
    job = ana.take("JOB", 1)[0][1]
    ana.run([f"ASK {job} {LONGEST_TEXT}"] * 20)
    cora.run([f"REPLY {job}.{question} {LONGEST_TEXT}" for question in range(1, 21)])
    fill_memory(carl)

    for value in ["1", "*"]:
        too_many_parts = "|".join([f"1 1 {value} x"] * 2000)
        assert ana.send([f"SPLIT {job} {too_many_parts}"]) == [["ERR", "over_quota"]]

    ana.run([f"ANSWER {job} fine"])
    expect_answers(cora)

    cora = Client("cora")
    cora.run(["STATUS A", "LIST", "DELETE A"])
    expect_answers(cora)
    assert cora.notices.get(timeout=60) == ["END", "A"]
    expect_answers(cora)
    assert cora.send(["STATUS A"]) == [["ERR", "missing"]]


def expect_answers(clerk):
    answers = [["ANSWER", "ana", LONGEST_TEXT]] * 19_980 + [["ANSWER", "ana", "fine"]]
    assert clerk.take("ANSWER", len(answers)) == answers


def largest_hang_ups(cora, carl, ana, ben, cy, sue):
    """20,000 jobs go to the next best match and then the supervisors, and Carl's go to nobody."""
    ana.run(["CLAIM 6", "CLAIM 84"])
    cora.run(["OPEN A"] + [f"ADD A {line} 641 20 20 {LONGEST_TEXT}" for line in range(1, 1001)])
    ana.run([f"ASK {job} Leather?" for job in range(1, 1001)])  # so that they stay hers to split
    ben.run(["CLAIM 641"])
    cy.run(["CLAIM 64"])
    ana.run([split_into_most_parts(job[1], f"641 1 1 {LONGEST_TEXT}") for job in ana.take("JOB", 1000)])
    filler = fill_memory(carl)
    ben.run(["CLAIM 8"])  # This matches all of Carl's jobs, and moves none.

    hang_up(ben, cora, "A", [["specialist", "cy"]] * 20_000)
    hang_up(cy, cora, "A", [["supervisor"]] * 20_000)
    hang_up(ana, carl, filler, [["unclaimed"]] * 500)
    assert sue.take("JOB", 1000) == ben.take("JOB", 1000)


with serving({"cora": 1, "carl": 1, "ana": 2}, STET_MEMORY=STORE_REFUSES_FIRST) as (cora, carl, ana):
    ana.run(["CLAIM 64"])
    largest_invoice(cora, carl, ana)

staff = {"cora": 1, "carl": 1, "ana": 2, "ben": 2, "cy": 2, "sue": 3}
with serving(staff, STET_MEMORY=STORE_REFUSES_FIRST) as clients:
    largest_hang_ups(*clients)
