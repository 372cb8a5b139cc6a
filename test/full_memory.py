#!/usr/bin/env python3
"""The largest invoice can be collected and put away while the relay's memory is full."""
import itertools

from relay import LONGEST_TEXT, Client, serving

filler_names = itertools.count()


def fill_memory(clerk):
    replies = []
    while ["ERR", "try_later"] not in replies:
        assert all(reply == ["OK"] for reply in replies), replies
        name = next(filler_names)
        lines = [f"ADD {name} {line} 84 1 1 {LONGEST_TEXT}" for line in range(1, 501)]
        replies = clerk.send([f"OPEN {name}", *lines])


def answer_lines(cora, ana, lines):
    """Adds lines to invoice A, each with the most parts and the longest answers."""
    parts = "|".join([f"642 1 1 {LONGEST_TEXT}"] * 20)
    cora.run([f"ADD A {line} 641 20 20 {LONGEST_TEXT}" for line in lines])
    ana.run([f"SPLIT {job[1]} {parts}" for job in ana.take("JOB", len(lines))])
    ana.run([f"ANSWER {job[1]} {LONGEST_TEXT}" for job in ana.take("JOB", 20 * len(lines))])


with serving({"cora": 1, "carl": 1, "ana": 2}, STET_MEMORY="100M") as (cora, carl, ana):
    ana.run(["CLAIM 64"])
    cora.run(["OPEN A"])
    for first in range(1, 1000, 9):
        answer_lines(cora, ana, range(first, first + 9))

    cora.run(["FINISH A"])
    assert len(cora.take("ANSWER", 19_980)) == 19_980

    fill_memory(carl)
    cora = Client("cora")
    assert cora.take("END", 1) == [["END", "A"]]
