#!/usr/bin/env python3
"""The invoice with the most histories can be deleted while the relay's memory is full."""
from relay import fill_memory, serving


def most_histories(cora, carl, ben):
    """Each of 20,000 answers has a trail and a reply, which are too many to erase in one change."""
    ben.run(["CLAIM 64"])
    cora.run(["OPEN A"])
    for first in range(1, 1001, 10):
        cora.run([f"ADD A {line} 64 20 20 x" for line in range(first, first + 10)])
        for _, job, *_ in ben.take("JOB", 10):
            ben.run([f"ASK {job} Leather?"])
            cora.run([f"REPLY {job}.1 Yes"])
            ben.run([f"SPLIT {job} " + "|".join(["64999 1 1 x"] * 20)])
        ben.run([f"ANSWER {job[1]} ok" for job in ben.take("JOB", 200)])

    fill_memory(carl)
    cora.run(["DELETE A"])


with serving({"cora": 1, "carl": 1, "ben": 2}, STET_MEMORY="100M") as clients:
    most_histories(*clients)
