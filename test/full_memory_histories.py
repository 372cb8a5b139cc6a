#!/usr/bin/env python3
"""The invoice with the most histories can be deleted while the relay's memory is full."""
from memory import STORE_REFUSES_FIRST, fill_memory
from relay import serving, split_into_most_parts


def most_histories(cora, carl, ben):
    """Each of 20,000 answers has a trail and a reply, which are too many to erase in one change."""
    ben.run(["CLAIM 64"])
    cora.run(["OPEN A"])
    for first in range(1, 1001, 10):
        cora.run([f"ADD A {line} 64 20 20 x" for line in range(first, first + 10)])
        for _, job, *_ in ben.take("JOB", 10):
            ben.run([f"ASK {job} Leather?"])
            cora.run([f"REPLY {job}.1 Yes"])
            ben.run([split_into_most_parts(job, "64999 1 1 x")])
        ben.run([f"ANSWER {job[1]} ok" for job in ben.take("JOB", 200)])

    fill_memory(carl)
    cora.run(["DELETE A"])


with serving({"cora": 1, "carl": 1, "ben": 2}, STET_MEMORY=STORE_REFUSES_FIRST) as clients:
    most_histories(*clients)
