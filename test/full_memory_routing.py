#!/usr/bin/env python3
"""Jobs still reach the right desk while the relay's memory is full."""
from relay import Client, fill_memory, hang_up, serving


def last_job_after_reconnecting(cora, carl, ana):
    ana.run(["CLAIM 64"])
    cora.run(["OPEN A", "ADD A 1 640399 10 100 shoes", "FINISH A"])
    fill_memory(carl)
    hang_up(ana, cora, "A", [["unclaimed"]])

    ana = Client("ana")
    ana.run(["CLAIM 64"])
    assert ana.take("JOB", 1) == ["JOB 1 cora A 1 v1 640399 10 100.00 shoes".split()]
    ana.run(["ANSWER 1 fine"])
    assert cora.take("REVIEW", 1) == [["REVIEW", "A"]]
    assert cora.take("ANSWER", 1) == [["ANSWER", "ana", "fine"]]
    assert cora.notices.get(timeout=60) == ["END", "A"]


with serving({"cora": 1, "carl": 1, "ana": 2}, STET_MEMORY="100M") as clients:
    last_job_after_reconnecting(*clients)
