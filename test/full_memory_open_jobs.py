#!/usr/bin/env python3
"""An invoice with thousands of open jobs can be deleted while the relay's memory is full."""
from memory import STORE_REFUSES_SOONEST, fill_memory
from relay import LONGEST_NAME, LONGEST_TEXT, serving, split_into_most_parts


def split_lines(cora, ana, size, text="x"):
    ana.run(["CLAIM 64"])
    cora.run(["OPEN A"] + [f"ADD A {line} 64 20 20 x" for line in range(1, size + 1)])
    ana.run([split_into_most_parts(job[1], f"34 1 1 {text}") for job in ana.take("JOB", size)])


def unclaimed_jobs(cora, carl, ana):
    split_lines(cora, ana, 1000)
    fill_memory(carl)
    cora.run(["DELETE A"])
    assert cora.send(["STATUS A"]) == [["ERR", "missing"]]


def line_by_line(cora, carl, ana):
    split_lines(cora, ana, 1000)
    fill_memory(carl)
    cora.run([f"REMOVE A {line}" for line in range(1, 1001)] + ["DELETE A"])


def after_long_answers(cora, carl, ana, ben):
    ben.run(["CLAIM 3"])
    split_lines(cora, ana, 500)
    cora.run(["FINISH A"])
    fill_memory(carl)
    ben.has_room_for(f"ANSWER {job} {LONGEST_TEXT}" for job in range(501, 10_501))
    cora.run(["DELETE A"])
    assert cora.send(["STATUS A"]) == [["ERR", "missing"]]


def stopped_partway(cora, ana):
    """Leaves the relay erasing an invoice that's too large for the next one."""
    split_lines(cora, ana, 1000, LONGEST_TEXT)
    ana.run(["CLAIM 3"])
    ana.take("JOB", 1000)
    cora.socket.sendall(b"DELETE A\n")
    ana.take("GONE", 1)


staff = {"cora": 1, "carl": 1, "ana": 2}
with serving(staff, STET_MEMORY=STORE_REFUSES_SOONEST) as clients:
    unclaimed_jobs(*clients)
with serving(staff, STET_MEMORY=STORE_REFUSES_SOONEST) as clients:
    line_by_line(*clients)
with serving(staff | {LONGEST_NAME: 2}, STET_MEMORY="60M") as clients:
    after_long_answers(*clients)
with serving({"cora": 1, "ana": 2}, keeps_data=True) as clients:
    stopped_partway(*clients)
with serving({"cora": 1}, STET_MEMORY="30M") as [cora]:
    cora.run(["OPEN A", "ADD A 1 64 1 1 x"])
