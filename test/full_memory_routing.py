#!/usr/bin/env python3
"""Jobs still reach the right desk while the relay's memory is full."""
from memory import STORE_REFUSES_FIRST, fill_memory
from relay import LONGEST_NAME, LONGEST_TEXT, Client, hang_up, serving

LINES = range(1, 1001)


def last_job_after_reconnecting(cora, carl, ana):
    ana.run(["CLAIM 64"])
    cora.run(["OPEN A", "ADD A 1 640399 10 100 shoes", "FINISH A"])
    fill_memory(carl)
    hang_up(ana, cora, "A", [["unclaimed"]])

    ana = Client("ana")
    ana.run(["CLAIM 64"])
    assert ana.take("JOB", 1) == ["JOB 1 cora A 1 v1 640399 10 100.00 shoes".split()]
    ana.run(["ANSWER 1 fine"])
    assert cora.take("REVIEW", 1) == [["REVIEW", "A"]]
    assert cora.take("ANSWER", 1) == [["ANSWER", "ana", "fine"]]
    assert cora.notices.get(timeout=60) == ["END", "A"]


def everything_at(*desk):
    return [list(desk)] * len(LINES)


def move(specialist, command, cora, carl, desks):
    """Expects that with memory full, the command takes invoice A's jobs to those desks."""
    fill_memory(carl)  # The last move may have freed some.
    specialist.run([command])
    cora.run(["STATUS A"])
    assert [pending[2:] for pending in cora.take("PENDING", len(desks))] == desks


def every_kind_of_move(cora, carl, ana, ben, cy):
    """An invoice's jobs, which Cy has passed on, move between a short name and the longest."""
    cora.run(["OPEN A"] + [f"ADD A {line} 6403 10 100 {LONGEST_TEXT}" for line in LINES])
    cy.run(["CLAIM 6", "CLAIM 6403"])
    ana.run(["CLAIM 64"])
    cy.run(["RELEASE 6403"] + [f"RECODE {job} 6403" for job in LINES] + ["RELEASE 6"])

    move(ana, "RELEASE 64", cora, carl, everything_at("unclaimed"))
    move(ben, "CLAIM 640", cora, carl, everything_at("specialist", LONGEST_NAME))
    move(ana, "CLAIM 64", cora, carl, everything_at("specialist", LONGEST_NAME))
    move(ben, "RELEASE 640", cora, carl, everything_at("specialist", "ana"))
    move(ben, "CLAIM 6", cora, carl, everything_at("specialist", "ana"))
    move(ana, "RELEASE 64", cora, carl, everything_at("specialist", LONGEST_NAME))
    hang_up(ben, cora, "A", everything_at("unclaimed"))
    move(ana, "CLAIM 64", cora, carl, everything_at("specialist", "ana"))
    move(Client(LONGEST_NAME), "CLAIM 6", cora, carl, everything_at("specialist", "ana"))
    hang_up(ana, cora, "A", everything_at("specialist", LONGEST_NAME))
    move(Client("ana"), "CLAIM 64", cora, carl, everything_at("specialist", "ana"))
    move(Client(LONGEST_NAME), "CLAIM 640", cora, carl, everything_at("specialist", LONGEST_NAME))


def moves_after_restart(cora, carl, ana, ben, cy):
    move(ana, "CLAIM 64", cora, carl, everything_at("specialist", "ana"))
    hang_up(ana, cora, "A", everything_at("unclaimed"))
    move(cy, "CLAIM 6", cora, carl, everything_at("supervisor"))


with serving({"cora": 1, "carl": 1, "ana": 2}, STET_MEMORY=STORE_REFUSES_FIRST) as clients:
    last_job_after_reconnecting(*clients)

staff = {"cora": 1, "carl": 1, "ana": 2, LONGEST_NAME: 2, "cy": 2}
with serving(staff, keeps_data=True, STET_MEMORY=STORE_REFUSES_FIRST) as clients:
    every_kind_of_move(*clients)
with serving(staff, STET_MEMORY=STORE_REFUSES_FIRST) as clients:
    moves_after_restart(*clients)
