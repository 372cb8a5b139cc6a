#!/usr/bin/env python3
"""Jobs still reach the right desk while the relay's memory is full."""
from memory import STORE_REFUSES_FIRST, fill_memory
from relay import LONGEST_NAME, LONGEST_TEXT, Client, hang_up, run_cases, serving, split_into_most_parts

LINES = range(1, 1001)


def last_job_after_reconnecting():
    staff = {"cora": 1, "carl": 1, "ana": 2}
    with serving(staff, STET_MEMORY=STORE_REFUSES_FIRST) as (cora, carl, ana):
        ana.run(["CLAIM 64"])
        cora.run(["OPEN A", "ADD A 1 640399 10 100 shoes", "FINISH A"])
        fill_memory(carl)
        hang_up(ana, cora, "A", [["unclaimed"]])

        ana = Client("ana")
        ana.run(["CLAIM 64"])
        assert ana.take("JOB", 1) == ["JOB 1 cora A 1 v1 640399 10 100.00 shoes".split()]
        ana.run(["ANSWER 1 fine"])
        assert cora.take("REVIEW", 1) == [["REVIEW", "A"]]
        assert cora.take("ANSWER", 1) == [["ANSWER", "ana", "fine"]]
        assert cora.notices.get(timeout=60) == ["END", "A"]


def largest_hang_ups():
    """20,000 jobs go to the next best match and then the supervisors, and Carl's go to nobody."""
    staff = {"cora": 1, "carl": 1, "ana": 2, "ben": 2, "cy": 2, "sue": 3}
    with serving(staff, STET_MEMORY=STORE_REFUSES_FIRST) as (cora, carl, ana, ben, cy, sue):
        ana.run(["CLAIM 6", "CLAIM 84"])
        cora.run(["OPEN A"] + [f"ADD A {line} 641 20 20 {LONGEST_TEXT}" for line in range(1, 1001)])
        ana.run([f"ASK {job} Leather?" for job in range(1, 1001)])  # so that they stay hers to split
        ben.run(["CLAIM 641"])
        cy.run(["CLAIM 64"])
        ana.run([split_into_most_parts(job[1], f"641 1 1 {LONGEST_TEXT}") for job in ana.take("JOB", 1000)])
        filler = fill_memory(carl)
        ben.run(["CLAIM 8"])  # This matches all of Carl's jobs, and moves none.

        hang_up(ben, cora, "A", [["specialist", "cy"]] * 20_000)
        hang_up(cy, cora, "A", [["supervisor"]] * 20_000)
        hang_up(ana, carl, filler, [["unclaimed"]] * 500)
        assert sue.take("JOB", 1000) == ben.take("JOB", 1000)


def everything_at(*desk):
    return [list(desk)] * len(LINES)


def move(specialist, command, cora, carl, desks):
    """Expects that with memory full, the command takes invoice A's jobs to those desks."""
    fill_memory(carl)  # The last move may have freed some.
    specialist.run([command])
    cora.run(["STATUS A"])
    assert [pending[2:] for pending in cora.take("PENDING", len(desks))] == desks


def every_kind_of_move(cora, carl, ana, ben, cy):
    """An invoice's jobs, which Cy has passed on, move between a short name and the longest."""
    cora.run(["OPEN A"] + [f"ADD A {line} 6403 10 100 {LONGEST_TEXT}" for line in LINES])
    cy.run(["CLAIM 6", "CLAIM 6403"])
    ana.run(["CLAIM 64"])
    cy.run(["RELEASE 6403"] + [f"RECODE {job} 6403" for job in LINES] + ["RELEASE 6"])

    move(ana, "RELEASE 64", cora, carl, everything_at("unclaimed"))
    move(ben, "CLAIM 640", cora, carl, everything_at("specialist", LONGEST_NAME))
    move(ana, "CLAIM 64", cora, carl, everything_at("specialist", LONGEST_NAME))
    move(ben, "RELEASE 640", cora, carl, everything_at("specialist", "ana"))
    move(ben, "CLAIM 6", cora, carl, everything_at("specialist", "ana"))
    move(ana, "RELEASE 64", cora, carl, everything_at("specialist", LONGEST_NAME))
    hang_up(ben, cora, "A", everything_at("unclaimed"))
    move(ana, "CLAIM 64", cora, carl, everything_at("specialist", "ana"))
    move(Client(LONGEST_NAME), "CLAIM 6", cora, carl, everything_at("specialist", "ana"))
    hang_up(ana, cora, "A", everything_at("specialist", LONGEST_NAME))
    move(Client("ana"), "CLAIM 64", cora, carl, everything_at("specialist", "ana"))
    move(Client(LONGEST_NAME), "CLAIM 640", cora, carl, everything_at("specialist", LONGEST_NAME))


def moves_after_restart(cora, carl, ana, ben, cy):
    move(ana, "CLAIM 64", cora, carl, everything_at("specialist", "ana"))
    hang_up(ana, cora, "A", everything_at("unclaimed"))
    move(cy, "CLAIM 6", cora, carl, everything_at("supervisor"))


def moves_before_and_after_restart():
    staff = {"cora": 1, "carl": 1, "ana": 2, LONGEST_NAME: 2, "cy": 2}
    with serving(staff, keeps_data=True, STET_MEMORY=STORE_REFUSES_FIRST) as clients:
        every_kind_of_move(*clients)
    with serving(staff, STET_MEMORY=STORE_REFUSES_FIRST) as clients:
        moves_after_restart(*clients)


if __name__ == "__main__":
    run_cases(moves_before_and_after_restart, largest_hang_ups, last_job_after_reconnecting)
