#!/usr/bin/env python3
"""A relay that has too much data either lets a clerk delete some, or refuses to start."""
import shutil

from memory import RELAY_REFUSES_FIRST, SHORT_LINES, STORE_REFUSES_FIRST, add_short_lines, fill_memory
from relay import DidNotStart, run_cases, serving

STAFF = {"carl": 1, "ana": 2}


def all_lines(carl):
    carl.run(["LIST"])
    invoices = [notice[1] for notice in carl.take_rest() if notice[0] == "INVOICE"]
    carl.run([f"STATUS {invoice}" for invoice in invoices])
    return [notice for notice in carl.take_rest() if notice[0] != "PENDING"]


def starts(memory, lines):
    """Tries a copy of the folder "full", which has those lines, under this limit."""
    shutil.copytree("full", "data")
    try:
        with serving(STAFF, STET_MEMORY=memory) as (carl, _):
            assert all_lines(carl) == lines
            carl.run([f"DELETE {lines[0][1]}"])
        return True
    except DidNotStart as refusal:
        code, message = refusal.args
        assert code == 2 and "STET_MEMORY" in message, refusal

    with serving(STAFF, STET_MEMORY=STORE_REFUSES_FIRST) as (carl, _):
        assert all_lines(carl) == lines
    return False


def smaller_limits():
    with serving(STAFF, keeps_data=True, STET_MEMORY=STORE_REFUSES_FIRST) as (carl, _):
        fill_memory(carl)
        lines = all_lines(carl)
    shutil.move("data", "full")

    # Once a restart has packed this data, it's 77% of a little over 85M.
    assert starts("90M", lines)
    starts("85M", lines)  # This is so close that it may do either.
    for memory in ["78M", "70M", "60M", "16M"]:
        assert not starts(memory, lines)

    # Wherever the line is drawn, a relay just above it has to work, and one just below it to say why.
    too_little, enough = 78 << 10, 90 << 10
    while enough - too_little > 256:
        middle = (too_little + enough) // 2
        too_little, enough = (too_little, middle) if starts(f"{middle}K", lines) else (middle, enough)


def same_limit():
    """A restart packs the data, which makes room for more. That mustn't ever be too much to start with."""
    with serving(STAFF, keeps_data=True, STET_MEMORY=RELAY_REFUSES_FIRST) as (carl, _):
        add_short_lines(carl)
    amendments = (
        f"AMEND {invoice} {line} 29 1 1 {'x' * size}"
        for size in range(100, 501, 100)
        for invoice, line in SHORT_LINES
    )
    for _ in range(5):
        with serving(STAFF, keeps_data=True, STET_MEMORY=RELAY_REFUSES_FIRST) as (carl, _):
            fill_memory(carl)
            assert not carl.has_room_for(amendments)
    with serving(STAFF, STET_MEMORY=RELAY_REFUSES_FIRST) as (carl, _):
        carl.run(["DELETE A"])


if __name__ == "__main__":
    run_cases(smaller_limits, same_limit)
