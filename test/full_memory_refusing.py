#!/usr/bin/env python3
"""A mistaken command gets its own reason, even while memory is too full to have carried it out."""
from memory import RELAY_REFUSES_FIRST, fill_memory
from relay import serving

with serving({"cora": 1, "carl": 1}, STET_MEMORY=RELAY_REFUSES_FIRST) as (cora, carl):
    cora.run(["OPEN A", "ADD A 1 6403 10 100 shoes", "OPEN R", "FINISH R"])
    fill_memory(carl)
    for command, reason in [
        ("OPEN A", "exists"),
        ("ADD A 1 64 1 1 x", "exists"),
        ("ADD Z 1 64 1 1 x", "missing"),
        ("ADD R 1 64 1 1 x", "reviewed"),
        ("REOPEN A", "not_reviewed"),
    ]:
        assert cora.send([command]) == [["ERR", reason]], command
