#!/usr/bin/env python3
"""A relay that holds nothing but reviewed invoices of short lines can delete them all.

This takes minutes. Run it in an empty folder, with the built relay in PROGRAM.
"""
import pathlib
import sys

sys.path.append(str(pathlib.Path(__file__).resolve().parents[1] / "test"))
from full_memory_deleting import review_until_full_and_delete
from memory import RELAY_REFUSES_FIRST
from relay import serving

with serving({"cora": 1, "ana": 2}, STET_MEMORY=RELAY_REFUSES_FIRST) as clients:
    review_until_full_and_delete(*clients)
