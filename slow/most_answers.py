#!/usr/bin/env python3
"""Reviews can be collected once answers have used up the larger reserve that more memory gives.

This takes minutes. Run it in an empty folder, with the built relay in PROGRAM.
"""
import pathlib
import sys

sys.path.append(str(pathlib.Path(__file__).resolve().parents[1] / "test"))
from full_memory_signing_in import answer_until_refused_and_collect
from memory import STORE_REFUSES_FIRST

answer_until_refused_and_collect(STORE_REFUSES_FIRST, description="d" * 400)
