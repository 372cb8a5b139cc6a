#!/usr/bin/env python3
"""With memory full, an invoice can be deleted whose 10 reviews each have 1,000 lines of their own.

This takes minutes. Run it in an empty folder, with the built relay in PROGRAM.
"""
import pathlib
import sys

sys.path.append(str(pathlib.Path(__file__).resolve().parents[1] / "test"))
from relay import LONGEST_NAME
from shapes import Shape, delete_each

delete_each([Shape(lines=1000, earlier_reviews=9)], clerk=LONGEST_NAME, name_size=64)
