#!/usr/bin/env python3
"""Runs test/full_memory_answers.py with more memory, where it takes many more answers to fill.

This takes minutes. Run it in an empty folder, with the built relay in PROGRAM.
"""
import pathlib
import sys

sys.path.append(str(pathlib.Path(__file__).resolve().parents[1] / "test"))
from full_memory_answers import run_with

run_with(STORE_REFUSES_FIRST, description_size=400)
