#!/usr/bin/env python3
"""Runs test/run.py with every table at its limit. Start it in an empty folder, with the built
program's path in PROGRAM and a free port in PORT."""
import sys
from pathlib import Path

sys.path.insert(0, str(Path(__file__).resolve().parent.parent / "test"))
import run

run.main(release_count=10_000, change_count=50_000, question_count=10_000)
