#!/usr/bin/env python3
"""Runs test/large_upgrade.py with every table at its limit. Start it in an empty folder, with the
built program's path in PROGRAM and a free port in PORT."""
import sys
from pathlib import Path

sys.path.insert(0, str(Path(__file__).resolve().parent.parent / "test"))
import large_upgrade

large_upgrade.main(release_count=10_000, change_count=50_000, question_count=10_000)
