#!/usr/bin/env python3
"""Runs test/targets.py at the larger sizes. Start it as you would largest.py, with one of the names
below as its argument."""
import sys
from pathlib import Path

sys.path.insert(0, str(Path(__file__).resolve().parent.parent / "test"))
import targets

LARGEST = dict(release_count=10_000, change_count=50_000, page_seconds=10)
SIZES = {
    "largest": LARGEST,
    "largest_wide": LARGEST | dict(module_count=1_000),
    "heavy": dict(record_count=100, module_count=1_000),
}

targets.main(**SIZES[sys.argv[1] if sys.argv[1:] else "largest"], write_seconds=0.4)
