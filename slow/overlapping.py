#!/usr/bin/env python3
"""Sends three changes of one client's target at once, when comparing its acknowledged entries takes
longer than the store allows a write.

Start it as you would largest.py. The server uses about 3 GB of memory.
"""
import sys
from pathlib import Path

sys.path.insert(0, str(Path(__file__).resolve().parent.parent / "test"))
from harness import (
    Caller, acknowledge_all, add_client, in_parallel, longest_history, longest_post, post_copies,
    read_versions, running_server, set_up, timed,
)

with running_server():
    owner, ann, modules = set_up(release_count=104)
    client = add_client(Caller(owner), [ann], "r0", "r100", modules[-1:])

    heavy = longest_post(modules, longest_history(101))  # Its records are in r1 to r100.
    post_copies(owner, heavy, 14_000)
    acknowledge_all(ann, client, read_versions(Caller(ann), client))

    with timed("change the target three times at once"):
        in_parallel(
            ann,
            ["r101", "r102", "r103"],
            lambda caller, target: caller.call("PATCH", client, {"target": target}),
        )
    assert Caller(ann).call("GET", f"{client}/notes?unacknowledged=true")["items"] == []
