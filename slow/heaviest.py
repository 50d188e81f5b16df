#!/usr/bin/env python3
"""Changes the target of a client who has acknowledged 50,000 entries, each of them as large as the
limits allow: 100 records, 50 leftover actions and 1,000 modules, of which the client uses the last.

Start it as you would largest.py. The server uses about 11 GB of memory, and up to 20 GB of disk.
"""
import sys
import time
from concurrent.futures import ThreadPoolExecutor
from pathlib import Path

sys.path.insert(0, str(Path(__file__).resolve().parent.parent / "test"))
from harness import (
    Caller, acknowledge_all, add_client, longest_history, longest_post, post_copies,
    read_versions, running_server, set_up, timed,
)

CHANGE_COUNT = 50_000

with running_server():
    owner, ann, modules = set_up(release_count=102)
    client = add_client(Caller(owner), [ann], "r0", "r100", modules[-1:])

    with timed("post the changes"):
        heavy = longest_post(modules, longest_history(101))  # Its records are in r1 to r100.
        post_copies(owner, heavy, CHANGE_COUNT - 1)
    # The last one has room for another record.
    Caller(owner).call("POST", "/changes", longest_post(modules, longest_history(101)[:-2]), 201)

    with timed("read every page of the notes"):
        versions = read_versions(Caller(ann), client)
    assert len(versions) == CHANGE_COUNT
    first, *_, last = versions

    def is_acknowledged(change):
        return Caller(ann).call("GET", f"{client}/notes/{change}")["acknowledged"] is not None

    with timed("acknowledge every entry"):
        acknowledge_all(ann, client, versions)

    with timed("list the targets"):
        rows = Caller(ann).call("GET", f"{client}/targets?limit=100")["items"]
    assert [row["dropped"] for row in rows[97:99]] == [CHANGE_COUNT, CHANGE_COUNT - 1]

    with timed("find nothing to acknowledge in a preview"):
        preview = Caller(ann).call("GET", f"{client}/notes?target=r101&unacknowledged=true")
    assert preview["items"] == []

    with timed("change the target while an engineer edits a change"), ThreadPoolExecutor() as pool:
        moving = pool.submit(Caller(ann).call, "PATCH", client, {"target": "r101"})
        time.sleep(0.5)
        Caller(owner).call("PUT", f"/changes/{last}/history/r101", {"event": "shipped"})
        assert not moving.done(), "the edit had to wait for the change of target"
        moving.result()

    with timed("find the one entry that's left to acknowledge"):
        [entry] = Caller(ann).call("GET", f"{client}/notes?unacknowledged=true")["items"]
    assert entry["change"] == last

    # The acknowledgment is gone for good, though the entry goes back to what was acknowledged.
    Caller(owner).call("DELETE", f"/changes/{last}/history/r101")
    assert is_acknowledged(first) and not is_acknowledged(last)

    with timed("change the target, and drop every acknowledgment"):
        Caller(ann).call("PATCH", client, {"target": "r98"})
    Caller(ann).call("PATCH", client, {"target": "r101"})
    assert not is_acknowledged(first)
