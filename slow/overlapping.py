#!/usr/bin/env python3
"""Sends three changes of one client's target at once, when comparing its acknowledged entries takes
longer than the store allows a write.

Start it as you would largest.py. The server uses about 3 GB of memory.
"""
import sys
from pathlib import Path

sys.path.insert(0, str(Path(__file__).resolve().parent.parent / "test"))
from run import OWNER, Caller, add_catalog, in_parallel, longest_history, post, running_server, timed

with running_server():
    owner = Caller().call("POST", "/login", OWNER)
    ann = Caller().call("POST", "/join", {"name": "ann", "password": "ann's password"})
    modules = add_catalog(owner, release_count=104)
    upgrade = {"name": "Acme", "installed": "r0", "target": "r100", "modules": modules[-1:]}
    client = "/clients/" + Caller(owner).call("POST", "/clients", upgrade, 201)["id"]
    Caller(owner).call("PUT", f"{client}/administrators/{ann['id']}", status=204)

    heavy = post(modules, longest_history(101))  # Its records are in r1 to r100.
    in_parallel(owner, range(14_000), lambda caller, _: caller.call("POST", "/changes", heavy, 201))
    versions = {each["change"]: each["version"] for each in Caller(ann).pages(f"{client}/notes")}

    def acknowledge(caller, change):
        caller.call("PUT", f"{client}/notes/{change}/acknowledgment", {"version": versions[change]})

    in_parallel(ann, list(versions), acknowledge)

    with timed("change the target three times at once"):
        in_parallel(
            ann,
            ["r101", "r102", "r103"],
            lambda caller, target: caller.call("PATCH", client, {"target": target}),
        )
    assert Caller(ann).call("GET", f"{client}/notes?unacknowledged=true")["items"] == []
