#!/usr/bin/env python3
"""Sends the largest body of each kind that the limits allow, with every character escaped."""
import json
import re

from harness import Caller, add_client, add_release, longest_post, running_server, set_up


class EscapingCaller(Caller):
    def encode(self, body):
        def escape(string):
            return '"' + "".join(f"\\u{ord(char):04x}" for char in string[1]) + '"'

        return re.sub(r'"([^"]*)"', escape, json.dumps(body))


with running_server():
    owner, ann, modules = set_up(release_count=0)
    engineer, admin = EscapingCaller(owner), EscapingCaller(ann)

    first, *others = [f"{number:064}" for number in range(100)]
    engineer.call("POST", "/releases", {"name": first, "branch": first}, 201)
    for name in others:
        add_release(engineer, name, name, follows=first)

    reversal = {"event": "reversed", "action": "r" * 2_000}
    history = [{"release": name} | reversal for name in others]
    largest = longest_post(modules, history + [{"release": first, "event": "shipped", "action": None}])
    saved = engineer.call("POST", "/changes", largest, 201)
    change = saved.pop("id")
    assert saved == largest
    del largest["history"]
    engineer.call("PATCH", f"/changes/{change}", largest)
    engineer.call("PUT", f"/changes/{change}/history/{others[0]}", reversal)

    client = add_client(engineer, [ann], first, others[0], modules, name="n" * 200)
    admin.call("PATCH", client, {"installed": first, "target": others[1], "modules": modules})
    question = admin.call("POST", f"{client}/notes/{change}/questions", {"text": "q" * 4_000}, 201)
    engineer.call("PUT", f"/questions/{question['id']}/answer", {"text": "a" * 4_000})
    [shown] = admin.pages(f"{client}/notes/{change}/questions", f"&upgrade_to={others[1]}")
    assert shown["upgrade"] == {"installed": first, "target": others[1]}
