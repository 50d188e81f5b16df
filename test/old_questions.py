#!/usr/bin/env python3
"""Opens old_data/, a store that commit 44b4fea saved, before questions named an upgrade.

In it, Acme is going from 1.1 to 2.0, and has asked twice about the fix that it would lose.
"""
import os
import shutil
from pathlib import Path

from harness import Caller, log_in, running_server

# The text, time, answer and upgrade of each, oldest first.
ANSWERED = ("Will we get this back?", "2027-01-09T04:47:42.047Z", "Yes, in 2.1.", None)
UNANSWERED = ("When?", "2027-01-09T04:47:42.048Z", None, None)


def caller_named(name):
    return Caller(log_in(name, f"{name} password"))


def questions(reader, path, filters=""):
    return [
        (item["text"], item["at"], item["answer"], item["upgrade"])
        for item in reader.pages(path, filters)
    ]


shutil.copytree(Path(__file__).parent / "old_data", os.environ.get("DATA", "data"))

with running_server():
    engineer, admin = caller_named("owner"), caller_named("acme")
    [acme] = admin.pages("/clients")
    client = f"/clients/{acme['id']}"
    [entry] = admin.pages(f"{client}/notes")
    assert acme["target"] == "2.0"
    assert entry["version"] == "d37bb11494ce0c577320a2ffe9c9b0bdddecffd209cdae81a21943bb814d37e1"

    about_entry = f"{client}/notes/{entry['change']}/questions"
    assert questions(engineer, "/questions") == [ANSWERED, UNANSWERED]
    assert questions(engineer, "/questions", "&upgrade_to=2.0") == []
    for path in [f"{client}/questions", about_entry]:
        assert questions(admin, path) == [UNANSWERED, ANSWERED]
        assert questions(admin, path, "&upgrade_to=2.0") == []

    # An answer gives an old question no upgrade, though a new question has one.
    [waiting] = engineer.pages("/questions", "&unanswered=true")
    engineer.call("PUT", f"/questions/{waiting['id']}/answer", {"text": "In May."})
    asked = admin.call("POST", about_entry, {"text": "Why?"}, 201)

with running_server():
    assert questions(caller_named("owner"), "/questions") == [
        ANSWERED,
        ("When?", waiting["at"], "In May.", None),
        ("Why?", asked["at"], None, {"installed": "1.1", "target": "2.0"}),
    ]
