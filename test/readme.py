#!/usr/bin/env python3
"""Runs README.md's examples as they're shown, but for the port."""
import json
import os
import random
import re
import subprocess
from pathlib import Path

from harness import OWNER, Caller, add_client, add_release, log_in, running_server

README = (Path(__file__).parent.parent / "README.md").read_text()


def blocks(language, text=README):
    return re.findall(rf"^```{language}\n(.*?)^```", text, re.M | re.S)


def examples(heading=None):
    """Returns the shell examples of one section, or else of the whole page, as one script."""
    text = README
    if heading:
        section = re.search(rf"^## {heading}\n(.*?)^## ", README, re.M | re.S)
        assert section, f"README.md has no section '{heading}'"
        text = section[1]
    return "".join(blocks("sh", text)).replace(":8080", ":" + os.environ["PORT"])


def check_shown_entry(printed):
    """The page has it laid out on several lines, and with another id."""
    [shown] = blocks("json")
    [sent] = [line for line in printed.splitlines() if line.startswith('{"change":')]
    entry = json.loads(shown) | {"change": json.loads(sent)["change"]}
    assert json.dumps(entry, separators=(",", ":")) == sent, sent


def run_shell(script, **variables):
    return subprocess.check_output(["sh", "-ec", script], env=os.environ | variables, text=True)


def printed_actions(owner, installed, target):
    """Adds a client with this upgrade, and returns what the example prints for it."""
    client = add_client(Caller(owner), [ann], installed, target, ["payroll"], name="Bolt")
    printed = run_shell(examples("Ordering the actions"), ann=ann["token"], acme=client)
    return client, printed.splitlines()


def post_change(engineer, action, history):
    post = {"title": action, "kind": "fix", "modules": ["payroll"], "action": action}
    engineer.call("POST", "/changes", post | {"history": history}, 201)


def check_drawn_upgrade(owner, seed):
    """The notes and the releases fill several pages, and names and branches are in no order."""
    draw, engineer = random.Random(seed), Caller(owner)
    way = [f"{seed}.{number}" for number in draw.sample(range(1_000), 120)]
    for place, name in enumerate(way):
        if place % 7 == 0:
            branch = f"b{name}"
        add_release(engineer, name, branch, follows=way[place - 1] if place else "1.0")
        add_release(engineer, f"{name}-side", f"{name}-side", follows=name)

    expected = {name: [] for name in way}
    for number in range(120):
        # Each is shipped, and may then be reversed and shipped again.
        places = sorted(draw.sample(range(1, len(way)), draw.randint(1, 3)))
        history = [{"release": way[place], "event": "shipped"} for place in places]
        if len(history) > 1:
            history[1] |= {"event": "reversed", "action": f"Undo {number}"}
            expected[way[places[1]]].append(f"Undo {number}")
        if len(history) != 2:
            expected[way[places[-1]]].append(f"Do {number}")
        post_change(engineer, f"Do {number}", history)

    _, lines = printed_actions(owner, way[0], way[-1])
    assert [line.split(": ")[0] for line in lines] == [name for name in way for _ in expected[name]]
    assert sorted(lines) == sorted(f"{name}: {text}" for name in way for text in expected[name])


with running_server():
    # This leaves Ann, releases 1.0 to 2.1, and a fix in 2.1 and 1.1.
    printed = run_shell(examples() + examples("Ordering the actions"))
    assert '"error"' not in printed, printed
    assert printed.endswith("\n2.1: Recalculate open pay runs\n"), printed
    check_shown_entry(printed)

    owner, ann = log_in(**OWNER), log_in("ann", "her own password")
    engineer = Caller(owner)
    add_release(engineer, "2.2", "2.x", follows="2.1")
    add_release(engineer, "10.0", "10.x", follows="2.2")
    for action, release in [("Rebuild", "10.0"), ("Drop", "2.2"), ("Copy", "2.0")]:
        post_change(engineer, action, [{"release": release, "event": "shipped"}])

    client, actions = printed_actions(owner, "1.0", "10.0")
    assert actions == ["2.0: Copy", "2.1: Recalculate open pay runs", "2.2: Drop", "10.0: Rebuild"]
    titles = [entry["title"] for entry in Caller(ann).pages(f"{client}/notes")]
    assert titles == ["Round overtime correctly", "Rebuild", "Drop", "Copy"]

    for seed in range(3):
        check_drawn_upgrade(owner, seed)
