#!/usr/bin/env python3
"""Takes the built server through one large upgrade, with real sockets and files.

Every text, list and history is at its limit. slow/largest.py also fills the tables to theirs.
"""
import http.client
import json
import os
import subprocess
import time
from concurrent.futures import ThreadPoolExecutor
from contextlib import contextmanager

OWNER = {"name": "owner", "password": "a long password"}


@contextmanager
def running_server():
    settings = {"OWNER_NAME": OWNER["name"], "OWNER_PASSWORD": OWNER["password"]}
    server = subprocess.Popen(
        [os.environ["PROGRAM"]], env=os.environ | settings, stdout=subprocess.PIPE
    )
    try:
        assert server.stdout.readline(), "the server didn't start"
        yield server
    finally:
        server.kill()
        server.wait()


class Caller:
    """One connection, which is signed in once it has a member."""

    def __init__(self, member=None):
        self.connection = http.client.HTTPConnection("127.0.0.1", int(os.environ["PORT"]))
        self.member = member

    def encode(self, body):
        return json.dumps(body)

    def call(self, method, path, body=None, status=200):
        headers = {"content-type": "application/json"}
        if self.member:
            headers["authorization"] = "Bearer " + self.member["token"]
        self.connection.request(method, path, body and self.encode(body), headers)
        response = self.connection.getresponse()
        reply = response.read()
        assert response.status == status, (method, path, response.status, reply[:300])
        return json.loads(reply) if reply else None

    def pages(self, path, filters=""):
        cursor = ""
        while cursor is not None:
            page = self.call("GET", f"{path}?limit=100&from={cursor}{filters}")
            yield from page["items"]
            cursor = page["next"]


def in_parallel(member, items, act):
    def work(share):
        caller = Caller(member)
        for item in share:
            act(caller, item)

    with ThreadPoolExecutor(8) as pool:
        list(pool.map(work, [items[start::8] for start in range(8)]))


@contextmanager
def timed(label):
    start = time.monotonic()
    yield
    print(f"{time.monotonic() - start:8.3f} s  {label}", flush=True)


def add_catalog(owner, release_count):
    modules = [f"{number:064}" for number in range(1_000)]
    in_parallel(
        owner,
        modules,
        lambda caller, name: caller.call("POST", "/modules", {"name": name, "title": "M"}, 201),
    )
    engineer = Caller(owner)
    for number in range(release_count):
        follows = f"r{number - 1}" if number else None
        release = {"name": f"r{number}", "branch": "main", "follows": follows}
        engineer.call("POST", "/releases", release, 201)
    return modules


def post(modules, history):
    texts = {"title": "t" * 200, "body": "b" * 10_000, "action": "a" * 2_000}
    return texts | {"kind": "fix", "modules": modules, "history": history}


def longest_history(release_count):
    shipped, reversal = {"event": "shipped"}, {"event": "reversed", "action": "r" * 2_000}
    return [
        {"release": f"r{release_count - 100 + step}"} | (reversal if step % 2 else shipped)
        for step in range(100)
    ]


def main(release_count=300, change_count=500, question_count=200):
    with running_server():
        owner = Caller().call("POST", "/login", OWNER)
        ann = Caller().call("POST", "/join", {"name": "ann", "password": "ann's password"})
        with timed("register the catalog"):
            modules = add_catalog(owner, release_count)

        with timed("post the changes"):
            plain = post(modules[-1:], [{"release": "r1", "event": "shipped"}])
            in_parallel(
                owner,
                range(change_count - 1),
                lambda caller, _: caller.call("POST", "/changes", plain, 201),
            )
        engineer = Caller(owner)
        with timed("post the largest change"):
            largest = post(modules, longest_history(release_count))
            change = engineer.call("POST", "/changes", largest, 201)["id"]
        extra = {"event": "copied"}
        engineer.call("PUT", f"/changes/{change}/history/r1", extra, 409)

        upgrade = {"name": "Acme", "installed": "r0", "target": "r1", "modules": modules}
        client = "/clients/" + engineer.call("POST", "/clients", upgrade, 201)["id"]
        engineer.call("PUT", f"{client}/administrators/{ann['id']}", status=204)

        with timed("read every page of the notes"):
            seen = [
                (f"{client}/notes/{entry['change']}", entry["version"])
                for entry in Caller(ann).pages(f"{client}/notes")
            ]
        assert len(seen) == change_count - 1

        def acknowledge(caller, entry):
            caller.call("PUT", entry[0] + "/acknowledgment", {"version": entry[1]})

        def ask(caller, entry):
            caller.call("POST", entry[0] + "/questions", {"text": "q" * 4_000}, 201)

        with timed("acknowledge every entry"):
            in_parallel(ann, seen, acknowledge)
        with timed("ask the questions"):
            in_parallel(ann, seen[:question_count], ask)
        with timed("change the target, and keep every acknowledgment"):
            Caller(ann).call("PATCH", client, {"target": f"r{release_count - 1}"})

    # That server was killed, so this one only has what reached the disk.
    with running_server() as server:
        admin, engineer = Caller(ann), Caller(owner)
        with timed("find the one entry that's left to acknowledge"):
            [entry] = admin.call("GET", f"{client}/notes?unacknowledged=true")["items"]
        assert (entry["status"], len(entry["actions"])) == ("action_only", 50)
        with timed("acknowledge it"):
            acknowledge(admin, (f"{client}/notes/{change}", entry["version"]))
        with timed("read every page of the questions"):
            assert len(list(admin.pages(f"{client}/questions"))) == question_count
        for reader, path in [(admin, f"{client}/questions"), (engineer, "/questions")]:
            with timed("read every page of those about the earlier target"):
                upgrades = [item["upgrade"] for item in reader.pages(path, "&upgrade_to=r1")]
            assert upgrades == [{"installed": "r0", "target": "r1"}] * question_count
            with timed("find that none is about the present target"):
                assert list(reader.pages(path, f"&upgrade_to=r{release_count - 1}")) == []

        other = "/clients/" + engineer.call("POST", "/clients", upgrade | {"target": "r0"}, 201)["id"]
        with timed("find that no question reaches another client"):
            assert engineer.call("GET", f"{other}/questions")["items"] == []
        with timed("change the target, and drop every acknowledgment"):
            admin.call("PATCH", client, {"target": "r0"})
        admin.call("PATCH", client, {"target": "r1"})
        assert admin.call("GET", seen[0][0])["acknowledged"] is None

        first, last = f"r{release_count - 100}", f"r{release_count - 2}"
        admin.call("PATCH", client, {"installed": first, "target": last})
        with timed("find the one change that's kept through 49 reversals"):
            [entry] = admin.call("GET", f"{client}/notes")["items"]
        assert (entry["status"], len(entry["actions"])) == ("action_only", 50)
        assert entry["actions"][-1] == {"release": last, "text": largest["action"]}
        acknowledge(admin, (f"{client}/notes/{change}", entry["version"]))

        server.terminate()
        assert server.wait(60) == 0, "the server didn't stop cleanly"


if __name__ == "__main__":
    main()
