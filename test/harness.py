"""What the scripts here and in slow/ share. It has no #! line, so it isn't run as a test."""
import http.client
import json
import os
import subprocess
import time
from concurrent.futures import ThreadPoolExecutor
from contextlib import contextmanager

OWNER = {"name": "owner", "password": "a long password"}


@contextmanager
def running_server():
    settings = {"OWNER_NAME": OWNER["name"], "OWNER_PASSWORD": OWNER["password"]}
    server = subprocess.Popen(
        [os.environ["PROGRAM"]], env=os.environ | settings, stdout=subprocess.PIPE
    )
    try:
        assert server.stdout.readline(), "the server didn't start"
        yield server
    finally:
        server.kill()
        server.wait()


class Caller:
    """One connection, which is signed in once it has a member."""

    def __init__(self, member=None):
        self.connection = http.client.HTTPConnection("127.0.0.1", int(os.environ["PORT"]))
        self.member = member

    def encode(self, body):
        return json.dumps(body)

    def call(self, method, path, body=None, status=200):
        headers = {"content-type": "application/json"}
        if self.member:
            headers["authorization"] = "Bearer " + self.member["token"]
        self.connection.request(method, path, body and self.encode(body), headers)
        response = self.connection.getresponse()
        reply = response.read()
        assert response.status == status, (method, path, response.status, reply[:300])
        return json.loads(reply) if reply else None

    def pages(self, path, filters=""):
        cursor = ""
        while cursor is not None:
            page = self.call("GET", f"{path}?limit=100&from={cursor}{filters}")
            yield from page["items"]
            cursor = page["next"]


def log_in(name, password):
    """Returns the member, which has an id and a token."""
    return Caller().call("POST", "/login", {"name": name, "password": password})


def in_parallel(member, items, act):
    def work(share):
        caller = Caller(member)
        for item in share:
            act(caller, item)

    with ThreadPoolExecutor(8) as pool:
        list(pool.map(work, [items[start::8] for start in range(8)]))


@contextmanager
def timed(label):
    start = time.monotonic()
    yield
    print(f"{time.monotonic() - start:8.3f} s  {label}", flush=True)


def add_release(engineer, name, branch, follows):
    engineer.call("POST", "/releases", {"name": name, "branch": branch, "follows": follows}, 201)


def set_up(release_count):
    """Signs Ann up, and registers 1,000 modules and the releases r0, r1 and so on, in one line.

    Returns the owner, Ann and the modules' names.
    """
    owner = log_in(**OWNER)
    ann = Caller().call("POST", "/join", {"name": "ann", "password": "ann's password"})
    modules = [f"{number:064}" for number in range(1_000)]
    in_parallel(
        owner,
        modules,
        lambda caller, name: caller.call("POST", "/modules", {"name": name, "title": "M"}, 201),
    )
    engineer = Caller(owner)
    for number in range(release_count):
        add_release(engineer, f"r{number}", "main", follows=f"r{number - 1}" if number else None)
    return owner, ann, modules


def add_client(engineer, administrators, installed, target, modules, name="Acme"):
    """Returns the client's path."""
    body = {"name": name, "installed": installed, "target": target, "modules": modules}
    client = "/clients/" + engineer.call("POST", "/clients", body, 201)["id"]
    for member in administrators:
        engineer.call("PUT", f"{client}/administrators/{member['id']}", status=204)
    return client


def post_copies(owner, post, count):
    in_parallel(owner, range(count), lambda caller, _: caller.call("POST", "/changes", post, 201))


def read_versions(admin, client, filters=""):
    """Returns the version of each entry in the client's notes, by its change."""
    return {entry["change"]: entry["version"] for entry in admin.pages(f"{client}/notes", filters)}


def acknowledge_all(member, client, versions):
    def acknowledge(caller, change):
        caller.call("PUT", f"{client}/notes/{change}/acknowledgment", {"version": versions[change]})

    in_parallel(member, list(versions), acknowledge)


def longest_post(modules, history):
    """Returns a body for POST /changes whose texts are all at their limits."""
    texts = {"title": "t" * 200, "body": "b" * 10_000, "action": "a" * 2_000}
    return texts | {"kind": "fix", "modules": modules, "history": history}


def longest_history(release_count):
    shipped, reversal = {"event": "shipped"}, {"event": "reversed", "action": "r" * 2_000}
    return [
        {"release": f"r{release_count - 100 + step}"} | (reversal if step % 2 else shipped)
        for step in range(100)
    ]
