#!/usr/bin/env python3
"""Checks the built server, with real sockets and files."""
import http.client
import json
import os
import subprocess
from contextlib import contextmanager

OWNER = {"name": "owner", "password": "a long password"}


@contextmanager
def running_server():
    settings = {"OWNER_NAME": OWNER["name"], "OWNER_PASSWORD": OWNER["password"]}
    server = subprocess.Popen(
        [os.environ["PROGRAM"]], env=os.environ | settings, stdout=subprocess.PIPE
    )
    try:
        assert server.stdout.readline(), "the server didn't start"
        yield server
    finally:
        server.kill()
        server.wait()


class Caller:
    """One signed-in person, with one connection."""

    def __init__(self, path, login):
        self.connection = http.client.HTTPConnection("127.0.0.1", int(os.environ["PORT"]))
        self.headers = {"content-type": "application/json"}
        member = self.call("POST", path, login, 201 if path == "/join" else 200)
        self.id = member["id"]
        self.headers["authorization"] = "Bearer " + member["token"]

    def call(self, method, path, body=None, status=200):
        self.connection.request(method, path, body and json.dumps(body), self.headers)
        response = self.connection.getresponse()
        reply = response.read()
        assert response.status == status, (method, path, response.status, reply)
        return json.loads(reply) if reply else None


def main():
    module = {"name": "payroll", "title": "Payroll"}
    with running_server():
        Caller("/login", OWNER).call("POST", "/modules", module, 201)

    # That server was killed, so this one only has what reached the disk.
    with running_server() as server:
        Caller("/login", OWNER).call("POST", "/modules", module, 409)
        server.terminate()
        assert server.wait(20) == 0, "the server didn't stop cleanly"


if __name__ == "__main__":
    main()
