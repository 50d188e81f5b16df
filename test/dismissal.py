#!/usr/bin/env python3
"""Dismisses an engineer who administers many clients, whose number has no limit.

That's more than two writes can end, so it takes three.
"""
from run import OWNER, Caller, add_catalog, in_parallel, running_server, timed


def main(client_count=21_000):
    with running_server():
        owner = Caller().call("POST", "/login", OWNER)
        eve = Caller().call("POST", "/join", {"name": "eve", "password": "eve's password"})
        Caller(owner).call("PUT", f"/engineers/{eve['id']}", status=204)
        modules = add_catalog(owner, release_count=1)
        upgrade = {"name": "Acme", "installed": "r0", "target": "r0", "modules": modules[:1]}

        clients = []

        def take_client(caller, _):
            client = caller.call("POST", "/clients", upgrade, 201)["id"]
            for member in [eve, owner]:
                caller.call("PUT", f"/clients/{client}/administrators/{member['id']}", status=204)
            clients.append(client)

        in_parallel(eve, range(client_count), take_client)

        Caller(owner).call("DELETE", f"/engineers/{owner['id']}", status=403)
        with timed(f"dismiss the administrator of {client_count} clients"):
            Caller(owner).call("DELETE", f"/engineers/{eve['id']}", status=204)

    with running_server():
        assert list(Caller(eve).pages("/clients")) == []

        # Neither her dismissal nor the one that was refused cost the owner a place.
        def check_client(caller, client):
            [left] = caller.call("GET", f"/clients/{client}/administrators")["administrators"]
            assert left["id"] == owner["id"]

        in_parallel(owner, clients, check_client)


if __name__ == "__main__":
    main()
