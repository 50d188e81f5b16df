#!/usr/bin/env python3
"""Dismisses an engineer who administers many clients, whose number has no limit.

That's more than two writes can end, so it takes three.
"""
from harness import Caller, add_client, in_parallel, running_server, set_up, timed


def main(client_count=21_000):
    with running_server():
        owner, ann, modules = set_up(release_count=1)
        Caller(owner).call("PUT", f"/engineers/{ann['id']}", status=204)

        clients = []

        def take_client(caller, _):
            clients.append(add_client(caller, [ann, owner], "r0", "r0", modules[:1]))

        in_parallel(ann, range(client_count), take_client)

        Caller(owner).call("DELETE", f"/engineers/{owner['id']}", status=403)
        with timed(f"dismiss the administrator of {client_count} clients"):
            Caller(owner).call("DELETE", f"/engineers/{ann['id']}", status=204)

    with running_server():
        assert list(Caller(ann).pages("/clients")) == []

        # Neither her dismissal nor the one that was refused cost the owner a place.
        def check_client(caller, client):
            [left] = caller.call("GET", f"{client}/administrators")["administrators"]
            assert left["id"] == owner["id"]

        in_parallel(owner, clients, check_client)


if __name__ == "__main__":
    main()
