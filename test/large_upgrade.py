#!/usr/bin/env python3
"""Takes the built server through one large upgrade, with real sockets and files.

Every text, list and history is at its limit. slow/largest.py also fills the tables to theirs.
"""
from harness import (
    Caller, acknowledge_all, add_client, in_parallel, longest_history, longest_post, post_copies,
    read_versions, running_server, set_up, timed,
)


def main(release_count=300, change_count=500, question_count=200):
    with running_server():
        with timed("register the catalog"):
            owner, ann, modules = set_up(release_count)

        with timed("post the changes"):
            plain = longest_post(modules[-1:], [{"release": "r1", "event": "shipped"}])
            post_copies(owner, plain, change_count - 1)
        engineer = Caller(owner)
        with timed("post the largest change"):
            largest = longest_post(modules, longest_history(release_count))
            change = engineer.call("POST", "/changes", largest, 201)["id"]
        extra = {"event": "copied"}
        engineer.call("PUT", f"/changes/{change}/history/r1", extra, 409)

        client = add_client(engineer, [ann], "r0", "r1", modules)
        with timed("read every page of the notes"):
            versions = read_versions(Caller(ann), client)
        assert len(versions) == change_count - 1
        entries = [f"{client}/notes/{each}" for each in versions]

        def ask(caller, entry):
            caller.call("POST", f"{entry}/questions", {"text": "q" * 4_000}, 201)

        with timed("acknowledge every entry"):
            acknowledge_all(ann, client, versions)
        with timed("ask the questions"):
            in_parallel(ann, entries[:question_count], ask)
        with timed("change the target, and keep every acknowledgment"):
            Caller(ann).call("PATCH", client, {"target": f"r{release_count - 1}"})

    # That server was killed, so this one only has what reached the disk.
    with running_server() as server:
        admin, engineer = Caller(ann), Caller(owner)
        with timed("find the one entry that's left to acknowledge"):
            [entry] = admin.call("GET", f"{client}/notes?unacknowledged=true")["items"]
        assert (entry["status"], len(entry["actions"])) == ("action_only", 50)
        with timed("acknowledge it"):
            acknowledge_all(ann, client, {change: entry["version"]})
        with timed("read every page of the questions"):
            assert len(list(admin.pages(f"{client}/questions"))) == question_count
        for reader, path in [(admin, f"{client}/questions"), (engineer, "/questions")]:
            with timed("read every page of those about the earlier target"):
                upgrades = [item["upgrade"] for item in reader.pages(path, "&upgrade_to=r1")]
            assert upgrades == [{"installed": "r0", "target": "r1"}] * question_count
            with timed("find that none is about the present target"):
                assert list(reader.pages(path, f"&upgrade_to=r{release_count - 1}")) == []

        other = add_client(engineer, [], "r0", "r0", modules)
        with timed("find that no question reaches another client"):
            assert engineer.call("GET", f"{other}/questions")["items"] == []
        with timed("change the target, and drop every acknowledgment"):
            admin.call("PATCH", client, {"target": "r0"})
        admin.call("PATCH", client, {"target": "r1"})
        assert admin.call("GET", entries[0])["acknowledged"] is None

        first, last = f"r{release_count - 100}", f"r{release_count - 2}"
        admin.call("PATCH", client, {"installed": first, "target": last})
        with timed("find the one change that's kept through 49 reversals"):
            [entry] = admin.call("GET", f"{client}/notes")["items"]
        assert (entry["status"], len(entry["actions"])) == ("action_only", 50)
        assert entry["actions"][-1] == {"release": last, "text": largest["action"]}
        acknowledge_all(ann, client, {change: entry["version"]})

        server.terminate()
        assert server.wait(60) == 0, "the server didn't stop cleanly"


if __name__ == "__main__":
    main()
