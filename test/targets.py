#!/usr/bin/env python3
"""Times the list of targets for a client who has acknowledged all of its many entries, and checks
some of its rows against their previews. slow/many_targets.py does the same at the larger sizes."""
import time
from collections import Counter
from concurrent.futures import ThreadPoolExecutor

from harness import (
    Caller, acknowledge_all, add_client, add_release, in_parallel, longest_post, read_versions,
    running_server, set_up, timed,
)


def add_side_branches(engineer, main_count):
    """Gives every tenth release of the main branch a branch of ten."""
    for number in range(main_count):
        follows = f"s{number - 1}" if number % 10 else f"r{number}"
        add_release(engineer, f"s{number}", f"side{number // 10}", follows)


def history(number, main_count, record_count):
    """It's copied to a side branch, and shipped and reversed by turns on the main one."""
    first = 1 + number % (main_count - record_count + 1)
    shipped, reversal = {"event": "shipped"}, {"event": "reversed", "action": "r" * 2_000}
    return [{"release": f"s{first}", "event": "copied"}] + [
        {"release": f"r{first + step}"} | (reversal if step % 2 else shipped)
        for step in range(record_count - 1)
    ]


def check_against_preview(admin, client, row, acknowledged_now):
    counts = Counter(dropped=acknowledged_now)
    for entry in admin.pages(f"{client}/notes", f"&target={row['release']}"):
        counts[entry["status"]] += 1
        counts["actions"] += len(entry["actions"])
        counts["unacknowledged"] += bool(entry["actions"]) and not entry["acknowledged"]
        counts["dropped"] -= bool(entry["acknowledged"])
    for name in ["new", "lost", "action_only", "actions", "unacknowledged", "dropped"]:
        assert row[name] == counts[name], (row, counts)


def main(
    release_count=200,
    change_count=5_000,
    record_count=4,
    module_count=1,
    page_seconds=2,
    write_seconds=2,
):
    with running_server():
        main_count = release_count // 2
        owner, ann, modules = set_up(main_count)
        modules = modules[-module_count:]
        add_side_branches(Caller(owner), main_count)

        def add_change(caller, number):
            change = longest_post(modules, history(number, main_count, record_count))
            caller.call("POST", "/changes", change, 201)

        with timed("post the changes"):
            in_parallel(owner, range(change_count - 1), add_change)

        # Only the installed release's branch has this fix. So a search for the targets that have it,
        # or that have nothing missing, goes through every release.
        engineer, last = Caller(owner), f"r{main_count - 1}"
        hotfix = longest_post(modules, [{"release": "s0", "event": "shipped"}])
        hotfix = engineer.call("POST", "/changes", hotfix, 201)["id"]
        client = add_client(engineer, [ann], "s0", last, modules[-1:])

        with timed("acknowledge every entry"):
            seen = read_versions(Caller(ann), client, "&unacknowledged=true")
            acknowledge_all(ann, client, seen)
        assert len(seen) == change_count - 1

        def read_page(filters):
            """Writes all the while, to show that a write doesn't wait for the page."""
            writer, writes = Caller(owner), []
            path = f"/targets?limit=100{filters}"
            with timed(f"read {path}"), ThreadPoolExecutor() as pool:
                start = time.monotonic()
                reading = pool.submit(Caller(ann).call, "GET", client + path)
                while not reading.done():
                    sent = time.monotonic()
                    writer.call("PATCH", f"/changes/{hotfix}", {"title": f"Edit {len(writes)}"})
                    writes.append(time.monotonic() - sent)
                    time.sleep(0.01)
                assert time.monotonic() - start < page_seconds
            slowest = max(writes, default=0)
            print(f"{slowest:8.3f} s  the slowest of {len(writes)} writes meanwhile")
            assert slowest < write_seconds
            return reading.result()["items"]

        first_page = read_page("")
        assert len(first_page) == 100
        whole = read_page("&nothing_missing=true")
        assert [row["release"] for row in whole] == [f"s{number}" for number in range(10)]
        assert read_page(f"&has={hotfix}") == whole
        assert read_page(f"&has={hotfix}&branch=main") == []
        last_branch = read_page(f"&branch=side{main_count // 10 - 1}")

        with timed("search a whole preview"):
            query = f"target={last}&unacknowledged=true"
            assert Caller(ann).call("GET", f"{client}/notes?{query}")["items"] == []
        for row in [first_page[50], last_branch[-1]]:
            with timed(f"read every page of the preview of {row['release']}"):
                check_against_preview(Caller(ann), client, row, len(seen))


if __name__ == "__main__":
    main()
