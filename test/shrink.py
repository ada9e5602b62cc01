#!/usr/bin/env python3
"""A store gives back the room of two million keys, and then real readers race with real shrinks."""
import os
import random
import time
from concurrent.futures import ThreadPoolExecutor

from pagetree import Store, ask, fields

store = Store()


def add_and_delete(count):
    store.run("apply", input="".join(f"put\tz{key:07}\tpassing value\n" for key in range(count)))
    store.run("apply", input="".join(f"delete\tz{key:07}\n" for key in range(count)))


def shrink():
    before = fields(store.run("check"))
    removed = fields(store.run("shrink"))["pages removed"]
    after = fields(store.run("check"))
    assert after["version"] > before["version"] if removed else after == before
    for name in ["pages", "free pages"]:
        assert after[name] == before[name] - removed
    assert os.path.getsize("store/pages") == after["pages"] * 4096
    return removed


store.run("create")
rows = "".join(f"k{key:07}\tsteady value\n" for key in range(100_000))
store.run("apply", input="".join(f"put\t{row}" for row in rows.splitlines(True)))
small = fields(store.run("check"))["pages"]

for limit in [1, 3]:
    store.run("keep", limit)
    add_and_delete(2_000_000)
    summary = store.run("check")
    assert shrink() > 10_000 and shrink() == 0
    assert fields(store.run("check"))["pages"] <= small + 5 and store.run("scan") == rows
    if limit > 1:
        version = fields(summary)["version"]
        assert store.run("check", "--at", version) == summary
        assert store.run("scan", "--at", version - 1).count("\n") == 2_100_000

DEADLINE = time.monotonic() + 6


def write():
    removed = 0
    while time.monotonic() < DEADLINE or removed == 0:
        add_and_delete(random.randint(1, 5000))
        if random.random() < 0.3:
            with store.start("shrink") as writer:
                time.sleep(random.random() * 0.005)
                writer.kill()
        removed += fields(store.run("shrink"))["pages removed"]
    return f"{removed} pages removed"


def look_up():
    with store.start("lookup") as reader:
        while time.monotonic() < DEADLINE:
            key = f"z{random.randrange(5000):07}"
            assert ask(reader, key) in [f"{key}\n", f"{key}\tpassing value\n"]
            time.sleep(random.choice([0] * 50 + [0.02]))  # This lets its links go stale.


def scan_and_check():
    last_rows = rows[rows.index("k0099000"):]
    while time.monotonic() < DEADLINE:
        assert store.run("scan", "--from", "k0099000").startswith(last_rows)
        assert store.attempt("check").returncode in [0, 3]
        assert store.attempt("check", "--at", "latest").returncode in [0, 6]


with ThreadPoolExecutor(4) as pool:
    jobs = [pool.submit(work) for work in [write, look_up, look_up, scan_and_check]]
    print([job.result() for job in jobs][0])

assert shrink() == 0 and store.run("scan") == rows
