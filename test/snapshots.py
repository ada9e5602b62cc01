#!/usr/bin/env python3
"""Two million balances are totaled, checked and backed up while a real writer moves amounts."""
import contextlib
import os
import random
import subprocess
import threading
import time

from pagetree import Store, fields

KEYS, BALANCE = 2_000_000, 100
store, copy = Store(timeout=30), Store("copy", timeout=30)
balances = {}


def total(rows):
    return sum(map(int, rows.split()[1::2]))


def feed(writer):
    with contextlib.suppress(BrokenPipeError), writer.stdin:
        while True:
            lines = ""
            for key, amount in zip(random.sample(range(KEYS), 2), [-7, 7]):
                balances[key] = balances.get(key, BALANCE) + amount
                lines += f"put\tk{key:07}\t{balances[key]}\n"
            writer.stdin.write(lines.encode())


@contextlib.contextmanager
def steady_writer():
    """Commits one transfer after another, and is killed at the end."""
    command = store.command("apply", "--batch", 2)
    writer = subprocess.Popen(command, stdin=subprocess.PIPE, stdout=subprocess.DEVNULL, bufsize=0)
    feeder = threading.Thread(target=feed, args=[writer])
    feeder.start()
    try:
        yield
        assert writer.poll() is None
    finally:
        writer.kill()
        writer.wait()
        feeder.join()

    # It died before it had made all of the transfers that it was sent.
    for row in store.run("lookup", input="".join(f"k{key:07}\n" for key in balances)).splitlines():
        balances[int(row[1:8])] = int(row[9:])


def wait_for_version(version):
    deadline = time.monotonic() + 60
    while fields(store.run("versions"))["latest"] < version:
        assert time.monotonic() < deadline
        time.sleep(0.01)


store.run("create")
loaded = "".join(f"k{key:07}\t{BALANCE}\n" for key in range(KEYS))
store.run("apply", input="put\t" + loaded.replace("\n", "\nput\t", KEYS - 1))
summary = store.run("check")
store.run("keep", 100_000)

with steady_writer():
    wait_for_version(100)
    for _ in range(3):
        assert total(store.run("scan", "--at", "latest", "--retries", 0)) == KEYS * BALANCE
        assert fields(store.run("check", "--at", "latest", "--retries", 0))["keys"] == KEYS

    # A backup, made and loaded as README.md shows.
    version = fields(store.run("versions"))["latest"]
    backup = store.run("scan", "--at", version)
    copy.run("create")
    changes = subprocess.check_output(["sed", "s/^/put\t/"], input=backup, text=True)
    copy.run("apply", "--batch", 100_000, input=changes)

assert copy.run("scan") == backup == store.run("scan", "--at", version)
assert store.run("scan", "--at", 2) == loaded and store.run("check", "--at", 2) == summary

# A reader whose commit is dropped prints only that commit's rows. The writer doesn't wait for it.
for limit in [1, 20]:
    store.run("keep", limit)
    version = fields(store.run("versions"))["latest"]
    rows = store.run("scan")
    pipes = dict(stdout=subprocess.PIPE, stderr=subprocess.PIPE, text=True)
    with subprocess.Popen(store.command("scan", "--at", version), **pipes) as reader:
        printed = reader.stdout.readline()
        with steady_writer():
            wait_for_version(version + 100)
            printed += reader.stdout.read()
            for _ in range(20):
                assert store.attempt("check", "--at", "latest", "--retries", 0).returncode in [0, 6]

        assert reader.wait() == 6 and "not kept" in reader.stderr.read()
        assert rows.startswith(printed) and printed.endswith("\n")

    # A transfer replaces the header and two leaves, and one block of labels covers them all.
    store.run("recover")
    assert os.path.getsize("store/kept-pages") <= (0 if limit == 1 else (3 * limit + 1) * 4096)
