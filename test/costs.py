#!/usr/bin/env python3
"""What a 20 MB value costs the keys around it, and what long keys cost a load of short ones."""
import itertools
import os
import random
import shutil

from pagetree import Store, fields


def puts(keys):
    return "".join(f"put\t{key}\tv\n" for key in keys)


for name, others in [("alone", []), ("among", [f"{c}{n}" for c in "uvw" for n in range(30000)])]:
    store = Store(name)
    store.run("create")
    store.run("apply", input=puts(others) + f"put\tvideo\t{'x' * 20_000_000}\n")
    store.run("keep", "100")
    for stem in ["work:", "vide", "video"]:
        missing = store.attempt("get", f"{stem}1", "--stats")
        assert missing.returncode == 1 and fields(missing.stderr)["pages read"] <= 3
        for turn in range(10):
            store.run("put", f"{stem}{turn}", "x")
            store.run("delete", f"{stem}{turn}")

    assert os.path.getsize(f"{name}/kept-pages") < 1_000_000
    assert len(store.run("get", "video")) == 20_000_001
    assert fields(store.run("check"))["keys"] == len(others) + 1

logs = [f"log:{number:06}" for number in range(1, 100_001)]
orders = [logs, logs[::-1], random.Random(1).sample(logs, len(logs))]
cases = itertools.product(["query:", "log:050000", "b"], [4100, 1_000_000], [0, 1], orders)
for number, (start, size, deleted, keys) in enumerate(cases):
    store, long = Store(f"load{number}"), start + "x" * size
    store.run("create")
    store.run("apply", input=puts(["a", f"{long}1", f"{long}2"]) + f"delete\t{long}1\n" * deleted)
    before = fields(store.run("check"))["pages"]
    store.run("apply", input=puts(keys if size == 4100 else keys[:10_000]))
    added = fields(store.run("check"))["pages"] - before
    assert added <= (1000 if size == 4100 else 100), number
    shutil.rmtree(store.path)
