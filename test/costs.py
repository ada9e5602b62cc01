#!/usr/bin/env python3
"""What a 20 MB value costs the keys around it, and what long keys cost a load of short ones."""
import itertools
import os
import random
import shutil
import subprocess


def run(store, *arguments, input="", exit_code=0):
    command = [os.environ["PROGRAM"], store, *arguments]
    result = subprocess.run(command, input=input, text=True, capture_output=True)
    assert result.returncode == exit_code, (arguments, result.returncode, result.stderr)
    return result.stdout + result.stderr


def field(name, text):
    return int(dict(line.split(": ") for line in text.splitlines() if ": " in line)[name])


def puts(keys):
    return "".join(f"put\t{key}\tv\n" for key in keys)


for store, others in [("alone", []), ("among", [f"{c}{n}" for c in "uvw" for n in range(30000)])]:
    run(store, "create")
    run(store, "apply", input=puts(others) + f"put\tvideo\t{'x' * 20_000_000}\n")
    run(store, "keep", "100")
    for stem in ["work:", "vide", "video"]:
        assert field("pages read", run(store, "get", f"{stem}1", "--stats", exit_code=1)) <= 3
        for turn in range(10):
            run(store, "put", f"{stem}{turn}", "x")
            run(store, "delete", f"{stem}{turn}")

    assert os.path.getsize(f"{store}/kept-pages") < 1_000_000
    assert len(run(store, "get", "video")) == 20_000_001
    assert field("keys", run(store, "check")) == len(others) + 1

logs = [f"log:{number:06}" for number in range(1, 100_001)]
orders = [logs, logs[::-1], random.Random(1).sample(logs, len(logs))]
cases = itertools.product(["query:", "log:050000", "b"], [4100, 1_000_000], [0, 1], orders)
for number, (start, size, deleted, keys) in enumerate(cases):
    store, long = f"load{number}", start + "x" * size
    run(store, "create")
    run(store, "apply", input=puts(["a", f"{long}1", f"{long}2"]) + f"delete\t{long}1\n" * deleted)
    before = field("pages", run(store, "check"))
    run(store, "apply", input=puts(keys if size == 4100 else keys[:10_000]))
    assert field("pages", run(store, "check")) - before <= (1000 if size == 4100 else 100), number
    shutil.rmtree(store)
