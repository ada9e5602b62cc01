#!/usr/bin/env python3
"""What a 20 MB value costs the keys around it."""
import os
import subprocess


def run(store, *arguments, input="", exit_code=0):
    command = [os.environ["PROGRAM"], store, *arguments]
    result = subprocess.run(command, input=input, text=True, capture_output=True)
    assert result.returncode == exit_code, (arguments, result.returncode, result.stderr)
    return result.stdout + result.stderr


def field(name, text):
    return int(dict(line.split(": ") for line in text.splitlines() if ": " in line)[name])


def puts(keys):
    return "".join(f"put\t{key}\tv\n" for key in keys)


for store, others in [("alone", []), ("among", [f"{c}{n}" for c in "uvw" for n in range(30000)])]:
    run(store, "create")
    run(store, "apply", input=puts(others) + f"put\tvideo\t{'x' * 20_000_000}\n")
    run(store, "keep", "100")
    for stem in ["work:", "vide", "video"]:
        assert field("pages read", run(store, "get", f"{stem}1", "--stats", exit_code=1)) <= 3
        for turn in range(10):
            run(store, "put", f"{stem}{turn}", "x")
            run(store, "delete", f"{stem}{turn}")

    assert os.path.getsize(f"{store}/kept-pages") < 1_000_000
    assert len(run(store, "get", "video")) == 20_000_001
    assert field("keys", run(store, "check")) == len(others) + 1
