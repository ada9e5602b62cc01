#!/usr/bin/env python3
"""A writer is killed at each of its writes and syncs, and real shared locks change no answer."""
import fcntl
import itertools
import os
import shutil
import subprocess
import sys

from pagetree import Store

STRACE = ["strace", "-o", "/dev/null"]
store = Store()

if not shutil.which("strace") or subprocess.run(STRACE + ["true"]).returncode != 0:
    with open(os.environ["SKIP_FILE"], "w") as reason:
        reason.write("strace can't run here")
    sys.exit()


def answers():
    commands = [["lookup"], ["get", "k0999"], ["scan"], ["check"]]
    return [store.run(*command, input="k0000\nk0999\n") for command in commands]


def is_killed(call, count):
    command = STRACE + ["-e", f"inject={call}:signal=KILL:when={count}"] + store.command("apply")
    changes = "put\tk0000\tnew\nput\tk0999\tnew\n"
    return subprocess.run(command, input=changes, text=True, capture_output=True).returncode != 0


store.run("create")
for call in ["pwrite64", "fdatasync"]:
    seen = set()
    for count in itertools.count(1):
        store.run("apply", input="".join(f"put\tk{key:04}\told\n" for key in range(1000)))
        if not is_killed(call, count):
            break

        expected = answers()
        seen.add(expected[0])
        for size in [0, os.path.getsize("store/pages")]:  # A size of 0 has no end.
            with open("store/pages") as pages, open("store/journal") as journal:
                fcntl.lockf(pages, fcntl.LOCK_SH, size)
                fcntl.lockf(journal, fcntl.LOCK_SH)
                assert answers() == expected, (call, count, size)

    assert seen == {"k0000\told\nk0999\told\n", "k0000\tnew\nk0999\tnew\n"}, seen
