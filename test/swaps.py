#!/usr/bin/env python3
"""Real commands run while two stores keep trading places, even several times as one starts."""
import ctypes
import multiprocessing
import os
import random
import subprocess
import time

PROGRAM = os.environ["PROGRAM"]
AT_FDCWD, RENAME_EXCHANGE = -100, 2


def attempt(store, *arguments, input=""):
    return subprocess.run([PROGRAM, store, *arguments], input=input, text=True, capture_output=True)


def run(*arguments, **options):
    result = attempt(*arguments, **options)
    assert result.returncode == 0, (arguments, result.returncode, result.stderr)
    return result.stdout


def rows(value):
    return "".join(f"{key:04}\t{value}\n" for key in range(2000))


def trade_places(stop):
    """Swaps live and spare, in bursts that are as fast as the system allows."""
    libc = ctypes.CDLL(None)
    end = time.monotonic() + 50
    while not stop.is_set() and time.monotonic() < end:
        for _ in range(random.randrange(1000)):
            assert libc.renameat2(AT_FDCWD, b"live", AT_FDCWD, b"spare", RENAME_EXCHANGE) == 0
        time.sleep(0.002)


def check_commands():
    """Returns the keys that were put."""
    put, scans = set(), set()
    for turn in range(300):
        scanned = attempt("live", "scan", "--at", "3")
        assert (scanned.returncode, scanned.stdout) in [(0, rows("h")), (0, rows("i")), (5, "")]
        scans.add(scanned.stdout)

        written = attempt("live", "put", f"new{turn}", "")
        assert written.returncode in [0, 5], written.stderr
        if written.returncode == 0:
            put.add(f"new{turn}")

    assert put and scans >= {rows("h"), rows("i")}
    return put


for kind in ["folders", "links"]:
    os.mkdir(kind)
    os.chdir(kind)
    for name, place in [("h", "live"), ("i", "spare")]:
        run(name, "create")
        run(name, "keep", "1000")
        run(name, "apply", input="".join(f"put\t{row}\n" for row in rows(name).splitlines()))
        run(name, "put", "0001", "z")
        (os.rename if kind == "folders" else os.symlink)(name, place)

    stop = multiprocessing.Event()
    trader = multiprocessing.get_context("fork").Process(target=trade_places, args=[stop])
    trader.start()
    try:
        put = check_commands()
    finally:
        stop.set()
        trader.join()

    stores = ["live", "spare"]
    assert sorted(run(store, "scan", "--at", "3") for store in stores) == [rows("h"), rows("i")]
    found = "".join(run(store, "scan", "--from", "new") for store in stores).split()
    assert sorted(found) == sorted(put)
    for store in stores:
        for version in range(1, int(run(store, "versions").split()[3]) + 1):
            run(store, "check", "--at", str(version))
    os.chdir("..")
