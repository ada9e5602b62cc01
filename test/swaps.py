#!/usr/bin/env python3
"""Real commands run while two stores keep trading places, even several times as one starts."""
import ctypes
import multiprocessing
import os
import random
import time

from pagetree import Store, fields

AT_FDCWD, RENAME_EXCHANGE = -100, 2
live, spare = Store("live"), Store("spare")


def rows(value):
    return "".join(f"{key:04}\t{value}\n" for key in range(2000))


def trade_places(stop):
    """Swaps live and spare, in bursts that are as fast as the system allows."""
    libc = ctypes.CDLL(None)
    end = time.monotonic() + 50
    while not stop.is_set() and time.monotonic() < end:
        for _ in range(random.randrange(1000)):
            assert libc.renameat2(AT_FDCWD, b"live", AT_FDCWD, b"spare", RENAME_EXCHANGE) == 0
        time.sleep(0.002)


def check_commands():
    """Returns the keys that were put."""
    put, scans = set(), set()
    for turn in range(300):
        scanned = live.attempt("scan", "--at", "3")
        assert (scanned.returncode, scanned.stdout) in [(0, rows("h")), (0, rows("i")), (5, "")]
        scans.add(scanned.stdout)

        written = live.attempt("put", f"new{turn}", "")
        assert written.returncode in [0, 5], written.stderr
        if written.returncode == 0:
            put.add(f"new{turn}")

    assert put and scans >= {rows("h"), rows("i")}
    return put


for kind in ["folders", "links"]:
    os.mkdir(kind)
    os.chdir(kind)
    for name, place in [("h", "live"), ("i", "spare")]:
        store = Store(name)
        store.run("create")
        store.run("keep", "1000")
        store.run("apply", input="".join(f"put\t{row}\n" for row in rows(name).splitlines()))
        store.run("put", "0001", "z")
        (os.rename if kind == "folders" else os.symlink)(name, place)

    stop = multiprocessing.Event()
    trader = multiprocessing.get_context("fork").Process(target=trade_places, args=[stop])
    trader.start()
    try:
        put = check_commands()
    finally:
        stop.set()
        trader.join()

    stores = [live, spare]
    assert sorted(store.run("scan", "--at", "3") for store in stores) == [rows("h"), rows("i")]
    found = "".join(store.run("scan", "--from", "new") for store in stores).split()
    assert sorted(found) == sorted(put)
    for store in stores:
        for version in range(1, fields(store.run("versions"))["latest"] + 1):
            store.run("check", "--at", version)
    os.chdir("..")
