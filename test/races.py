#!/usr/bin/env python3
"""Real readers race with a real writer, which is stopped and killed at random."""
import itertools
import random
import signal
import time
from concurrent.futures import ThreadPoolExecutor

from pagetree import Store, ask

DEADLINE = time.monotonic() + 8

# Every transaction sets the steady keys to its number, and churns the keys between them.
STEADY = [f"{index:03}" + "-" * 200 for index in range(40)]
CHURN = 150

store = Store()
started = acknowledged = 0
committed, seen = {0}, set()


def changes(number):
    lines = [f"put\t{key}\t{number}\n" for key in STEADY]
    first, is_put = random.randrange(len(STEADY)), random.random() < 0.5
    for index in range(CHURN):
        key = f"{STEADY[(first + index // 30) % len(STEADY)]}{index % 30:02}"
        padding = "." * random.choice([0] * 20 + [300, 6000])
        lines.append(f"put\t{key}\t{number}{padding}\n" if is_put else f"delete\t{key}\n")
    return "".join(lines)


def write():
    global started, acknowledged
    kills = 0
    while time.monotonic() < DEADLINE or kills == 0:
        with store.start("apply", "--batch", len(STEADY) + CHURN) as writer:
            for remaining in reversed(range(random.randint(1, 10))):
                started += 1
                writer.stdin.write(changes(started))
                writer.stdin.flush()
                if remaining > 0:
                    assert writer.stdout.readline().startswith("committed")
                    committed.add(started)
                    acknowledged = started

            time.sleep(random.random() * 0.002)
            writer.send_signal(signal.SIGSTOP)
            try:
                store.run("check")  # A stopped writer holds up no reader.
            finally:
                writer.kill()

        kills += 1
        committed.add(int(store.run("get", STEADY[0])))
    return f"{started} transactions, {started + 1 - len(committed)} undone, {kills} kills"


def observe(value, earliest):
    """A reader's values never go back, nor come from before the last acknowledged commit."""
    number = int(value.rstrip(".\n"))
    assert earliest <= number <= started, (earliest, number, started)
    seen.add(number)
    return number


def look_up():
    latest = 0
    with store.start("lookup") as reader:
        for count in itertools.count(1):
            earliest = max(latest, acknowledged)
            latest = observe(ask(reader, random.choice(STEADY)).split("\t")[1], earliest)
            if time.monotonic() > DEADLINE:
                return f"{count} lookups"


def scan():
    steady = set(STEADY)
    for count in itertools.count(1):
        latest = acknowledged
        rows = [line.split("\t") for line in store.run("scan").splitlines()]
        keys = [key for key, _ in rows]
        assert keys == sorted(set(keys)) and steady <= set(keys)
        for key, value in rows:
            if key in steady:
                latest = observe(value, latest)
            else:
                observe(value, 0)
        if time.monotonic() > DEADLINE:
            return f"{count} scans"


store.run("create")
store.run("apply", input=changes(0))
with ThreadPoolExecutor(4) as pool:
    for job in [pool.submit(work) for work in [write, look_up, look_up, scan]]:
        print(job.result())

assert seen <= committed, f"readers saw transactions that were undone: {seen - committed}"
before = store.run("scan")
store.run("recover")
assert store.run("scan") == before
store.run("check")
