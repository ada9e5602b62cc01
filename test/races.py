#!/usr/bin/env python3
"""Real readers race with a real writer, which is stopped and killed at random."""
import itertools
import os
import random
import signal
import subprocess
import time
from concurrent.futures import ThreadPoolExecutor

STORE = [os.environ["PROGRAM"], "store"]
DEADLINE = time.monotonic() + 8
PIPES = dict(stdin=subprocess.PIPE, stdout=subprocess.PIPE, text=True)

# Every transaction sets the steady keys to its number, and churns the keys between them.
STEADY = [f"{index:03}" + "-" * 200 for index in range(40)]
CHURN = 150

started = acknowledged = 0
committed, seen = {0}, set()


def run(*arguments, input=None):
    result = subprocess.run(STORE + list(arguments), input=input, text=True, stdout=subprocess.PIPE)
    assert result.returncode == 0, (arguments, result.returncode)
    return result.stdout


def changes(number):
    lines = [f"put\t{key}\t{number}\n" for key in STEADY]
    first, is_put = random.randrange(len(STEADY)), random.random() < 0.5
    for index in range(CHURN):
        key = f"{STEADY[(first + index // 30) % len(STEADY)]}{index % 30:02}"
        padding = "." * random.choice([0] * 20 + [300, 6000])
        lines.append(f"put\t{key}\t{number}{padding}\n" if is_put else f"delete\t{key}\n")
    return "".join(lines)


def write():
    global started, acknowledged
    kills = 0
    while time.monotonic() < DEADLINE or kills == 0:
        command = STORE + ["apply", "--batch", str(len(STEADY) + CHURN)]
        with subprocess.Popen(command, **PIPES) as writer:
            for remaining in reversed(range(random.randint(1, 10))):
                started += 1
                writer.stdin.write(changes(started))
                writer.stdin.flush()
                if remaining > 0:
                    assert writer.stdout.readline().startswith("committed")
                    committed.add(started)
                    acknowledged = started

            time.sleep(random.random() * 0.002)
            writer.send_signal(signal.SIGSTOP)
            try:
                run("check")  # A stopped writer holds up no reader.
            finally:
                writer.kill()

        kills += 1
        committed.add(int(run("get", STEADY[0])))
    return f"{started} transactions, {started + 1 - len(committed)} undone, {kills} kills"


def observe(value, earliest):
    """A reader's values never go back, nor come from before the last acknowledged commit."""
    number = int(value.rstrip(".\n"))
    assert earliest <= number <= started, (earliest, number, started)
    seen.add(number)
    return number


def look_up():
    latest = 0
    with subprocess.Popen(STORE + ["lookup"], **PIPES) as reader:
        for count in itertools.count(1):
            earliest = max(latest, acknowledged)
            reader.stdin.write(random.choice(STEADY) + "\n")
            reader.stdin.flush()
            latest = observe(reader.stdout.readline().split("\t")[1], earliest)
            if time.monotonic() > DEADLINE:
                return f"{count} lookups"


def scan():
    steady = set(STEADY)
    for count in itertools.count(1):
        latest = acknowledged
        rows = [line.split("\t") for line in run("scan").splitlines()]
        keys = [key for key, _ in rows]
        assert keys == sorted(set(keys)) and steady <= set(keys)
        for key, value in rows:
            if key in steady:
                latest = observe(value, latest)
            else:
                observe(value, 0)
        if time.monotonic() > DEADLINE:
            return f"{count} scans"


run("create")
run("apply", input=changes(0))
with ThreadPoolExecutor(4) as pool:
    for job in [pool.submit(work) for work in [write, look_up, look_up, scan]]:
        print(job.result())

assert seen <= committed, f"readers saw transactions that were undone: {seen - committed}"
before = run("scan")
run("recover")
assert run("scan") == before
run("check")
