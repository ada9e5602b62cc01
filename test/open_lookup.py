#!/usr/bin/env python3
"""One lookup stays open while long runs of keys are deleted from a 200 MB store."""
import os
import subprocess

STORE = [os.environ["PROGRAM"], "store"]
VALUE = "v" * 1000


def run(command, lines=()):
    subprocess.run(STORE + [command], input="".join(lines), text=True, check=True)


def key(number):
    return f"event/{number:06}"


def delete(first, end):
    run("apply", (f"delete\t{key(number)}\n" for number in range(first, end)))


def ask(reader, number):
    reader.stdin.write(key(number) + "\n")
    reader.stdin.flush()
    return reader.stdout.readline()


run("create")
run("apply", (f"put\t{key(number)}\t{VALUE}\n" for number in range(200_000)))
pipes = dict(stdin=subprocess.PIPE, stdout=subprocess.PIPE, text=True)
with subprocess.Popen(STORE + ["lookup"], **pipes) as reader:
    assert ask(reader, 48_000) == f"{key(48_000)}\t{VALUE}\n"
    delete(50_000, 95_000)
    assert ask(reader, 50_000) == f"{key(50_000)}\n"
    delete(40_000, 95_000)
    assert ask(reader, 69_000) == f"{key(69_000)}\n"
    assert ask(reader, 95_000) == f"{key(95_000)}\t{VALUE}\n"

assert reader.returncode == 0
run("check")
