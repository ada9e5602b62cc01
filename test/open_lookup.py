#!/usr/bin/env python3
"""One lookup stays open while long runs of keys are deleted from a 200 MB store."""
from pagetree import Store, ask

VALUE = "v" * 1000
store = Store()


def key(number):
    return f"event/{number:06}"


def delete(first, end):
    store.run("apply", input="".join(f"delete\t{key(number)}\n" for number in range(first, end)))


store.run("create")
store.run("apply", input="".join(f"put\t{key(number)}\t{VALUE}\n" for number in range(200_000)))
with store.start("lookup") as reader:
    assert ask(reader, key(48_000)) == f"{key(48_000)}\t{VALUE}\n"
    delete(50_000, 95_000)
    assert ask(reader, key(50_000)) == f"{key(50_000)}\n"
    delete(40_000, 95_000)
    assert ask(reader, key(69_000)) == f"{key(69_000)}\n"
    assert ask(reader, key(95_000)) == f"{key(95_000)}\t{VALUE}\n"

assert reader.returncode == 0
store.run("check")
