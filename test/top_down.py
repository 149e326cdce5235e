#!/usr/bin/env python3
"""Times batches that work from the top down against their reverses, with the built program, $PROGRAM.
It counts the processor's time, which other work on the machine hardly changes. An argument sets the
number of titles."""
import random
import resource
import shutil
import sys

from program import run

TITLES = int(sys.argv[1]) if len(sys.argv) > 1 else 100_000
NO_RESERVES = ["--places", "100", "--reserves", "0"]
rng = random.Random(1)


def seconds_used():
    usage = resource.getrusage(resource.RUSAGE_CHILDREN)
    return usage.ru_utime + usage.ru_stime


def seconds_to_apply(lines, expected):
    """Makes the changes in a copy of the catalog, and checks that it then has the expected counts."""
    shutil.copytree("loaded", "changed")
    start = seconds_used()
    run("changed", "apply", lines=lines)
    seconds = seconds_used() - start
    assert run("changed", "scan") == "".join(f"{expected[title]}\t{title}\n" for title in ranked(expected))
    assert run("changed", "check").startswith("ok")  # That compares every list with a full scan.
    shutil.rmtree("changed")
    return seconds


def ranked(loans):
    return sorted(loans, key=lambda title: (-loans[title], title))


def compare(name, loans, lines, expected, settings):
    run("loaded", "create", *settings)
    run("loaded", "apply", lines=[f"add\t{title}\t{count}" for title, count in loans.items()])
    for kind in ["not indexed", "indexed"]:
        if kind == "indexed":
            run("loaded", "index")
        up, down = seconds_to_apply(lines[::-1], expected), seconds_to_apply(lines, expected)
        print(f"{name} {settings}, {kind}: {down:.2f} s, and {up:.2f} s in reverse", flush=True)
        assert down < 4 * up + 0.2
    shutil.rmtree("loaded")


def reset(name, titles, settings):
    loans = {title: rng.randint(1, 300) for title in titles}
    lines = [f"correct\t{title}\t0" for title in ranked(loans)]
    compare(f"reset, {name}", loans, lines, dict.fromkeys(titles, 0), settings)


def withdraw_tied(name, titles, settings):
    lines = [f"withdraw\t{title}" for title in titles[:-1]]
    compare(f"withdraw, {name}", dict.fromkeys(titles, 1), lines, {titles[-1]: 1}, settings)


words = ["".join(rng.choices("abcdefghijklmnopqrstuvwxyz", k=rng.randint(3, 8))) for _ in range(30_000)]
latin = sorted({" ".join(rng.choices(words, k=3)) for _ in range(TITLES)})
chinese = sorted({"".join(chr(0x4E00 + rng.randrange(3000)) for _ in range(4)) for _ in range(TITLES)})
for settings in [[], NO_RESERVES]:
    for name, titles in [("Chinese", chinese), ("a to z", latin)]:
        reset(name, titles, settings)
        withdraw_tied(name, titles, settings)
