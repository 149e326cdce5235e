#!/usr/bin/env python3
"""Drives the built program, $PROGRAM, with a large catalog and with extreme titles, and compares its
answers with a sorted dictionary's. An argument sets the number of titles."""
import os
import random
import subprocess
import sys
import time
import unicodedata

TITLES = int(sys.argv[1]) if len(sys.argv) > 1 else 100_000
rng = random.Random(1)


def key_of(text):
    return unicodedata.normalize("NFC", text.casefold())


def run(*arguments, lines=()):
    command = [os.environ["PROGRAM"], *arguments]
    text = "".join(line + "\n" for line in lines)
    return subprocess.run(command, input=text.encode(), stdout=subprocess.PIPE, check=True).stdout.decode()


def timed(what, *arguments, lines=()):
    start = time.monotonic()
    output = run(*arguments, lines=lines)
    print(f"{what}: {time.monotonic() - start:.3f} s")
    return output


def ranking(loans):
    return sorted((-count, key_of(title), title) for title, count in loans.items())


def compare(folder, loans, prefixes):
    ranked = [(key, f"{-negated}\t{title}\n") for negated, key, title in ranking(loans)]
    assert run(folder, "scan") == "".join(line for _, line in ranked)
    assert timed("check", folder, "check").startswith(f"ok: {len(loans):,} title")
    for prefix in prefixes:
        wanted = key_of(prefix)
        expected = [line for key, line in ranked if key.startswith(wanted)][:10]
        assert run(folder, "suggest", prefix) == "".join(expected), prefix


def load(folder, loans):
    run(folder, "create")
    timed(f"add {len(loans)} titles", folder, "apply", lines=[f"add\t{t}\t{n}" for t, n in loans.items()])
    print(f"file: {os.path.getsize(folder + '/pages') / 1e6:.1f} MB")


def large_catalog():
    syllables = "ba be ca cé dè do fa ga hi ka la mi no pa ra sa ß ta vi жи ло 本 木".split()
    words = ["".join(rng.choices(syllables, k=rng.randint(1, 4))).title() for _ in range(5000)]
    titles = {}
    while len(titles) < TITLES:
        title = rng.choice(["The ", "A ", "", ""]) + " ".join(rng.choices(words, k=rng.randint(1, 5)))
        titles[key_of(title)] = title

    loans = {title: int(rng.paretovariate(1)) for title in titles.values()}
    prefixes = [""] + [title[: rng.randint(1, 9)].lower() for title in rng.sample(list(loans), 40)]
    load("large", loans)
    compare("large", loans, prefixes)
    timed("one suggestion", "large", "suggest", "the")
    title = next(iter(loans))
    timed("one loan", "large", "loan", title)
    loans[title] += 1

    # Taking the favorites away in order empties the reserves as often as anything can.
    changes = []
    for place, (_, _, title) in enumerate(ranking(loans)[: TITLES // 5]):
        if place % 2:
            changes.append(f"correct\t{title}\t0")
            loans[title] = 0
        else:
            changes.append(f"withdraw\t{title}")
            del loans[title]

    timed(f"drop {len(changes)} favorites", "large", "apply", lines=changes)
    compare("large", loans, prefixes)


def old_copies():
    """Withdraws the favorites, and then puts back the earlier copy of one changed page at a time."""
    loans = {f"{rng.choice('abcdefgh')}{number}": rng.randrange(1000) for number in range(20_000)}
    load("stale", loans)
    with open("stale/pages", "r+b", buffering=0) as file:
        older = file.read()
        run("stale", "apply", lines=[f"withdraw\t{title}" for _, _, title in ranking(loans)[:2000]])
        commands = [["scan"], ["suggest"], ["suggest", "a"], ["suggest", "c1"], ["suggest", "h19"]]
        answers = [run("stale", *command) for command in commands]
        tried = 0
        for start in range(0, len(older), 4096):
            latest = os.pread(file.fileno(), 4096, start)
            if latest == older[start : start + 4096]:
                continue
            tried += 1
            os.pwrite(file.fileno(), older[start : start + 4096], start)
            for command, answer in zip(commands, answers):
                done = subprocess.run([os.environ["PROGRAM"], "stale", *command], capture_output=True)
                assert (done.returncode, done.stdout.decode()) in [(0, answer), (4, "")], (start, command)
            os.pwrite(file.fileno(), latest, start)

    assert tried > 50


def extreme_titles():
    loans = {"a" * size: size % 7 for size in range(1, 1000)}  # Each makes the tree a level deeper.
    loans.update({chr(0x4E00 + code): code % 50 for code in range(5000)})  # The root is very wide.
    loans["b" * 1_000_000] = 99
    load("extreme", loans)
    compare("extreme", loans, ["", "a", "a" * 500, "a" * 990, "b", "丁"])
    timed("withdraw them all", "extreme", "apply", lines=[f"withdraw\t{title}" for title in loans])
    compare("extreme", {}, ["", "a"])


large_catalog()
old_copies()
extreme_titles()
