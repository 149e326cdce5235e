#!/usr/bin/env python3
"""Drives the built program, $PROGRAM, with a large catalog and with extreme titles, and compares its
answers with a sorted dictionary's. An argument sets the number of titles."""
import functools
import os
import random
import re
import shutil
import subprocess
import sys
import time
import unicodedata

from program import run

TITLES = int(sys.argv[1]) if len(sys.argv) > 1 else 100_000
rng = random.Random(1)


def key_of(text):
    return unicodedata.normalize("NFC", text.casefold())


@functools.cache
def spaced(text):
    """Returns the text's words, with a space before each, and after the last if a separator follows."""
    bare = re.sub("[\u0300-\u036f'’]", "", unicodedata.normalize("NFD", key_of(text)))
    letters = (c if unicodedata.category(c)[0] in "LMN" else " " for c in unicodedata.normalize("NFC", bare))
    return re.sub(" +", " ", " " + "".join(letters))


def timed(what, *arguments, lines=()):
    start = time.monotonic()
    output = run(*arguments, lines=lines)
    print(f"{what}: {time.monotonic() - start:.3f} s")
    return output


def ranking(loans):
    return sorted((-count, key_of(title), title) for title, count in loans.items())


def compare(folder, loans, prefixes):
    ranked = [(key, f"{-negated}\t{title}\n") for negated, key, title in ranking(loans)]
    assert run(folder, "scan") == "".join(line for _, line in ranked)
    assert timed("check", folder, "check").startswith(f"ok: {len(loans):,} title")
    for prefix in prefixes:
        wanted = key_of(prefix)
        expected = [line for key, line in ranked if key.startswith(wanted)][:10]
        assert run(folder, "suggest", prefix) == "".join(expected), prefix


def compare_words(folder, loans, typed_texts):
    ranked = [(spaced(title + " "), f"{-negated}\t{title}\n") for negated, _, title in ranking(loans)]

    def matches(typed):
        wanted = spaced(typed)
        return [line for words, line in ranked if wanted in words]

    for typed in typed_texts:
        assert run(folder, "find", "--", typed) == "".join(matches(typed)[:10]), typed
    for typed in typed_texts[:4]:
        assert run(folder, "scan", "--words", "--", typed) == "".join(matches(typed)), typed

    lists = re.findall(r'^words "(.*)" lists \d+ of (\d+)$', timed("check", folder, "check", "--prefixes"), re.M)
    assert len(dict(lists)) == len(lists)
    for prefix, count in rng.sample(lists, min(len(lists), 20)):
        assert 32 <= int(count) == len(matches(prefix)), prefix
    return len(lists)


def typed_from(title):
    start = rng.choice([0] + [space.end() for space in re.finditer(" ", title)])
    return title[start : start + rng.randint(1, 12)] + rng.choice(["", "", "!"])


def sizes(folder):
    return [os.path.getsize(f"{folder}/{name}") for name in ["pages", "pages.journal"]]


def halved(folder, loans):
    """Halves the catalog, which takes no room in its pages, and returns what it should then hold."""
    before = sizes(folder)
    assert timed("halve", folder, "halve") == ""
    assert sizes(folder)[0] == before[0]
    return {title: count // 2 for title, count in loans.items()}


def load(folder, loans):
    run(folder, "create")
    timed(f"add {len(loans)} titles", folder, "apply", lines=[f"add\t{t}\t{n}" for t, n in loans.items()])
    print(f"file: {os.path.getsize(folder + '/pages') / 1e6:.1f} MB")


def large_catalog():
    syllables = "ba be ca cé dè do fa ga hi ka la mi no pa ra sa ß ta vi жи ло 本 木".split()
    words = ["".join(rng.choices(syllables, k=rng.randint(1, 4))).title() for _ in range(5000)]
    titles = {}
    while len(titles) < TITLES:
        title = rng.choice(["The ", "A ", "", ""]) + " ".join(rng.choices(words, k=rng.randint(1, 5)))
        titles[key_of(title)] = title

    loans = {title: int(rng.paretovariate(1)) for title in titles.values()}
    prefixes = [""] + [title[: rng.randint(1, 9)].lower() for title in rng.sample(list(loans), 40)]
    load("large", loans)
    compare("large", loans, prefixes)
    timed("one suggestion", "large", "suggest", "the")
    title = next(iter(loans))
    timed("one loan", "large", "loan", title)
    loans[title] += 1

    # This copy is indexed, and then gets the same changes.
    shutil.copytree("large", "indexed")
    typed = ["", "a", "the ", "Ж"] + [typed_from(title) for title in rng.sample(list(loans), 40)]
    assert compare_words("indexed", loans, typed[:8]) == 0
    timed("index", "indexed", "index")
    assert compare_words("indexed", loans, typed) > 0

    # Taking the favorites away in order empties the reserves as often as anything can.
    changes = []
    for place, (_, _, title) in enumerate(ranking(loans)[: TITLES // 5]):
        if place % 2:
            changes.append(f"correct\t{title}\t0")
            loans[title] = 0
        else:
            changes.append(f"withdraw\t{title}")
            del loans[title]

    timed(f"drop {len(changes)} favorites", "large", "apply", lines=changes)
    compare("large", loans, prefixes)
    timed("the same, indexed", "indexed", "apply", lines=changes)
    compare("indexed", loans, prefixes)
    compare_words("indexed", loans, typed)

    compare("large", halved("large", loans), prefixes)
    loans = halved("indexed", loans)
    compare("indexed", loans, prefixes)
    compare_words("indexed", loans, typed)


def repeated_halving():
    """Halves counts of every size until none is left."""
    loans = {f"{number % 97} Volume {number}": rng.getrandbits(number % 64) for number in range(20_000)}
    load("fading", loans)
    run("fading", "index")
    loans = halved("fading", loans)
    first_sizes = sizes("fading")
    for times in range(2, 65):
        run("fading", "halve")
        loans = {title: count // 2 for title, count in loans.items()}
        assert sizes("fading") == first_sizes
        if times % 16 == 14:
            compare("fading", loans, ["", "1", "96 v"])
            compare_words("fading", loans, ["", "1", "vol", "volume 19"])

    compare("fading", dict.fromkeys(loans, 0), ["", "1", "96 v"])


def old_copies():
    """Withdraws the favorites, and then puts back the earlier copy of one changed page at a time."""
    loans = {f"{rng.choice('abcdefgh')}{number}": rng.randrange(1000) for number in range(20_000)}
    load("stale", loans)
    with open("stale/pages", "r+b", buffering=0) as file:
        older = file.read()
        run("stale", "apply", lines=[f"withdraw\t{title}" for _, _, title in ranking(loans)[:2000]])
        commands = [["scan"], ["suggest"], ["suggest", "a"], ["suggest", "c1"], ["suggest", "h19"]]
        answers = [run("stale", *command) for command in commands]
        tried = 0
        for start in range(0, len(older), 4096):
            latest = os.pread(file.fileno(), 4096, start)
            if latest == older[start : start + 4096]:
                continue
            tried += 1
            os.pwrite(file.fileno(), older[start : start + 4096], start)
            for command, answer in zip(commands, answers):
                done = subprocess.run([os.environ["PROGRAM"], "stale", *command], capture_output=True)
                assert (done.returncode, done.stdout.decode()) in [(0, answer), (4, "")], (start, command)
            os.pwrite(file.fileno(), latest, start)

    assert tried > 50


def extreme_titles():
    loans = {"a" * size: size % 7 for size in range(1, 1000)}  # Each makes the tree a level deeper.
    loans.update({chr(0x4E00 + code): code % 50 for code in range(5000)})  # The root is very wide.
    loans["b" * 1_000_000] = 99
    load("extreme", loans)
    compare("extreme", loans, ["", "a", "a" * 500, "a" * 990, "b", "丁"])
    compare("extreme", halved("extreme", loans), ["", "a", "a" * 500, "a" * 990, "b", "丁"])
    timed("withdraw them all", "extreme", "apply", lines=[f"withdraw\t{title}" for title in loans])
    compare("extreme", {}, ["", "a"])


def extreme_words():
    """Adds these one after another to an indexed catalog, and then withdraws them."""
    endless = " ".join(f"{rng.randrange(36 ** 4):x}" for _ in range(100_000))
    shared = "of the " * 100  # It's longer than a phrase.
    loans = {endless: 3, "a " * 100_000 + "b": 2, "b" * 1_000_000: 99, "?!": 50}
    loans.update({f"{number}: A Novel": number % 5 for number in range(20_000)})
    loans.update({f"{shared}{number}": number % 3 for number in range(50)})
    loans.update({f"{chr(0x4E00 + code)} 本": 2**18 - 2 + code % 4 for code in range(3000)})
    run("words", "create")
    run("words", "index")
    run("words", "add", "Emma")
    timed("add extreme words", "words", "apply", lines=[f"add\t{t}\t{n}" for t, n in loans.items()])
    timed("lend them all", "words", "apply", lines=[f"loan\t{title}" for title in loans])
    loans = {title: count + 1 for title, count in loans.items()} | {"Emma": 0}
    typed = ["", "a", "novel ", shared + "4", shared, "a a b", "b" * 300, "本", "丁", endless[-20:], "12"]
    compare_words("words", loans, typed)
    compare_words("words", halved("words", loans), typed)
    timed("withdraw them all", "words", "apply", lines=[f"withdraw\t{title}" for title in loans])
    assert compare_words("words", {}, typed) == 0


large_catalog()
old_copies()
extreme_titles()
extreme_words()
repeated_halving()
