#!/usr/bin/env python3
"""Times the built program, $PROGRAM, on a busy reading room's load, and compares what it holds at the
end with a dictionary. Run it in an empty folder. Two builds that print the same digest gave the same
answers all the way through. With --index, the catalog is indexed after its load, and visitors use `find`
as well."""
import collections
import hashlib
import itertools
import os
import random
import sys
import time

TITLES, CHANGES, SUGGESTIONS, LOANS = 500_000, 1_000_000, 10_000, 2_000
PROGRAM = os.environ["PROGRAM"]
IS_INDEXED = sys.argv[1:] == ["--index"]
rng = random.Random(5)


def new_word():
    consonants = "b c d f g h j k l m n p r s t v w th st ch br gr sh tr".split()
    vowels = "a e i o u a e i o ea ou".split()
    syllables = rng.choice([1, 2, 2, 3, 3, 3, 4])
    word = "".join(rng.choice(consonants) + rng.choice(vowels) for _ in range(syllables))
    word += rng.choice(["", "n", "r", "s", "t"])
    if rng.random() < 0.04:
        word = word.replace(*rng.choice(["eé", "aà", "oö"]), 1)
    return word.capitalize()


words = [new_word() for _ in range(30_000)]
weights = list(itertools.accumulate((rank + 10) ** -0.8 for rank in range(len(words))))
keys = set()


def new_title():
    while True:
        first = ["The"] if rng.random() < 0.3 else []
        title = " ".join(first + rng.choices(words, cum_weights=weights, k=rng.randint(1, 5 - len(first))))
        if title.casefold() not in keys:
            keys.add(title.casefold())
            return title


titles = [new_title() for _ in range(TITLES)]  # The favorites come first.
loans = {title: int(20_000 / (rank + 1) ** 0.8) + rng.randrange(3) for rank, title in enumerate(titles)}
seconds = collections.Counter()


def favorite():
    return int(TITLES ** rng.random()) - 1


def run(part, *arguments, lines=()):
    with open("input", "w", encoding="utf-8") as file:
        file.writelines(lines)
    with open("input") as given, open("output", "a") as output:
        streams = [(os.POSIX_SPAWN_DUP2, given.fileno(), 0), (os.POSIX_SPAWN_DUP2, output.fileno(), 1)]
        start = time.monotonic()
        child = os.posix_spawn(PROGRAM, [PROGRAM, "db", *arguments], {}, file_actions=streams)
        assert os.waitpid(child, 0)[1] == 0, arguments
        seconds[part] += time.monotonic() - start
    os.remove("input")


def changes(count):
    lines = []
    while len(lines) < count:
        rank, kind = favorite(), rng.random()
        title = titles[rank]
        if kind < 0.965:
            loans[title] += 1
            lines.append(f"loan\t{title}\n")
        elif kind < 0.985:
            loans[title] = rng.randrange(50)
            lines.append(f"correct\t{title}\t{loans[title]}\n")
        else:
            del loans[title]
            titles[rank] = added = new_title()
            loans[added] = rng.randrange(50)
            lines += [f"withdraw\t{title}\n", f"add\t{added}\t{loans[added]}\n"]
    return lines


run("load", "create")
run("load", "apply", lines=rng.sample([f"add\t{title}\t{count}\n" for title, count in loans.items()], TITLES))
if IS_INDEXED:
    run("index", "index")

sizes = []
while sum(sizes) < CHANGES:
    sizes.append(min(int(100 * 1000 ** rng.random()), CHANGES - sum(sizes)))

for number, size in enumerate(sizes):
    run("batches", "apply", lines=changes(size))
    for _ in range(number, SUGGESTIONS, len(sizes)):
        run("suggestions", "suggest", rng.choice(titles)[: rng.randint(1, 8)])
        if IS_INDEXED:
            run("finds", "find", rng.choice(rng.choice(titles).split())[: rng.randint(1, 8)])
    for _ in range(number, LOANS, len(sizes)):
        title = titles[favorite()]
        loans[title] += 1
        run("loans", "loan", title)

print(", ".join(f"{part} {spent:.2f} s" for part, spent in seconds.items()), f"= {seconds.total():.2f} s")
run("checks", "check", "--prefixes")
run("checks", "scan")
with open("output", "rb") as file:
    output = file.read()

ranked = sorted(loans, key=lambda title: (-loans[title], title.casefold()))
assert output.endswith("".join(f"{loans[title]}\t{title}\n" for title in ranked).encode())
print("digest:", hashlib.sha256(output).hexdigest()[:16])
