#!/usr/bin/env python3
"""Checks that large lists load nearly as fast with a quarter of their names hidden as without."""
import math
import random
from pathlib import Path

from session import Session
from timing import Step

FAMILIES, COPIES, LIST_SIZE = 5, 4, 20_000

# It takes about as long. The margin is for a busy machine, and trying every pair takes minutes.
MAX_SLOWDOWN = 5

rng = random.Random(1)
servers = [f"server-{rng.getrandbits(64):016x}.example" for _ in range(FAMILIES * LIST_SIZE)]


def hide(name, places):
    return "".join("*" if at in places and char != "." else char for at, char in enumerate(name))


def some_run():
    start = rng.randrange(1, 16)
    return range(start, start + rng.randint(1, 8))


def seconds_to_load(style, places, max_seconds=math.inf):
    """Each family has an original, and copies that hide a third of its names."""
    files = []
    for family in range(FAMILIES):
        for copy in range(COPIES):
            names = servers[family::FAMILIES]
            if copy > 0:
                names[copy - 1 :: 3] = [hide(name, places()) for name in names[copy - 1 :: 3]]
            files.append(f"list-{family}-{copy}.txt")
            Path(files[-1]).write_text("\n".join(names))

    with Step(style, max_seconds) as loading:
        session = Session(["--follows", "follows.csv", "--similarity", "95", *files])
        session.press("", "endings")
    session.press("3", f"{FAMILIES * COPIES} lists in {FAMILIES} families")
    session.quit()
    return loading.seconds


Path("follows.csv").write_text("bad.example,7\n")
whole = seconds_to_load("nothing hidden", lambda: [])
for style, places in {
    "the same middle": lambda: range(12, 19),
    "any run": some_run,
    "scattered": lambda: rng.sample(range(23), 6),
}.items():
    seconds_to_load(style, places, MAX_SLOWDOWN * whole + 2)
