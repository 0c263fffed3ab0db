#!/usr/bin/env python3
"""Runs the built program on 40 lists of 20,000 domains, and checks its answer against Python's."""
import random
from pathlib import Path

from session import Session
from timing import Step

FAMILIES, COPIES, LIST_SIZE, FOLLOWED = 10, 4, 20_000, 50_000

rng = random.Random(1)
endings = ["com"] * 6 + ["social", "net", "org", "co.uk"]
servers = [f"s{n}.{rng.choice(endings)}" for n in range(150_000)]
servers += [f"eu.{name}" for name in servers[:30_000]]

files = []
for family in range(FAMILIES):
    original = rng.sample(servers, LIST_SIZE)
    for copy in range(COPIES):
        names = rng.sample(original, LIST_SIZE * 95 // 100) + rng.sample(servers, LIST_SIZE // 20)
        names += ["worst.com"] + [f"hi**en{n}.com" for n in range(100)]
        files.append(f"list-{family}-{copy}.csv")
        Path(files[-1]).write_text("domain,reason\n" + "".join(f"{name},spam\n" for name in names))

follows = {name: rng.randrange(100) for name in rng.sample(servers, FOLLOWED)}
follows.update({"worst.com": 3, "eu.worst.com": 4, "notworst.com": 50})
Path("follows.csv").write_text("".join(f"{name},{count}\n" for name, count in follows.items()))

session = Session(["--follows", "follows.csv", *files])
for step, keys, expected in [
    ("load", "", "endings"),
    ("bookmark .com", " ", "★"),
    ("open .com", "\r", "worst.com"),
    ("bookmark worst.com", " ", "★"),
    ("sort by follows lost", "s", "follows lost"),
    ("shortlist", "2", "remove"),
    ("families", "3", f"{FAMILIES * COPIES} lists in {FAMILIES} families"),
    ("last skipped row", "4\x1b[F", "hi**en99.com"),
]:
    with Step(step):
        session.press(keys, expected)

lost = sum(count for name, count in follows.items() if name.endswith(".com"))
printed = session.quit()
assert printed.splitlines() == [
    f"# Shortlist: 2 domains, which would cut {lost:,} of {sum(follows.values()):,} follows.",
    f"*.com      # 0 of 10 families, {lost:,} follows lost",
    "worst.com  # 10 of 10 families, 7 follows lost (already covered by com): spam",
], printed
