#!/usr/bin/env python3
"""Bookmarks in bulk from 60 lists of 20,000 domains, times the keys, and checks against Python."""
import random
from pathlib import Path

from session import Session
from timing import Step

LISTS, LIST_SIZE, FOLLOWED = 60, 20_000, 50_000

# The slowest key takes about a second. The margin is for a busy machine.
MAX_SECONDS = 8

# The lists overlap little, so each is a family and most of their rows become bookmarks.
rng = random.Random(1)
servers = [f"server-{n}.example" for n in range(2_000_000)]
servers += [f"eu.{name}" for name in servers[:400_000]]


def write_list(path):
    """Returns whether each of its names is suspended, and not just silenced."""
    rows = {name: rng.random() < 0.9 for name in rng.sample(servers, LIST_SIZE)}
    lines = [f"{name},{'suspend' if full else 'silence'},spam\n" for name, full in rows.items()]
    Path(path).write_text("domain,severity,reason\n" + "".join(lines))
    return rows


def covering(name):
    return [name, name[3:]] if name.startswith("eu.") else [name]


files = [f"list-{n}.csv" for n in range(LISTS)]
lists, ours = [write_list(path) for path in files], write_list("ours.csv")
followed = rng.sample(servers, FOLLOWED)
Path("follows.csv").write_text("".join(f"{name},1\n" for name in followed))

# With a minimum of 1, it only matters whether any list suspends a name.
listed = {name for rows in lists for name in rows}
suspended = {name for rows in lists for name, full in rows.items() if full}
costly = {block for name in followed for block in covering(name)}
candidates, wanted = 0, set()
for name in listed:
    own = [ours[block] for block in covering(name) if block in ours]
    is_suspended = any(block in suspended for block in covering(name))
    if not any(own) and (is_suspended or not own):
        candidates += 1
        if is_suspended and name not in costly:
            wanted.add(name)
bookmarks = sorted(
    (name for name in wanted if not any(block in wanted for block in covering(name)[1:])),
    key=lambda name: name.split(".")[::-1],
)

session = Session(["--follows", "follows.csv", "--ours", "ours.csv", *files])
session.press("", "endings")
for step, keys, expected in [
    ("candidates", "5", "support of 2 or more"),
    ("lower the minimum", "-", f" {candidates:,} candidates with support of 1 or more"),
    ("sort by follows lost", "s", "by follows lost"),
    ("sort by name", "s", "by name"),
    ("bookmark in bulk", "a", f"{len(bookmarks):,} domains"),
    ("undo", "u", "0 domains"),
    ("bookmark again", "a", f"{len(bookmarks):,} domains"),
    ("shortlist", "2", "remove"),
    ("last bookmark", "\x1b[F", f" {bookmarks[-1]} (Tab"),
    ("remove it", " ", f" {bookmarks[-2]} (Tab"),
    ("go to the tree", "\r", "Inside"),
]:
    with Step(step, MAX_SECONDS):
        session.press(keys, expected)

with Step("print", MAX_SECONDS):
    printed = session.quit()
summary, *lines = printed.splitlines()
assert summary == f"# Shortlist: {len(bookmarks) - 1:,} domains, which would cut 0 of {FOLLOWED:,} follows."
assert [line.split()[0] for line in lines] == bookmarks[:-1]
