#!/usr/bin/env python3
"""Prints large shortlists with --csv, checks them with Python's reader, and loads one again."""
import csv
import random
from pathlib import Path

from session import Session
from timing import Step

LISTS, LIST_SIZE, REASON_COUNT = 60, 20_000, 300_000

# Printing takes about a second. The margin is for a busy machine.
MAX_SECONDS = 8

# This has a wording to keep, and has to be quoted.
REASON = '"spam",  daily'

csv.field_size_limit(100_000_000)
Path("follows.csv").write_text("domain,count\n")


def export(files):
    """Bookmarks all the candidates, and returns what's printed and its rows."""
    session = Session(["--csv", "--follows", "follows.csv", *files])
    session.press("", "endings")
    session.press("5-a", "★")
    with Step("print", MAX_SECONDS):
        printed = session.quit()
    header, *rows = csv.reader(printed.splitlines(), strict=True)
    assert header[0] == "#domain"
    return printed, rows


def row(name, comment):
    return [name, "suspend", "false", "false", comment, "false"]


rng = random.Random(1)
files, listed = [f"list-{n}.txt" for n in range(LISTS)], set()
for path in files:
    names = [f"s{n}.example" for n in rng.sample(range(2_000_000), LIST_SIZE)]
    Path(path).write_text("".join(f"{name} # {REASON}\n" for name in names))
    listed.update(names)

printed, rows = export(files)
assert rows == [row(name, REASON) for name in sorted(listed)]

Path("shortlist.csv").write_text(printed)
session = Session(["--follows", "follows.csv", "shortlist.csv"])
session.press("", "endings")
session.press("5", f" {len(listed):,} candidates")
session.press("4", "Every row of every list was read as a block.")
assert session.quit() == ""

reasons = [f"{REASON} {n}" for n in range(REASON_COUNT)]
Path("reasons.txt").write_text("".join(f"bad.example # {reason}\n" for reason in reasons))
assert export(["reasons.txt"])[1] == [row("bad.example", "; ".join(reasons))]
