#!/usr/bin/env python3
"""Lists names with every character, and compares the blocks with a browser's spelling (UTS 46)."""
import csv
import os
import random
import sys
import unicodedata
from pathlib import Path

from session import Session


def skip(reason):
    Path(os.environ["SKIP_FILE"]).write_text(reason)
    sys.exit()


try:
    import idna.uts46data
except ImportError:
    skip("it needs Python's idna package")

if int(idna.uts46data.__version__.split(".")[0]) < 16:
    skip("Python's idna package has an older table than browsers do")

JOINERS = "\u200c\u200d"


def mapped(name):
    try:
        return idna.uts46_remap(name, std3_rules=False)
    except idna.IDNAError:
        return None


def in_punycode(name):
    return ".".join(
        label if label.isascii() else "xn--" + label.encode("punycode").decode()
        for label in name.split(".")
    )


def is_ordinary(name):
    """Whether IDNA2008 allows the name, and it doesn't have to be written in Punycode."""
    try:
        idna.encode(name, uts46=True)
    except idna.IDNAError:
        return False
    return not any(joiner in name for joiner in JOINERS)


# Python's own tables have to know a character, since idna normalizes with them.
characters = [
    char for char in map(chr, range(0x80, 0x110000))
    if unicodedata.category(char) != "Cn" and mapped(char) is not None
]
labels = characters + [f"a{char}b" for char in characters]

# A character's spelling can also depend on its neighbors, as when a mark composes with a letter.
changed = [char for char in characters if mapped(char) != char]
marks = [char for char in characters if unicodedata.combining(char)]
pools = [changed, marks, "AJIİıΑΗΩΣςßẞ", "\u0301\u0307\u030c\u0345\u00ad" + JOINERS]
rng = random.Random(1)
for _ in range(50_000):
    labels.append("".join(rng.choice(rng.choice(pools)) for _ in range(rng.randint(2, 4))))

# The number keeps the names apart, and says which row a block came from.
names = [f"x.{label}.n{row}.test" for row, label in enumerate(labels)]
Path("list.txt").write_text("".join(f"{name}\n" for name in names))
Path("follows.csv").write_text("domain,count\n")
session = Session(["--csv", "--follows", "follows.csv", "list.txt"])
session.press("", "endings")
session.press("5a", "★")
_, *rows = csv.reader(session.quit().splitlines())
blocks = {int(row[0].split(".")[-2][1:]): row[0] for row in rows}

misread = [names[row] for row, block in blocks.items() if block != in_punycode(mapped(names[row]))]
refused = [name for row, name in enumerate(names) if row not in blocks and is_ordinary(name)]
print(f"{len(blocks):,} of {len(names):,} names are blocks")
assert not misread, f"{len(misread):,} are read as another domain, such as {misread[:5]!a}"
assert not refused, f"{len(refused):,} ordinary names are refused, such as {refused[:5]!a}"
