#!/usr/bin/env python3
"""Checks that the built program doesn't stall on a list that's large in just one way."""
from pathlib import Path

from session import Session
from timing import Step

# This many take a few seconds at most, but minutes if each is compared with all the others.
COUNT = 300_000
MAX_SECONDS = 30


def many(pattern):
    return "".join(pattern.format(f"{n:06}") for n in range(COUNT))


# Each list is given with the number of times that its reasons say "spam".
SHAPES = {
    "domains": ("bad.example # spam\n" + many("s{}.example\n"), 1),
    "subdomains": ("bad.example # spam\n" + many("s{}.bad.example\n"), 1),
    "endings": ("bad.example # spam\n" + many("s.x{}\n"), 1),
    "skipped rows": ("bad.example # spam\n" + many("h*{}.example\n"), 1),
    "hidden names": ("bad.example # spam\n" + many("s{0}x.example\ns{0}*.example\n*{0}y.example\n"), 1),
    "repeated rows": (many("bad.example # spam\n"), 1),
    "columns": (f"domain,reason{many(',c{}')}\nbad.example,spam{many(',')}\n", 1),
    "comments above a header": (many("#domain\n") + "#domain,#reason\nbad.example,spam\n", 1),
    "comments like a header": (many("#domain,c{}\n") + "bad.example # spam\n", 1),
    "notes": ("bad.example # " + many("1 of 1 family, {} follows lost: ") + "spam", 1),
    "words in a reason": ("bad.example #" + many(" spam{}"), COUNT),
    "reasons": (many("bad.example # spam{}\n"), COUNT),
    "an ending's reasons": ("domain,reason\nbad.example,\n" + many("*.example,spam{}\n"), COUNT),
}

Path("follows.csv").write_text("bad.example,7\n")
for shape, (text, spam_count) in SHAPES.items():
    Path("list").write_text(text)
    with Step(shape, MAX_SECONDS):
        session = Session(["--follows", "follows.csv", "list"])
        session.press("", "endings")
        session.press("\r ", "★")
        session.press("4", "nothing")
        printed = session.quit()
    assert "\nbad.example  # 1 of 1 family, 7 follows lost: " in printed, shape
    assert printed.count("spam") == spam_count, shape
