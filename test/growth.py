#!/usr/bin/env python3
"""Checks that the built program doesn't stall on a list that's large in just one way."""
import time
from pathlib import Path

from session import Session

# This many take a few seconds at most, but minutes if each is compared with all the others.
COUNT = 300_000
MAX_SECONDS = 30

Path("follows.csv").write_text("bad.example,7\n")
Path("list").write_text("".join(f"bad.example # report {n:06}\n" for n in range(COUNT)))

start = time.monotonic()
session = Session(["--follows", "follows.csv", "list"])
session.press("", "endings")
session.press("\r ", "★")
printed = session.quit()
assert time.monotonic() - start < MAX_SECONDS
assert printed.count("report") == COUNT
