#!/usr/bin/env python3
"""Starts the built program on real files, bookmarks a domain, and checks what it prints."""
import os
import subprocess
from pathlib import Path

from session import Session

Path("list.txt").write_text("bad.example # spam\n")
Path("follows.csv").write_text("eu.bad.example,7\nnotbad.example,40\n")

session = Session(["--follows", "follows.csv", "list.txt"])
session.press("", "endings")
session.press("\r", "spam")
session.press(" ", "★")
printed = session.quit()
assert printed == (
    "# Shortlist: 1 domain, which would cut 7 of 47 follows.\n"
    "bad.example  # 1 of 1 family, 7 follows lost: spam\n"
), printed

# A shortlist that couldn't be printed mustn't look like a success.
reader, writer = os.pipe()
os.close(reader)
session = Session(["--follows", "follows.csv", "list.txt"], output=writer)
session.press("", "endings")
session.press(" ", "★")
assert session.finish() == 1

assert b"--csv" in subprocess.check_output([os.environ["PROGRAM"], "--help"])
