#!/usr/bin/env python3
"""Starts the built program on real files, presses a few keys and quits."""
from pathlib import Path

from session import Session

Path("list.txt").write_text("bad.example # spam\n")
Path("follows.csv").write_text("eu.bad.example,7\nnotbad.example,40\n")

session = Session(["--follows", "follows.csv", "list.txt"])
session.press("", "endings")
session.press("\r", "spam")
session.quit()
