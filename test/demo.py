#!/usr/bin/env python3
"""Follows the example in README.md, and checks that it prints what's shown there."""
import glob
import os
import textwrap
from pathlib import Path

from session import Session

os.chdir(Path(__file__).resolve().parent.parent)
readme = Path("README.md").read_text()
command = next(line for line in readme.splitlines() if line.startswith("    tmp/main "))
words = command.split(">")[0].split()[1:]
with_csv = [each for word in words for each in sorted(glob.glob(word)) or [word]]

for arguments in [with_csv, [word for word in with_csv if word != "--csv"]]:
    session = Session(arguments)
    session.press("", "endings")
    session.press("5", "4 candidates")
    session.press("a", "★")
    session.press("\x1b[B", "trollpit.example (Tab")
    session.press(" ", "★")
    printed = session.quit()
    assert printed and f"\n\n{textwrap.indent(printed, '    ')}\n" in readme, printed
