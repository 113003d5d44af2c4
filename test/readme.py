#!/usr/bin/env python3
"""Runs README.md's examples in order, and checks that each prints just what's shown."""
import os
import re
import subprocess
from pathlib import Path

from helpers import PROGRAM

readme = (Path(__file__).parent.parent / "README.md").read_text()
examples = re.findall(r"^    \$ (.*)\n((?:    [^$].*\n)*)", readme, re.MULTILINE)
assert len(examples) == readme.count("\n    $ ") > 0

os.mkdir("tmp")
os.symlink(PROGRAM, "tmp/settled")
for command, shown in examples:
    printed = subprocess.getoutput(command)
    assert printed.splitlines() == [line[4:] for line in shown.splitlines()], (command, printed)
