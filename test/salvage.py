#!/usr/bin/env python3
"""Salvages and wipes a large damaged store, kills real wipes, and tries other names for a store."""
import os
import shutil
import subprocess
import time
from pathlib import Path

from helpers import PROGRAM, output_of, run

PAGE = 4096
pages, journal = Path("estate/notes.pages"), Path("estate/notes.journal")


def read_at(offset, size):
    with pages.open("rb") as file:
        return os.pread(file.fileno(), size, offset)


def flip_bit(offset):
    with pages.open("r+b") as file:
        os.pwrite(file.fileno(), bytes([read_at(offset, 1)[0] ^ 1]), offset)


def is_wiped():
    return pages.read_bytes() == Path("empty/notes.pages").read_bytes() and not journal.read_bytes()


output_of("init", "empty")
output_of("init", "original")
output_of("seed", "original", "100000")
keys = output_of("list", "original")
shutil.copytree("original", "estate")
root = int.from_bytes(read_at(PAGE + 7, 4), "little")

warning = b"other notes may be missing\n"
for page, code, more in [(0, 0, b""), (1, 1, warning), (root, 1, warning)]:
    flip_bit(page * PAGE + 10)
    assert run("list", "estate").code == (2 if page == 0 else 3)
    salvage = run("salvage", "estate", "--into", "new")
    assert (salvage.code, salvage.stdout) == (code, b"salvaged 100,000 notes\n" + more)
    assert output_of("list", "new") == keys and run("audit", "new").code == 0
    for key in keys.splitlines()[::2000]:
        assert output_of("get", "new", key) == output_of("get", "original", key)
    shutil.rmtree("new")
    assert output_of("wipe", "estate", "--yes") == b"wiped\n" and is_wiped()
    shutil.copy("original/notes.pages", pages)

os.symlink("estate", "shortcut")
os.symlink("estate/inner", "dangling")
journal.write_text("rubbish")
for target in ["shortcut", "shortcut/inner", "dangling", os.path.abspath("estate/inner")]:
    salvage = run("salvage", "estate", "--into", target)
    assert (salvage.code, salvage.stdout) == (2, b"")
    assert journal.read_text() == "rubbish" and len(os.listdir("estate")) == 2

for delay in [0, 0.001, 0.003, 0.01, 0.03]:
    shutil.copy("original/notes.pages", pages)
    label = read_at(0, PAGE)
    wipe = subprocess.Popen([PROGRAM, "wipe", "estate", "--yes"])
    while wipe.poll() is None and read_at(0, PAGE) == label:
        pass
    time.sleep(delay)
    wipe.kill()
    assert wipe.wait() in (0, -9)
    journal.unlink()
    assert output_of("salvage", "estate", "--into", "new") == b"salvaged 0 notes\n" and is_wiped()
