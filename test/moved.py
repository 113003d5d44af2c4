#!/usr/bin/env python3
"""While a real command waits its turn, gives its folder's name to a store that's half changed."""
import fcntl
import os
import shutil
import subprocess
import time
from pathlib import Path

from helpers import PROGRAM, erase_halfway, output_of


def has_opened_pages(process):
    links = Path(f"/proc/{process.pid}/fd").glob("*")
    try:
        return any(link.readlink().name == "notes.pages" for link in links)
    except FileNotFoundError:  # It closed a file meanwhile.
        return False


output_of("init", "interrupted")
output_of("seed", "interrupted", "3000")
keys = output_of("list", "interrupted").splitlines()
settled = keys[::300]
erase_halfway("interrupted", settled)

for command in ["list", "next", "put will", "audit maud", "salvage --into new", "wipe --yes"]:
    name, *rest = command.split()
    output_of("init", "estate")
    output_of("put", "estate", "diary")
    shutil.copytree("interrupted", "other")
    with open("estate/notes.pages") as pages:
        fcntl.flock(pages, fcntl.LOCK_EX)
        waiting = subprocess.Popen([PROGRAM, name, "estate", *rest], stdin=subprocess.DEVNULL)
        while not has_opened_pages(waiting):
            assert waiting.poll() is None
            time.sleep(0.01)
        os.rename("estate", "moved")
        os.rename("other", "estate")

    code = waiting.wait()
    assert output_of("list", "estate").splitlines() == [key for key in keys if key not in settled]
    assert code == 0
    output_of("audit", "moved")
    for store in ["estate", "moved"]:
        shutil.rmtree(store)
