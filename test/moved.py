#!/usr/bin/env python3
"""While a real command waits its turn, gives its folder's name to a store that's half changed."""
import fcntl
import os
import resource
import shutil
import subprocess
import time
from pathlib import Path

PROGRAM = os.environ["PROGRAM"]


def run(*arguments, **options):
    done = subprocess.run([PROGRAM, *arguments], input=b"", stdout=subprocess.PIPE, **options)
    return done.returncode, done.stdout


def forbid_writes_to_second_half():
    limit = os.path.getsize("interrupted/notes.pages") // 2
    resource.setrlimit(resource.RLIMIT_FSIZE, (limit, limit))


def has_opened_pages(process):
    links = Path(f"/proc/{process.pid}/fd").glob("*")
    try:
        return any(link.readlink().name == "notes.pages" for link in links)
    except FileNotFoundError:  # It closed a file meanwhile.
        return False


run("init", "interrupted")
run("seed", "interrupted", "3000")
keys = run("list", "interrupted")[1].splitlines()
settled = keys[::300]
assert run("erase", "interrupted", *settled, preexec_fn=forbid_writes_to_second_half)[0] == 4

for command in ["list", "next", "put will", "audit maud", "salvage --into new", "wipe --yes"]:
    name, *rest = command.split()
    run("init", "estate")
    run("put", "estate", "diary")
    shutil.copytree("interrupted", "other")
    with open("estate/notes.pages") as pages:
        fcntl.flock(pages, fcntl.LOCK_EX)
        waiting = subprocess.Popen([PROGRAM, name, "estate", *rest], stdin=subprocess.DEVNULL)
        while not has_opened_pages(waiting):
            assert waiting.poll() is None
            time.sleep(0.01)
        os.rename("estate", "moved")
        os.rename("other", "estate")

    code = waiting.wait()
    assert run("list", "estate")[1].splitlines() == [key for key in keys if key not in settled]
    assert code == 0 and run("audit", "moved")[0] == 0
    for folder in ["estate", "moved"]:
        shutil.rmtree(folder)
