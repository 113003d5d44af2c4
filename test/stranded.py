#!/usr/bin/env python3
"""Stops a real erasure with some of its pages written, and takes its journal away."""
import os
import resource
import subprocess
from pathlib import Path

PROGRAM = os.environ["PROGRAM"]
MESSAGE = b"a change was interrupted, and its journal is missing or damaged"
pages, journal = Path("estate/notes.pages"), Path("estate/notes.journal")


def run(command, *arguments, **options):
    done = subprocess.run(
        [PROGRAM, command, "estate", *arguments], input=b"", capture_output=True, **options
    )
    return done.returncode, done.stdout, done.stderr


def forbid_writes_to_second_half():
    limit = pages.stat().st_size // 2
    resource.setrlimit(resource.RLIMIT_FSIZE, (limit, limit))


run("init")
run("seed", "30000")
keys = run("list")[1].splitlines()
settled = keys[::1000]
before = pages.read_bytes()
assert run("erase", *settled, preexec_fn=forbid_writes_to_second_half)[:2] == (4, b"")
half_changed = pages.read_bytes()
assert 0 < sum(key in half_changed for key in settled) < len(settled)

journal.rename("elsewhere")
readers = [["list"], ["next"], ["get", keys[1]]]
for command in readers + [["put", "will"], ["seed", "1"], ["erase", keys[1]]]:
    assert run(*command) == (3, b"", b"settled: the store is damaged: " + MESSAGE + b"\n")

code, report, _ = run("audit")
assert code == 1 and report.splitlines()[1] == MESSAGE and report.endswith(b"\nnot clean\n")
assert pages.read_bytes() == half_changed and not journal.exists()

Path("elsewhere").rename(journal)
assert run("list")[1].splitlines() == [key for key in keys if key not in settled]
assert run("audit", *settled)[0] == 0
assert pages.read_bytes()[:4096] == before[:4096] and journal.read_bytes() == b""
