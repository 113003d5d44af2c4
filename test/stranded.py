#!/usr/bin/env python3
"""Stops a real erasure with some of its pages written, and takes its journal away."""
from pathlib import Path

from helpers import erase_halfway, output_of, run

MESSAGE = b"a change was interrupted, and its journal is missing or damaged"
REFUSAL = b"settled: the store is damaged: " + MESSAGE + b"\n"
pages, journal = Path("estate/notes.pages"), Path("estate/notes.journal")

output_of("init", "estate")
output_of("seed", "estate", "30000")
keys = output_of("list", "estate").splitlines()
settled = keys[::1000]
before = pages.read_bytes()
erase_halfway("estate", settled)
half_changed = pages.read_bytes()
assert 0 < sum(key in half_changed for key in settled) < len(settled)

journal.rename("elsewhere")
readers = [["list"], ["next"], ["get", keys[1]]]
for name, *rest in readers + [["put", "will"], ["seed", "1"], ["erase", keys[1]]]:
    assert run(name, "estate", *rest) == (3, b"", REFUSAL)

code, report, _ = run("audit", "estate")
assert code == 1 and report.splitlines()[1] == MESSAGE and report.endswith(b"\nnot clean\n")
assert pages.read_bytes() == half_changed and not journal.exists()

Path("elsewhere").rename(journal)
assert output_of("list", "estate").splitlines() == [key for key in keys if key not in settled]
assert run("audit", "estate", *settled).code == 0
assert pages.read_bytes()[:4096] == before[:4096] and journal.read_bytes() == b""
