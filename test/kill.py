#!/usr/bin/env python3
"""Kills real erasures, before and after their journal is whole, and opens the store again."""
import os
import shutil
import subprocess
import time
from pathlib import Path

from helpers import PROGRAM, output_of


def journal_has_begun():
    return os.path.getsize("estate/notes.journal") > 0


def journal_is_whole():
    # Its room is reserved with zeros, and its checksum is the last thing to be written.
    with open("estate/notes.journal", "rb") as journal:
        size = os.fstat(journal.fileno()).st_size
        return any(os.pread(journal.fileno(), 4, max(size - 4, 0)))


output_of("init", "original")
output_of("seed", "original", "30000")
keys = output_of("list", "original").splitlines()
settled, kept = keys[::2], keys[1::2]
Path("settled").write_bytes(b"\n".join(settled))

for is_time in [journal_has_begun, journal_is_whole]:
    for delay in [0, 0.002, 0.005, 0.01, 0.02, 0.04]:
        shutil.copytree("original", "estate")
        with open("settled") as lines:
            erasure = subprocess.Popen([PROGRAM, "erase", "estate", "--stdin"], stdin=lines)
        while erasure.poll() is None and not is_time():
            pass
        time.sleep(delay)
        erasure.kill()
        code = erasure.wait()
        assert code in (0, -9)

        left = output_of("list", "estate").splitlines()
        print(is_time.__name__, delay, "exit code", code, "notes left", len(left))
        must_finish = code == 0 or is_time is journal_is_whole
        assert left == kept or (left == keys and not must_finish)
        assert not journal_has_begun()
        output_of("audit", "estate", *(settled[::50] if left == kept else []))
        for key in kept[::1500]:
            assert output_of("get", "estate", key) == output_of("get", "original", key)
        shutil.rmtree("estate")
