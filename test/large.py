#!/usr/bin/env python3
"""Runs the built program, $PROGRAM, on a month of records, and on 48 MB that only look like some."""
import os
import pathlib
import subprocess
import sys

sys.dont_write_bytecode = True
sys.path.insert(0, str(pathlib.Path(__file__).parent.parent / "samples"))
from make import change, snapshot

MONTH_SECONDS = 30 * 24 * 3600


def run(trace):
    return subprocess.run([os.environ["PROGRAM"]], input=trace, capture_output=True, timeout=120)


# Every four seconds: a snapshot, block 1 occupied, another snapshot, and block 1 clear.
month, sequence = bytearray(), 0
for ms in range(0, MONTH_SECONDS * 1000, 4000):
    month += snapshot(set(), sequence=sequence, counter=ms)
    month += change(1, True, sequence=sequence + 1, counter=ms + 1000)
    month += snapshot({1}, sequence=sequence + 2, counter=ms + 2000)
    month += change(1, False, sequence=sequence + 3, counter=ms + 3000)
    sequence += 4

result = run(month)
assert result.returncode == 0, result.stderr
assert result.stdout.count(b"block 1 occupied") == MONTH_SECONDS // 4
assert result.stdout.endswith(b"\n719:59:59.000  2591999  . . . . . .  last intact record\n")

# A marker at every other byte makes the search for a record work its hardest.
result = run(b"RT" * 24_000_000 + snapshot({6}, sequence=5, counter=0))
assert result.returncode == 1, result.stderr
assert b"48,000,000 unreadable bytes at offset 0" in result.stdout
assert result.stdout.endswith(b"\n0:00:00.000       5  . . . . . #  last intact record\n")
