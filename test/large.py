#!/usr/bin/env python3
"""Runs the built program, $PROGRAM, on the longest and widest rides, and on bytes that only look like one."""
import os
import pathlib
import subprocess
import sys

sys.dont_write_bytecode = True
sys.path.insert(0, str(pathlib.Path(__file__).parent.parent / "samples"))
from make import change, snapshot

MONTH_SECONDS = 30 * 24 * 3600


def run(trace, *options):
    return subprocess.run([os.environ["PROGRAM"], *options], input=trace, capture_output=True, timeout=120)


# Every four seconds: a snapshot, block 1 occupied, another snapshot, and block 1 clear.
month, sequence = bytearray(), 0
for ms in range(0, MONTH_SECONDS * 1000, 4000):
    month += snapshot(set(), sequence=sequence, counter=ms)
    month += change(1, True, sequence=sequence + 1, counter=ms + 1000)
    month += snapshot({1}, sequence=sequence + 2, counter=ms + 2000)
    month += change(1, False, sequence=sequence + 3, counter=ms + 3000)
    sequence += 4

result = run(month)
assert result.returncode == 0, result.stderr
assert result.stdout.count(b"block 1 occupied") == MONTH_SECONDS // 4
assert result.stdout.endswith(b"\n719:59:59.000  2591999  . . . . . .  last intact record\n")

# Its stretches, and then its last seconds in each view.
listed = run(month, "--stretches")
assert listed.returncode == 0, listed.stderr
assert listed.stdout.count(b"  occupied    0:00:02.000\n") == MONTH_SECONDS // 4
assert listed.stdout.endswith(b"\n    6    0:00:00.000  719:59:59.000  clear     719:59:59.000 or more\n")

assert run(month, "--blocks", "2", "--from", "719:59:58").stdout.splitlines()[4:] == [
    b"  0:00:00.000        0  .  snapshot",
    b"719:59:59.000  2591999  .  last intact record",
]
assert run(month, "--stretches", "--blocks", "1", "--from", "719:59:58").stdout.splitlines()[3:] == [
    b"    1  719:59:57.000  719:59:59.000  occupied  0:00:02.000",
    b"    1  719:59:59.000  719:59:59.000  clear     0:00:00.000 or more",
]

# With the latest clock that can be given, only its times change.
moved = run(month, "--ends-at", "999999999:59:59.999")
assert moved.returncode == 0, moved.stderr
rows = moved.stdout.splitlines()[4:]
assert rows[0].startswith(b"999999280:00:00.999 ") and rows[-1].startswith(b"999999999:59:59.999 ")
assert [row[19:] for row in rows] == [row[13:] for row in result.stdout.splitlines()[4:]]

# A month's clock time is refused with the same time 30 days on, and the first day isn't taken for the last.
refused = run(month, "--ends-at", "14:22:40")
assert refused.returncode == 2, refused.stderr
assert refused.stderr.endswith(b" 719:59:59.000 or later; if the trace ran past midnight, give 734:22:40.000\n")
first_day = run(month, "--ends-at", "734:22:40", "--from", "14:23:00", "--to", "14:23:10")
assert first_day.returncode == 0, first_day.stderr
assert first_day.stdout.splitlines()[2] == (
    b"14:23:00.000 comes again at 710:23:00.000, so this may not be the day you asked for."
)

# Cut off, the month warns of its end even on its first day, and its last length is open.
cut = run(month[:-1], "--ends-at", "734:22:40", "--stretches", "--blocks", "2", "--from", "14:23:00")
assert cut.returncode == 1, cut.stderr
assert cut.stdout.splitlines()[1] == b"The trace's end is damaged or cut off, so all times may be too late."
assert cut.stdout.endswith(b"  734:22:40.000  734:22:40.000  unknown     0:00:00.000 or more\n")

# The same month twice over has the same rows, and one more.
again = run(month + month)
assert again.returncode == 1, again.stderr
left_out = b"2,592,000 late or repeated records at offset 62208000, left out"
assert again.stdout == result.stdout + b"719:59:59.000  2591999  ? ? ? ? ? ?  " + left_out + b"\n"

# Every boot that a trace can have is remembered.
boots = b"".join(snapshot({1}, boot=boot, sequence=boot * 65_537, counter=0) for boot in range(2**16))
result = run(boots + boots)
assert result.returncode == 1, result.stderr
assert result.stdout.count(b"the controller restarted") == 2**16 - 1
assert result.stdout.endswith(b"  65,536 late or repeated records at offset 1572864, left out\n")

# A marker at every other byte makes the search for a record work its hardest.
result = run(b"RT" * 24_000_000 + snapshot({6}, sequence=5, counter=0))
assert result.returncode == 1, result.stderr
assert b"48,000,000 unreadable bytes at offset 0" in result.stdout
assert result.stdout.endswith(b"\n0:00:00.000       5  . . . . . #  last intact record\n")

# A day on the largest ride, with a megabyte of stray bytes and a restart. Every row is compared.
BLOCKS = range(1, 65)
trace, expected, occupied = bytearray(), [], set()


def expect_row(second, sequence, cause, is_known=True):
    mark = "~" if second >= 60_000 else ""
    # The first record after the restart has 50 seconds on its counter.
    shown = second + 49 if second >= 60_000 else second
    time = f"{mark}{shown // 3600}:{shown // 60 % 60:02}:{shown % 60:02}.000"
    cells = [("#" if block in occupied else ".") if is_known else "?" for block in BLOCKS]
    expected.append(" ".join([time, str(sequence), *cells, cause]))


for second in range(24 * 3600):
    boot, sequence, running = (7, second, second) if second < 60_000 else (8, second - 60_000, second - 59_950)
    fields = dict(boot=boot, sequence=sequence, counter=running * 1000, block_count=64)
    if second == 30_000:
        expect_row(29_999, 29_999, f"1,000,000 unreadable bytes at offset {len(trace)}", is_known=False)
        trace += bytes(1_000_000)
    if second == 60_000:
        expect_row(59_999, 59_999, "the controller restarted, so later times are uncertain", is_known=False)
    if second % 2 == 0:
        trace += snapshot(occupied, **fields)
        if second % 30_000 == 0:
            expect_row(second, sequence, "snapshot")
    else:
        block = second // 2 * 37 % 64 + 1
        occupied ^= {block}
        trace += change(block, block in occupied, **fields)
        expect_row(second, sequence, f"block {block} {'occupied' if block in occupied else 'clear'}")
expect_row(second, sequence, "last intact record")

result = run(trace)
assert result.returncode == 1, result.stderr
printed = [" ".join(line.split()) for line in result.stdout.decode().splitlines()[4:]]
for line, wanted in zip(printed, expected):
    assert line == wanted, f"expected {wanted}\n but got {line}"
assert len(printed) == len(expected)

# Each of its blocks changes every 128 seconds, so that's the only length without "or more".
result = run(trace, "--stretches")
assert result.returncode == 1, result.stderr
entries = [line.split() for line in result.stdout.decode().splitlines()[3:]]
exact = {(int(block), length) for block, _, _, state, length, *more in entries if state != "unknown" and not more}
assert exact == {(block, "0:02:08.000") for block in BLOCKS}
assert [entry[4] for entry in entries if entry[3] == "unknown"] == ["0:00:01.000", "~0:00:50.000"] * 64
