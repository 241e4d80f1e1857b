#!/usr/bin/env python3
"""Runs the built program, $PROGRAM, on the longest and widest rides, and on bytes that only look like one."""
import os
import pathlib
import subprocess
import sys

sys.dont_write_bytecode = True
sys.path.insert(0, str(pathlib.Path(__file__).parent.parent / "samples"))
from make import change, snapshot

MONTH_SECONDS = 30 * 24 * 3600


def run(trace, *options, exit_code):
    result = subprocess.run([os.environ["PROGRAM"], *options], input=trace, capture_output=True, timeout=120)
    assert result.returncode == exit_code, result.stderr
    return result


def month_trace():
    """Every four seconds: a snapshot, block 1 occupied, another snapshot, and block 1 clear."""
    month = bytearray()
    for second in range(0, MONTH_SECONDS, 4):
        ms = second * 1000
        month += snapshot(set(), sequence=second, counter=ms)
        month += change(1, True, sequence=second + 1, counter=ms + 1000)
        month += snapshot({1}, sequence=second + 2, counter=ms + 2000)
        month += change(1, False, sequence=second + 3, counter=ms + 3000)
    return month


def check_month_timeline(timeline):
    assert timeline.count(b"block 1 occupied") == MONTH_SECONDS // 4
    assert timeline.endswith(b"\n719:59:59.000  2591999  . . . . . .  last intact record\n")


def check_month_stretches(month):
    listed = run(month, "--stretches", exit_code=0).stdout
    assert listed.count(b"  occupied    0:00:02.000\n") == MONTH_SECONDS // 4
    assert listed.endswith(b"\n    6    0:00:00.000  719:59:59.000  clear     719:59:59.000 or more\n")


def check_last_seconds_in_each_view(month):
    rows = run(month, "--blocks", "2", "--from", "719:59:58", exit_code=0).stdout
    assert rows.splitlines()[4:] == [
        b"  0:00:00.000        0  .  snapshot",
        b"719:59:59.000  2591999  .  last intact record",
    ]
    listed = run(month, "--stretches", "--blocks", "1", "--from", "719:59:58", exit_code=0).stdout
    assert listed.splitlines()[3:] == [
        b"    1  719:59:57.000  719:59:59.000  occupied  0:00:02.000",
        b"    1  719:59:59.000  719:59:59.000  clear     0:00:00.000 or more",
    ]


def check_latest_clock(month, timeline):
    """With the latest clock that can be given, only the times change."""
    rows = run(month, "--ends-at", "999999999:59:59.999", exit_code=0).stdout.splitlines()[4:]
    assert rows[0].startswith(b"999999280:00:00.999 ") and rows[-1].startswith(b"999999999:59:59.999 ")
    after_clock_time, after_time = len("999999999:59:59.999"), len("719:59:59.000")
    assert [row[after_clock_time:] for row in rows] == [row[after_time:] for row in timeline.splitlines()[4:]]


def check_days(month):
    """A month's clock time is refused with the same time 30 days on, and the first day isn't taken for the last."""
    refusal = run(month, "--ends-at", "14:22:40", exit_code=2).stderr
    assert refusal.endswith(b" 719:59:59.000 or later; if the trace ran past midnight, give 734:22:40.000\n")
    first_day = run(month, "--ends-at", "734:22:40", "--from", "14:23:00", "--to", "14:23:10", exit_code=0).stdout
    assert first_day.splitlines()[2] == (
        b"14:23:00.000 comes again at 710:23:00.000, so this may not be the day you asked for."
    )


def check_cut_month(month):
    """Cut off, the month warns of its end even on its first day, and its last length is open."""
    options = ["--ends-at", "734:22:40", "--stretches", "--blocks", "2", "--from", "14:23:00"]
    listed = run(month[:-1], *options, exit_code=1).stdout
    assert listed.splitlines()[1] == b"The trace's end is damaged or cut off, so all times may be too late."
    assert listed.endswith(b"  734:22:40.000  734:22:40.000  unknown     0:00:00.000 or more\n")


def check_repeated_month(month, timeline):
    """The same month twice over has the same rows, and one more."""
    left_out = b"2,592,000 late or repeated records at offset 62208000, left out"
    last_row = b"719:59:59.000  2591999  ? ? ? ? ? ?  " + left_out + b"\n"
    assert run(month + month, exit_code=1).stdout == timeline + last_row


def check_every_boot_is_remembered():
    boots = b"".join(snapshot({1}, boot=boot, sequence=boot * 65_537, counter=0) for boot in range(2**16))
    timeline = run(boots + boots, exit_code=1).stdout
    assert timeline.count(b"the controller restarted") == 2**16 - 1
    assert timeline.endswith(b"  65,536 late or repeated records at offset 1572864, left out\n")


def check_false_markers():
    """A marker at every other byte makes the search for a record work its hardest."""
    timeline = run(b"RT" * 24_000_000 + snapshot({6}, sequence=5, counter=0), exit_code=1).stdout
    assert b"48,000,000 unreadable bytes at offset 0" in timeline
    assert timeline.endswith(b"\n0:00:00.000       5  . . . . . #  last intact record\n")


# A day on the largest ride, with a record each second, a megabyte of stray bytes and a restart.
BLOCKS = range(1, 65)
STRAY_SECOND, RESTART_SECOND = 30_000, 60_000
RESTART_COUNTER_SECONDS = 50  # What the counter shows in the first record after the restart


def day_row(second, sequence, occupied, cause):
    """The row of that second's record, with single spaces. `occupied` is None if the blocks are unknown."""
    # After a restart, time goes on from the record before it by the new counter, in place of one second.
    mark, shown = ("~", second - 1 + RESTART_COUNTER_SECONDS) if second >= RESTART_SECOND else ("", second)
    time = f"{mark}{shown // 3600}:{shown // 60 % 60:02}:{shown % 60:02}.000"
    cells = ["?" if occupied is None else "#" if block in occupied else "." for block in BLOCKS]
    return " ".join([time, str(sequence), *cells, cause])


def day_fields(second):
    if second < RESTART_SECOND:
        return dict(boot=7, sequence=second, counter=second * 1000, block_count=64)
    sequence = second - RESTART_SECOND
    return dict(boot=8, sequence=sequence, counter=(RESTART_COUNTER_SECONDS + sequence) * 1000, block_count=64)


def day_trace_and_rows():
    trace, rows, occupied = bytearray(), [], set()
    for second in range(24 * 3600):
        if second == STRAY_SECOND:
            rows.append(day_row(second - 1, second - 1, None, f"1,000,000 unreadable bytes at offset {len(trace)}"))
            trace += bytes(1_000_000)
        if second == RESTART_SECOND:
            rows.append(day_row(second - 1, second - 1, None, "the controller restarted, so later times are uncertain"))

        fields = day_fields(second)
        if second % 2 == 0:
            trace += snapshot(occupied, **fields)
            if second in (0, STRAY_SECOND, RESTART_SECOND):
                rows.append(day_row(second, fields["sequence"], occupied, "snapshot"))
        else:
            # 37 shares no factor with 64, so each block has its turn, and out of order.
            block = second // 2 * 37 % 64 + 1
            occupied ^= {block}
            trace += change(block, block in occupied, **fields)
            state = "occupied" if block in occupied else "clear"
            rows.append(day_row(second, fields["sequence"], occupied, f"block {block} {state}"))

    rows.append(day_row(second, fields["sequence"], occupied, "last intact record"))
    return trace, rows


def check_day_timeline(day, expected):
    printed = [" ".join(line.split()) for line in run(day, exit_code=1).stdout.decode().splitlines()[4:]]
    for line, wanted in zip(printed, expected):
        assert line == wanted, f"expected {wanted}\n but got {line}"
    assert len(printed) == len(expected)


def check_day_stretches(day):
    """Each block changes every 128 seconds, so that's the only length without "or more"."""
    entries = [line.split() for line in run(day, "--stretches", exit_code=1).stdout.decode().splitlines()[3:]]
    exact = {(int(block), length) for block, _, _, state, length, *more in entries if state != "unknown" and not more}
    assert exact == {(block, "0:02:08.000") for block in BLOCKS}
    assert [entry[4] for entry in entries if entry[3] == "unknown"] == ["0:00:01.000", "~0:00:50.000"] * 64


def main():
    month = month_trace()
    timeline = run(month, exit_code=0).stdout
    check_month_timeline(timeline)
    check_month_stretches(month)
    check_last_seconds_in_each_view(month)
    check_latest_clock(month, timeline)
    check_days(month)
    check_cut_month(month)
    check_repeated_month(month, timeline)

    check_every_boot_is_remembered()
    check_false_markers()

    day, rows = day_trace_and_rows()
    check_day_timeline(day, rows)
    check_day_stretches(day)


main()
