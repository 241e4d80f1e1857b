"""Writes the sample traces beside this file. It follows FORMAT.md, and shares no code with the reader."""
import pathlib
import struct
import zlib

BLOCK_COUNT = 6
SNAPSHOT_PERIOD_MS = 2000

# Two trains on a circuit, as (milliseconds, block, is_occupied). One leaves the station, block 1, and
# the other comes in from the brakes, block 6, and follows it until the ride stops.
OCCUPIED_AT_START = {1, 6}
MOVES = [
    (3_120, 2, True), (7_480, 1, False), (9_050, 1, True), (13_310, 6, False),
    (31_900, 3, True), (33_270, 2, False), (41_500, 2, True), (45_830, 1, False),
    (52_640, 4, True), (53_410, 3, False), (68_220, 5, True), (69_060, 4, False),
    (70_350, 3, True), (71_700, 2, False), (90_980, 4, True), (93_440, 3, False),
]
END_MS = 100_000


def record(kind, payload, sequence, counter, boot=7, block_count=BLOCK_COUNT):
    body = b"RT" + kind + struct.pack("<BHHI", block_count, boot, counter % 2**16, sequence % 2**32)
    body += payload
    return body + struct.pack("<I", zlib.crc32(body))


def snapshot(occupied, **fields):
    return record(b"S", struct.pack("<Q", sum(1 << (block - 1) for block in occupied)), **fields)


def change(block, is_occupied, **fields):
    return record(b"C", struct.pack("<BB6x", block, is_occupied), **fields)


def ride(boot=7, first_sequence=1000, counter_at_zero=50_000, from_ms=0):
    """Returns the ride from `from_ms` on, as a list of (milliseconds, record)."""
    snapshots = [(ms, None, None) for ms in range(0, END_MS + 1, SNAPSHOT_PERIOD_MS)]
    occupied, records = set(OCCUPIED_AT_START), []
    for ms, block, is_occupied in sorted(snapshots + MOVES, key=lambda event: event[0]):
        fields = dict(boot=boot, sequence=first_sequence + len(records), counter=counter_at_zero + ms)
        if block is None:
            written = snapshot(occupied, **fields)
        else:
            occupied = occupied | {block} if is_occupied else occupied - {block}
            written = change(block, is_occupied, **fields)
        if ms >= from_ms:
            records.append((ms, written))
    return records


def between(records, from_ms, until_ms):
    return b"".join(written for ms, written in records if from_ms <= ms < until_ms)


def samples():
    records = ride()
    whole = between(records, 0, END_MS + 1)
    damaged = bytearray(whole)
    damaged[len(between(records, 0, 52_640)) + 12] ^= 0x01
    after_restart = ride(boot=8, first_sequence=0, counter_at_zero=-59_900, from_ms=60_000)
    return {
        "whole": whole,
        "missing": between(records, 0, 29_000) + between(records, 33_000, END_MS + 1),
        "damaged": damaged,
        "long-gap": between(records, 0, 9_000) + between(records, 88_000, END_MS + 1),
        "restart": between(records, 0, 50_000) + between(after_restart, 0, END_MS + 1),
        "swapped": between(records, 50_000, END_MS + 1) + between(records, 0, 50_000),
        "cut-off": whole[: len(between(records, 0, 45_830)) + 10],
    }


if __name__ == "__main__":
    for name, trace in samples().items():
        (pathlib.Path(__file__).parent / f"{name}.trace").write_bytes(trace)
