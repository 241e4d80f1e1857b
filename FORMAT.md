# The trace format

A trace is a series of 24-byte records. There is no file header, and each record stands alone, so damage to one spoils no other. Numbers are unsigned and little-endian.

| Offset | Size | Field | Meaning |
|-|-|-|-|
| 0 | 2 | marker | The letters `RT`. |
| 2 | 1 | kind | `S` for a snapshot, or `C` for a change. |
| 3 | 1 | block count | How many blocks the ride has, from 1 to 64. They are numbered from 1. |
| 4 | 2 | boot | Changes each time the controller starts. |
| 6 | 2 | counter | The timestamp, in milliseconds. It starts at 0 when the controller does, and rolls over from 65,535 to 0. |
| 8 | 4 | sequence | One more than the last record's. It rolls over from 4,294,967,295 to 0, and may begin anywhere when the controller starts. |
| 12 | 8 | payload | See below. |
| 20 | 4 | checksum | The CRC-32 of bytes 0 to 19, as in gzip and PNG. |

- **A snapshot's payload** is a 64-bit number. Its lowest bit is block 1, and a set bit means occupied. The bits past the last block are 0.
- **A change's payload** is the block's number, then 1 for occupied or 0 for clear, then six zero bytes.

A record that breaks any of this is damaged, even if its checksum matches.

## What the controller promises
- Every change of a block gets a change record. A snapshot only repeats what the changes have said.
- Two records in a row are never more than 2,000 ms apart. The controller keeps to this by writing a snapshot at least that often.
- No two starts get the same boot number while one trace is being recorded. The controller keeps to this by counting its starts, in memory that outlasts a power cut.

## An example
Six blocks, in boot 7. Record 1000 says that blocks 1 and 4 are occupied, with the counter at 65,000. Record 1001 comes 1,250 ms later, after a rollover, and says that block 2 has become occupied.

    52 54  53  06  07 00  e8 fd  e8 03 00 00  09 00 00 00 00 00 00 00  b9 cd 13 2a
    52 54  43  06  07 00  ca 02  e9 03 00 00  02 01 00 00 00 00 00 00  ff fa ec 75
