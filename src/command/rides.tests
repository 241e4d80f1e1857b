// The rides that the command's tests share.
import ../controller { change, snapshot, trace_of }
import ../record { Record }

// A snapshot and a change, either side of a rollover.
pub fn short_trace() -> List<u8> {
  trace_of([snapshot(1, 65_000, 0b0001), change(2, 714, 2, :occupied)])
}

// A train moves from block 1 to block 3.
pub const ride: List<Record> = [
  snapshot(20, 17, 0b0001),
  change(21, 1042, 2, :occupied),
  change(22, 2071, 1, :clear),
  snapshot(23, 3124, 0b0010),
  change(24, 4118, 3, :occupied),
  snapshot(25, 5123, 0b0110),
  change(26, 6005, 2, :clear),
]

// Two trains, on four blocks.
pub const two_trains: List<Record> = ride[..5] + [
  change(25, 5125, 2, :clear),
  change(26, 6144, 1, :occupied),
  change(27, 7187, 4, :occupied),
  change(28, 8212, 3, :clear),
  snapshot(29, 9217, 0b1001),
]

// The controller restarts, with twelve blocks in place of four.
pub const enlarged: List<Record> = ride[..2]
  + [snapshot(22, 2055, 0b0011)]
  + [
    snapshot(1, 276, 0b1000_0000_0010),
    change(2, 1299, 5, :occupied),
    change(3, 2322, 12, :clear),
    change(4, 3589, 2, :clear),
    snapshot(5, 4624, 0b1_0000),
  ].map(written => Record { ..written, boot: 2, block_count: 12 })

// A train moves from block 1 to block 3, with a snapshot between its moves. It lasts 8.694 seconds.
pub const one_train: List<Record> = [
  snapshot(20, 17, 0b0001),
  change(21, 1042, 2, :occupied),
  snapshot(22, 2817, 0b0011),
  change(23, 3584, 1, :clear),
  snapshot(24, 5144, 0b0010),
  change(25, 6151, 3, :occupied),
  change(26, 7190, 2, :clear),
  snapshot(27, 8711, 0b0100),
]

// Its last three records, and their 3.567 seconds, are lost.
pub fn with_blank_end() -> List<u8> { trace_of(one_train[..5]) + List.filled(72, u8(0)) }

pub const long_gap: List<Record> =
  one_train[..2] + [snapshot(70, 5127, 0b0100), change(71, 6166, 4, :occupied)]

// The gap is too short to hide a rollover, and the last record is a repeat.
pub const patchy: List<Record> = [
  snapshot(40, 28_692, 0b0001),
  change(41, 29_957, 2, :occupied),
  snapshot(42, 31_254, 0b0011),
  snapshot(62, 515, 0b0100),
  change(63, 1812, 4, :occupied),
  change(64, 3091, 3, :clear),
  snapshot(65, 4356, 0b1000),
  snapshot(62, 515, 0b0100),
]
