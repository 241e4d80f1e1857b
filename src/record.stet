// One record of a trace, as FORMAT.md describes it.
import crc
import ./track { Block, BlockCount, Occupancy, State }

pub const record_size = 24
const checksum_offset = 20

pub type Event = snapshot(Occupancy) | change(block: Block, state: State)

pub data Record { block_count: BlockCount, boot: u16, counter: u16, sequence: u32, event: Event }

// Returns none if the record is damaged.
pub fn decode(bytes: [u8]) -> Record? {
  require bytes.size == record_size

  if bytes[0] != 'R' or bytes[1] != 'T' or not has_right_checksum(bytes) { return none }
  block_count = try BlockCount.of(bytes[3])
  event = match bytes[2] {
    'S' => try decode_snapshot(bytes.load_le64(12), block_count)
    'C' => try decode_change(bytes[12..checksum_offset], block_count)
    else => return none
  }

  Record {
    block_count,
    boot: bytes.load_le16(4),
    counter: bytes.load_le16(6),
    sequence: bytes.load_le32(8),
    event,
  }
}

fn has_right_checksum(bytes: [u8]) -> Bool {
  require bytes.size == record_size

  crc.crc32(0, bytes[..checksum_offset]) == bytes.load_le32(checksum_offset)
}

fn decode_snapshot(bits: u64, block_count: BlockCount) -> Event? {
  if bits.bit_width() > block_count { return none }
  :snapshot(Occupancy { bits })
}

fn decode_change(payload: [u8], block_count: BlockCount) -> Event? {
  [number, flag, 0, 0, 0, 0, 0, 0] = payload else return none
  block = try Block.of(number)
  if block > block_count { return none }
  match flag {
    0 => :change(block, :clear)
    1 => :change(block, :occupied)
    else => none
  }
}

// FORMAT.md's table, with its own numbers: whether these bytes are that record.
spec fn is_written_as(written: Record, bytes: [u8]) -> Bool {
  bytes.size == 24
    and bytes[0] == 'R'
    and bytes[1] == 'T'
    and bytes[3] == written.block_count
    and number_at(bytes, 4, 2) == written.boot
    and number_at(bytes, 6, 2) == written.counter
    and number_at(bytes, 8, 4) == written.sequence
    and number_at(bytes, 20, 4) == crc.crc32_of(0, bytes[..20])
    and match written.event {
      :snapshot(occupancy) => bytes[2] == 'S'
        and number_at(bytes, 12, 8) == occupancy.bits
        and occupancy.bits < 1 << written.block_count
      :change(block, state) => bytes[2] == 'C'
        and bytes[12] == block
        and block <= written.block_count
        and bytes[13] == (if state is :occupied { 1 } else { 0 })
        and every at in 14..20 { bytes[at] == 0 }
    }
}

spec fn number_at(bytes: [u8], offset: Int, size: Int) -> Int {
  require 0 <= offset <= offset + size <= bytes.size

  little_endian(bytes[offset..offset + size])
}

// Every record that follows the format is read as written, and nothing else is read.
pub proof fn records_are_read_as_written(bytes: [u8], written: Record) {
  require bytes.size == 24

  claim if is_written_as(written, bytes) { decode(bytes) == written }
  claim if decode(bytes) == written { is_written_as(written, bytes) }
}

pub proof fn a_changed_byte_is_noticed(bytes: [u8], damaged: [u8], at: Int) {
  require bytes.size == 24, damaged.size == 24, 0 <= at < 24
  require damaged[at] != bytes[at], damaged == bytes.with_item_at(at, damaged[at])

  claim if decode(bytes) is not none { decode(damaged) is none }

  if at < checksum_offset {
    crc.crc32_shows_change(0, bytes[..checksum_offset], at, damaged[at])
  }
}
