// One record of a trace, as FORMAT.md describes it.
import crc
import ./track { Block, BlockCount, Occupancy, State }

pub const record_size = 24
const checksum_offset = 20

pub type Event = snapshot(Occupancy) | change(block: Block, state: State)

pub data Record { block_count: BlockCount, boot: u16, counter: u16, sequence: u32, event: Event }

// Returns none if the record is damaged.
pub fn decode(bytes: [u8]) -> Record? {
  require bytes.size == record_size

  if bytes[0] != 'R' or bytes[1] != 'T' or not has_right_checksum(bytes) { return none }
  block_count = try BlockCount.of(bytes[3])
  event = match bytes[2] {
    'S' => try decode_snapshot(bytes.load_le64(12), block_count)
    'C' => try decode_change(bytes[12..checksum_offset], block_count)
    else => return none
  }

  Record {
    block_count,
    boot: bytes.load_le16(4),
    counter: bytes.load_le16(6),
    sequence: bytes.load_le32(8),
    event,
  }
}

fn has_right_checksum(bytes: [u8]) -> Bool {
  require bytes.size == record_size

  crc.crc32(0, bytes[..checksum_offset]) == bytes.load_le32(checksum_offset)
}

fn decode_snapshot(bits: u64, block_count: BlockCount) -> Event? {
  if bits.bit_width() > block_count { return none }
  :snapshot(Occupancy { bits })
}

fn decode_change(payload: [u8], block_count: BlockCount) -> Event? {
  [number, flag, 0, 0, 0, 0, 0, 0] = payload else return none
  block = try Block.of(number)
  if block > block_count { return none }
  match flag {
    0 => :change(block, :clear)
    1 => :change(block, :occupied)
    else => none
  }
}

pub proof fn a_changed_byte_is_noticed(bytes: [u8], damaged: [u8], at: Int) {
  require bytes.size == 24, damaged.size == 24, 0 <= at < 24
  require damaged[at] != bytes[at], damaged == bytes.with_item_at(at, damaged[at])

  claim if decode(bytes) is not none { decode(damaged) is none }

  if at < checksum_offset {
    crc.crc32_shows_change(0, bytes[..checksum_offset], at, damaged[at])
  }
}
