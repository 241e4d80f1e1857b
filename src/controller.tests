// The controller's side of FORMAT.md, which tests use to write traces.
import crc
import ./record { Record }
import ./track { Block, Occupancy, State }

pub fn encode(written: Record) -> List<u8> {
  var bytes = copy (if written.event is :snapshot(_) { "RTS" } else { "RTC" }).bytes
  bytes.push(u8(written.block_count))
  bytes.put_le16(written.boot)
  bytes.put_le16(written.counter)
  bytes.put_le32(written.sequence)
  match written.event {
    :snapshot(occupancy) => bytes.put_le64(occupancy.bits)
    :change(block, state) => bytes.extend([u8(block), u8(Int(state)), 0, 0, 0, 0, 0, 0])
  }

  with_checksum(bytes)
}

pub fn with_checksum(take body: List<u8>) -> List<u8> {
  body.put_le32(crc.crc32(0, body))
  body
}

// These two make records for a ride with four blocks.
pub fn snapshot(sequence: u32, counter: u16, bits: u64) -> Record {
  Record { block_count: 4, boot: 1, counter, sequence, event: :snapshot(Occupancy { bits }) }
}

pub fn change(sequence: u32, counter: u16, block: Block, state: State) -> Record {
  Record { block_count: 4, boot: 1, counter, sequence, event: :change(block, state) }
}

pub fn trace_of(records: [Record]) -> List<u8> { records.flat_map(written => encode(written)) }
