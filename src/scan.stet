// Finds the intact records in a trace, among whatever damage it has.
import ./record { Record, record_size }

pub data Found { offset: Size, record: Record }

// Returns the first intact record that starts at `from` or later. It tries every byte, since damage
// may have dropped or added some, and moved all the records after it.
pub fn next_record(trace: [u8], from: Size) -> Found? {
  var offset = from
  while offset <= trace.size - record_size {
    if record.decode(trace[offset..offset + record_size]) is some(intact) {
      return Found { offset, record: intact }
    }

    offset += 1
  }

  none
}
