// Finds the intact records in a trace, among whatever damage it has.
import ./record { Record, record_size }

pub data Found { offset: Size, record: Record }

// Returns the first intact record that starts at `from` or later. It tries every byte, since damage
// may have dropped or added some, and moved all the records after it.
pub fn next_record(trace: [u8], from: Size) -> Found? {
  claim if result is some(found) {
    from <= found.offset <= trace.size - record_size
      and record_at(trace, found.offset) == found.record
  }

  // No intact record is passed over.
  claim every at in from..(result?.offset else trace.size - record_size + 1) {
    record_at(trace, at) is none
  }

  var offset = from
  while offset <= trace.size - record_size {
    if record_at(trace, offset) is some(intact) { return Found { offset, record: intact } }

    offset += 1
  }

  none
}

fn record_at(trace: [u8], offset: Size) -> Record? {
  record.decode(try trace.slice(offset, offset + record_size))
}
