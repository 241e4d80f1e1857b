// Finds the intact records in a trace, among whatever damage it has.
import ./record { Record, record_size }

pub data Found { offset: Size, record: Record }

// Returns the first intact record that starts at `from` or later. It tries every byte, since damage
// may have dropped or added some, and moved all the records after it.
pub fn next_record(trace: [u8], from: Size) -> Found? {
  claim if result is some(found) {
    from <= found.offset <= trace.size - record_size
      and record_at(trace, found.offset) == found.record
  }

  // No intact record is passed over.
  claim every at in from..(result?.offset else trace.size - record_size + 1) {
    record_at(trace, at) is none
  }

  var offset = from
  while offset <= trace.size - record_size {
    if record_at(trace, offset) is some(intact) { return Found { offset, record: intact } }

    offset += 1
  }

  none
}

fn record_at(trace: [u8], offset: Size) -> Record? {
  // The other claims call this too, so they'd miss a slip here.
  claim result
    == if offset + 24 <= trace.size { record.decode(trace[offset..offset + 24]) } else { none }

  record.decode(try trace.slice(offset, offset + record_size))
}

// All the intact records that start before `end`, in the order of the file.
pub spec fn records_before(trace: [u8], end: Int) -> List<Found> {
  require end <= trace.size <= 1 << 48
  decreases end

  claim every found in result {
    found.offset < end
      and found.offset + 24 <= trace.size
      and record_at(trace, found.offset) == found.record
  }

  if end <= 0 { return [] }
  earlier = records_before(trace, end - 1)
  intact = record_at(trace, end - 1) else return earlier
  earlier + [Found { offset: end - 1, record: intact }]
}

pub spec fn records_in(trace: [u8]) -> List<Found> {
  require trace.size <= 1 << 48

  records_before(trace, trace.size)
}

proof fn records_are_kept(trace: [u8], from: Int, end: Int) {
  require 0 <= from <= end <= trace.size <= 1 << 48
  decreases end

  claim records_before(trace, from).is_prefix_of(records_before(trace, end))
  claim every at, found in records_before(trace, end) {
    (at < records_before(trace, from).size) == (found.offset < from)
  }

  claim if every at in from..end { record_at(trace, at) is none } {
    records_before(trace, end) == records_before(trace, from)
  }

  if from < end { records_are_kept(trace, from, end - 1) }
}

// A search from `from` finds the next of the trace's records, or none if there are no more.
pub proof fn records_are_found_in_turn(trace: [u8], from: Size, next: Found?) {
  require from <= trace.size <= 1 << 48, next == next_record(trace, from)

  spec count = records_before(trace, from).size
  claim count <= records_in(trace).size and next == records_in(trace).get(count)
  claim if next is some(found) { records_before(trace, found.offset + 1).size == count + 1 }

  if next is some(found) { records_are_kept(trace, from, found.offset) }
}

// A file that's cut off has just the records that end before the cut.
pub proof fn a_cut_keeps_whole_records(trace: [u8], cut: Size) {
  require cut <= trace.size <= 1 << 48

  spec kept = records_in(trace[..cut])
  claim kept.is_prefix_of(records_in(trace))
  claim every at, found in records_in(trace) { (at < kept.size) == (found.offset + 24 <= cut) }

  a_cut_moves_the_end(trace, cut, cut)
  records_are_kept(trace, max(cut - 23, 0), trace.size)
}

proof fn a_cut_moves_the_end(trace: [u8], cut: Size, end: Int) {
  require 0 <= end <= cut <= trace.size <= 1 << 48
  decreases end

  claim records_before(trace[..cut], end) == records_before(trace, min(end, max(cut - 23, 0)))

  if end > 0 { a_cut_moves_the_end(trace, cut, end - 1) }
}

// Takes a file that's nothing but intact records, end to end, and cuts it anywhere or not at all.
// Whatever those records hold, each whole one is found, and no other is made up from their bytes.
pub proof fn an_undamaged_trace_has_just_its_own_records(trace: [u8], cut: Size) {
  require cut <= trace.size <= 1 << 48, is_undamaged(trace)

  spec found = records_in(trace[..cut])
  claim found.size == cut / 24
  claim every n in 0..found.size { found[n].offset == n * 24 }
}

spec fn is_undamaged(trace: [u8]) -> Bool {
  trace.size <= 1 << 48
    and trace.size % 24 == 0
    and every n in 0..trace.size / 24 { record_at(trace, n * 24) is not none }
}
