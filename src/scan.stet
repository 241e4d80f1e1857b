// Finds the intact records in a trace, among whatever damage it has.
import ./proofs/bounds { max_list_size }
import ./record { Record, record_size }

pub data Found { offset: Size, record: Record }

// How soon after one record's start the next may start. A record that lost its last bytes may have
// been completed by equal bytes of the next, and then the two overlap. But if they could overlap by
// more than three, the end of one intact record and the start of the next could pass for a third.
pub const min_spacing = record_size - 3

// Returns the first intact record that starts at `from` or later. It tries every byte, since damage
// may have dropped or added some, and moved all the records after it.
pub fn next_record(trace: [u8], from: Size) -> Found? {
  claim if result is some(found) {
    from <= found.offset <= trace.size - record_size
      and record_at(trace, found.offset) == found.record
  }

  // No intact record is passed over.
  claim every at in from..(result?.offset else trace.size - record_size + 1) {
    record_at(trace, at) is none
  }

  var offset = from
  while offset <= trace.size - record_size {
    if record_at(trace, offset) is some(intact) { return Found { offset, record: intact } }

    offset += 1
  }

  none
}

fn record_at(trace: [u8], offset: Size) -> Record? {
  // The other claims call this too, so they'd miss a slip here.
  claim result
    == if offset + 24 <= trace.size { record.decode(trace[offset..offset + 24]) } else { none }

  record.decode(try trace.slice(offset, offset + record_size))
}

// All the intact records that start before `end`, in the order of the file. A record's first 21
// bytes are its own, so no other starts there.
pub spec fn records_before(trace: [u8], end: Int) -> List<Found> {
  require end <= trace.size <= max_list_size
  decreases end

  claim result.size <= max(end, 0)
  claim every found in result {
    found.offset < end
      and found.offset + 24 <= trace.size
      and record_at(trace, found.offset) == found.record
  }

  if end <= 0 { return [] }
  earlier = records_before(trace, end - 1)
  if not has_room_at(earlier, end - 1) { return earlier }
  intact = record_at(trace, end - 1) else return earlier
  earlier + [Found { offset: end - 1, record: intact }]
}

// Whether another record could start at this offset, after these.
pub spec fn has_room_at(earlier: [Found], offset: Int) -> Bool {
  earlier.size == 0 or earlier[earlier.size - 1].offset + 21 <= offset
}

pub spec fn records_in(trace: [u8]) -> List<Found> {
  require trace.size <= max_list_size

  records_before(trace, trace.size)
}

proof fn records_are_kept(trace: [u8], from: Int, end: Int) {
  require 0 <= from <= end <= trace.size <= max_list_size
  decreases end

  claim records_before(trace, from).is_prefix_of(records_before(trace, end))
  claim every at, found in records_before(trace, end) {
    (at < records_before(trace, from).size) == (found.offset < from)
  }

  claim if every at in from..end {
    record_at(trace, at) is none or not has_room_at(records_before(trace, from), at)
  } {
    records_before(trace, end) == records_before(trace, from)
  }

  if from < end { records_are_kept(trace, from, end - 1) }
}

// A search from `from` finds the next of the trace's records, or none if there are no more.
pub proof fn records_are_found_in_turn(trace: [u8], from: Size, next: Found?) {
  require from <= trace.size <= max_list_size, next == next_record(trace, from)
  require has_room_at(records_before(trace, from), from)

  spec count = records_before(trace, from).size
  claim count <= records_in(trace).size and next == records_in(trace).get(count)
  claim if next is some(found) { records_before(trace, found.offset + 21).size == count + 1 }
  claim if next is some(found) {
    has_room_at(records_before(trace, found.offset + 21), found.offset + 21)
  }

  if next is some(found) {
    records_are_kept(trace, from, found.offset)
    records_are_kept(trace, found.offset + 1, found.offset + 21)
    records_are_kept(trace, found.offset + 21, trace.size)
  } else {
    records_are_kept(trace, from, trace.size)
  }
}

// A file that's cut off has just the records that end before the cut.
pub proof fn a_cut_keeps_whole_records(trace: [u8], cut: Size) {
  require cut <= trace.size <= max_list_size

  spec kept = records_in(trace[..cut])
  claim kept.is_prefix_of(records_in(trace))
  claim every at, found in records_in(trace) { (at < kept.size) == (found.offset + 24 <= cut) }

  a_cut_moves_the_end(trace, cut, cut)
  records_are_kept(trace, max(cut - 23, 0), trace.size)
}

proof fn a_cut_moves_the_end(trace: [u8], cut: Size, end: Int) {
  require 0 <= end <= cut <= trace.size <= max_list_size
  decreases end

  claim records_before(trace[..cut], end) == records_before(trace, min(end, max(cut - 23, 0)))

  if end > 0 { a_cut_moves_the_end(trace, cut, end - 1) }
}

// Takes a file that's nothing but intact records, end to end, and cuts it anywhere or not at all.
// Whatever those records hold, each whole one is found, and no other is made up from their bytes.
pub proof fn an_undamaged_trace_has_just_its_own_records(trace: [u8], cut: Size) {
  require cut <= trace.size <= max_list_size, is_undamaged(trace)

  spec found = records_in(trace[..cut])
  claim found.size == cut / 24
  claim every n in 0..found.size { found[n].offset == n * 24 }

  undamaged_records_are_end_to_end(trace, max(cut - 23, 0))
  a_cut_moves_the_end(trace, cut, cut)
}

proof fn undamaged_records_are_end_to_end(trace: [u8], end: Int) {
  require 0 <= end <= trace.size <= max_list_size, is_undamaged(trace)
  decreases end

  spec found = records_before(trace, end)
  claim found.size == (end + 23) / 24
  claim every n in 0..found.size { found[n].offset == n * 24 }

  if end > 0 {
    undamaged_records_are_end_to_end(trace, end - 1)

    // A record that started in another's last three bytes would have the R of the one after as its
    // T, its kind or its number of blocks.
    (offset, next) = (end - 1, (end - 1) / 24 + 1)
    prove if offset % 24 >= 21 and next * 24 < trace.size {
      record_at(trace, next * 24) is not none and trace[next * 24] == 'R'
    }
  }
}

spec fn is_undamaged(trace: [u8]) -> Bool {
  trace.size <= max_list_size
    and trace.size % 24 == 0
    and every n in 0..trace.size / 24 { record_at(trace, n * 24) is not none }
}
