// Rules 1, 3 and 4, proved against what really happened on the track.
import ../continuity
import ../record { Record }
import ../scan { Found }
import ../timeline { Row }
import ../track { Occupancy }
import ./rules
import ./sieve_model { Used }
import ./timeline_model

// A record that the controller wrote, with the true time, and the true occupancy from then until
// the next one.
pub spec data Fact { record: Record, ms: Int, occupancy: Occupancy }

// Whether the controller kept FORMAT.md's promises. It may restart, but never uses a boot number
// again.
pub spec fn keeps_promises(ride: [Fact]) -> Bool {
  ride.size <= 1 << 31
    and (every fact in ride {
      if fact.record.event is :snapshot(reported) { reported == fact.occupancy }
    })
    and (every n in 1..ride.size {
      if ride[n].record.boot == ride[n - 1].record.boot {
        comes_next(ride[n - 1], ride[n])
      } else {
        every earlier in 0..n { ride[earlier].record.boot != ride[n].record.boot }
      }
    })
}

pub spec fn comes_next(earlier: Fact, later: Fact) -> Bool {
  is_later_by(earlier, later, 1) and match later.record.event {
    :snapshot(_) => later.occupancy == earlier.occupancy
    :change(block, state) => earlier.occupancy.state(block) != state
      and later.occupancy == earlier.occupancy.changed(block, state)
  }
}

pub spec fn is_later_by(earlier: Fact, later: Fact, steps: Int) -> Bool {
  later.record.sequence == (earlier.record.sequence + steps) % (1 << 32)
    and 0 <= later.ms - earlier.ms <= steps * 2000
    and later.record.counter == (earlier.record.counter + later.ms - earlier.ms) % 65_536
}

// Whether each intact record is one that the controller wrote, and `sources` says which. Any may be
// lost, repeated or out of order, with any other bytes between them.
pub spec fn come_from(records: [Found], ride: [Fact], sources: [Int]) -> Bool {
  sources.size == records.size and every at in 0..records.size {
    0 <= sources[at] < ride.size and ride[sources[at]].record == records[at].record
  }
}

// The same, for just the records that are used.
spec fn are_from(used: [Used], ride: [Fact], sources: [Int]) -> Bool {
  sources.size == used.size and every at in 0..used.size {
    0 <= sources[at] < ride.size and ride[sources[at]].record == used[at].record
  }
}

pub proof fn a_row_tells_the_truth(trace: [u8], rows: [Row], i: Int, ride: [Fact], sources: [Int]) {
  require rules.are_rows_of(rows, trace), 0 <= i < rows.size
  require keeps_promises(ride), come_from(scan.records_in(trace), ride, sources)

  spec from = sources[rules.record_of(trace, i)]
  spec until = sources[rules.record_of(trace, i + 1)]

  // What's shown was really so, from the row's own record until the next row's.
  claim if rows[i].occupancy is some(shown) {
    from <= until
      and ride[from].occupancy == shown
      and every n in from..until { ride[n].occupancy == shown }
  }

  // An unmarked time is the true time since the first intact record.
  claim if not rows[i].point.time.is_uncertain {
    rows[i].point.time.ms == ride[from].ms - ride[sources[0]].ms
  }

  // While the blocks are shown, the time to the next row is the true time, marked or not.
  claim if rows[i].occupancy is not none and rows.get(i + 1) is some(next) {
    next.point.time.ms - rows[i].point.time.ms == ride[until].ms - ride[from].ms
  }

  // A change row is the very moment at which its block changed.
  claim if rows[i].cause is :change(block, state) {
    from > 0 and ride[from - 1].occupancy.state(block) != state
  }

  (records, used) = (scan.records_in(trace), rules.used_in(trace))
  sieve_model.just_the_stale_are_left_out(records, records.size)
  used_sources = used.map(entry => sources[entry.index])
  (first, last) = (rules.place_of(trace, i), rules.place_of(trace, i + 1))
  rules.the_rows_span_the_records(trace, rows, i)
  a_record_tells_the_truth(used, first, ride, used_sources)
  rules.the_rows_span_the_records(trace, rows, min(i + 1, rows.size - 1))
  rules.a_change_row_changes_one_block(trace, rows, i)
  if first > 0 {
    a_pair_is_judged_rightly(ride, used_sources[first - 1], used_sources[first])
  }

  if rows[i].occupancy is some(shown) {
    prove every at in first..last {
      timeline_model.is_unbroken(used, at + 1) and timeline_model.occupancy_at(used, at) == shown
    } by {
      rules.unknown_lasts_from_a_fault_to_a_snapshot(trace, rows, i, at)
    }

    a_run_is_whole(used, first, last, shown, ride, used_sources)
  }
}

// Rule 3: takes any two rows of one boot, however far apart they are and whatever is between them.
pub proof fn rows_follow_the_ride(
  trace: [u8],
  rows: [Row],
  above: Int,
  below: Int,
  ride: [Fact],
  sources: [Int],
) {
  require rules.are_rows_of(rows, trace), 0 <= above < below < rows.size
  require keeps_promises(ride), come_from(scan.records_in(trace), ride, sources)

  spec earlier = sources[rules.record_of(trace, above)]
  spec later = sources[rules.record_of(trace, below)]

  require ride[earlier].record.boot == ride[later].record.boot

  // The lower row never shows an earlier moment.
  claim earlier <= later and ride[earlier].ms <= ride[later].ms

  // Nor does it show the same moment anew, from a second copy of the record.
  claim if earlier == later {
    rules.record_of(trace, above) == rules.record_of(trace, below)
  }

  records = scan.records_in(trace)
  rules.the_rows_keep_the_order_of_the_file(trace, rows, above, below)
  a_stale_record_is_old(records, rules.record_of(trace, below), ride, sources)
  steps_add_up(ride, earlier, later)
}

// A record is left out just when one at least as new, from its boot, came before it in the file.
pub proof fn a_stale_record_is_old(records: [Found], at: Int, ride: [Fact], sources: [Int]) {
  require keeps_promises(ride), come_from(records, ride, sources), 0 <= at < records.size

  spec boot = records[at].record.boot
  claim sieve_model.is_stale(records, at) == any earlier in 0..at {
    records[earlier].record.boot == boot and sources[earlier] >= sources[at]
  }

  the_last_used_is_the_newest(records, at, boot, ride, sources)
  if sieve_model.last_used(records, at, boot) is some(last) {
    ahead_means_later(ride, sources[last], sources[at])
  }
}

proof fn the_last_used_is_the_newest(
  records: [Found],
  count: Int,
  boot: u16,
  ride: [Fact],
  sources: [Int],
) {
  require keeps_promises(ride), come_from(records, ride, sources), 0 <= count <= records.size
  decreases count

  claim every at in 0..count {
    if records[at].record.boot == boot {
      sieve_model.last_used(records, count, boot) is some(last) and sources[at] <= sources[last]
    }
  }

  if count > 0 {
    the_last_used_is_the_newest(records, count - 1, boot, ride, sources)
    if records[count - 1].record.boot == boot
        and sieve_model.last_used(records, count - 1, boot) is some(last) {
      ahead_means_later(ride, sources[last], sources[count - 1])
    }
  }
}

proof fn ahead_means_later(ride: [Fact], a: Int, b: Int) {
  require keeps_promises(ride), 0 <= a < ride.size, 0 <= b < ride.size
  require ride[a].record.boot == ride[b].record.boot

  claim sieve_model.is_ahead(ride[b].record, ride[a].record) == (b > a)

  steps_add_up(ride, min(a, b), max(a, b))
}

proof fn a_run_is_whole(
  used: [Used],
  first: Int,
  last: Int,
  shown: Occupancy,
  ride: [Fact],
  sources: [Int],
) {
  require keeps_promises(ride), are_from(used, ride, sources), 0 <= first <= last < used.size
  require every at in first..last {
    timeline_model.is_unbroken(used, at + 1) and timeline_model.occupancy_at(used, at) == shown
  }

  decreases last

  claim sources[last] == sources[first] + last - first
  claim every n in sources[first]..sources[last] { ride[n].occupancy == shown }
  claim timeline_model.ms_at(used, last) - timeline_model.ms_at(used, first)
    == ride[sources[last]].ms - ride[sources[first]].ms

  if first < last {
    a_run_is_whole(used, first, last - 1, shown, ride, sources)
    a_record_tells_the_truth(used, last - 1, ride, sources)
    a_pair_is_judged_rightly(ride, sources[last - 1], sources[last])
  }
}

proof fn a_record_tells_the_truth(used: [Used], at: Int, ride: [Fact], sources: [Int]) {
  require keeps_promises(ride), are_from(used, ride, sources), 0 <= at < used.size
  decreases at

  claim if timeline_model.occupancy_at(used, at) is some(known) {
    known == ride[sources[at]].occupancy
  }

  claim if not timeline_model.is_uncertain_at(used, at) {
    timeline_model.ms_at(used, at) == ride[sources[at]].ms - ride[sources[0]].ms
  }

  if at > 0 {
    a_record_tells_the_truth(used, at - 1, ride, sources)
    a_pair_is_judged_rightly(ride, sources[at - 1], sources[at])
  }
}

proof fn a_pair_is_judged_rightly(ride: [Fact], a: Int, b: Int) {
  require keeps_promises(ride), 0 <= a < ride.size, 0 <= b < ride.size

  spec found = continuity.break_between(ride[a].record, ride[b].record)
  claim if found is none { b == a + 1 and comes_next(ride[a], ride[b]) }
  claim if not (found is some(gap) and gap.loses_time()) {
    continuity.elapsed_ms(ride[a].record, ride[b].record) == ride[b].ms - ride[a].ms
  }

  (earlier, later) = (ride[a].record, ride[b].record)
  if earlier.boot == later.boot and earlier.block_count == later.block_count {
    steps_add_up(ride, min(a, b), max(a, b))
  }
}

proof fn steps_add_up(ride: [Fact], a: Int, b: Int) {
  require keeps_promises(ride), 0 <= a <= b < ride.size, ride[a].record.boot == ride[b].record.boot
  decreases b

  claim is_later_by(ride[a], ride[b], b - a)

  if a < b { steps_add_up(ride, a, b - 1) }
}

// The promises can be kept, here by a ride with a rollover, a change and a restart.
pub proof fn a_ride_can_keep_the_promises() {
  spec empty = Occupancy { bits: 0 }
  spec moved = empty.changed(2, :occupied)
  spec first = Record {
    block_count: 4,
    boot: 1,
    counter: 65_000,
    sequence: 7,
    event: :snapshot(empty),
  }

  spec second = Record { ..first, counter: 464, sequence: 8, event: :change(2, :occupied) }
  claim keeps_promises([
    Fact { record: first, ms: 0, occupancy: empty },
    Fact { record: second, ms: 1000, occupancy: moved },
    Fact { record: Record { ..first, boot: 2 }, ms: 900_000, occupancy: empty },
  ])
}
