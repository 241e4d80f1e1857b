// A slow, plain statement of the rows that a trace's used records call for. It's written apart from
// timeline.stet on purpose, so that one slip can't change both.
import ../continuity
import ../record { Event }
import ../timeline { Cause, Fault, Point, Row }
import ../track { Occupancy }
import ./sieve_model { Used }

// A row, dated by the index of its record.
pub spec data Line { at: Int, occupancy: Occupancy?, cause: Cause }

pub spec fn break_before(records: [Used], at: Int) -> continuity.Break? {
  require 1 <= at < records.size

  continuity.break_between(records[at - 1].record, records[at].record)
}

// Whether nothing is missing or damaged between this record and the one before.
pub spec fn is_unbroken(records: [Used], at: Int) -> Bool {
  1 <= at < records.size
    and records[at].damage_before.size == 0
    and break_before(records, at) is none
}

pub spec fn ms_at(records: [Used], at: Int) -> Int {
  require 0 <= at < records.size
  decreases at

  claim result >= 0

  if at == 0 { return 0 }
  ms_at(records, at - 1) + continuity.elapsed_ms(records[at - 1].record, records[at].record)
}

pub spec fn is_uncertain_at(records: [Used], at: Int) -> Bool {
  require 0 <= at < records.size
  decreases at

  if at == 0 { return false }
  is_uncertain_at(records, at - 1)
    or (break_before(records, at) is some(found) and found.loses_time())
}

// What a snapshot and an unbroken run of changes since say, just after this record.
pub spec fn occupancy_at(records: [Used], at: Int) -> Occupancy? {
  require 0 <= at < records.size
  decreases at

  match records[at].record.event {
    :snapshot(reported) => reported
    :change(block, state) => if is_unbroken(records, at)
        and occupancy_at(records, at - 1) is some(before)
        and before.state(block) != state {
      before.changed(block, state)
    } else {
      none
    }
  }
}

// Whether this record shows that some change went unrecorded.
pub spec fn is_contradiction(records: [Used], at: Int) -> Bool {
  is_unbroken(records, at)
    and occupancy_at(records, at - 1) is some(before)
    and match records[at].record.event {
      :snapshot(reported) => reported != before
      :change(block, state) => before.state(block) == state
    }
}

// The latest snapshot up to this record, or the first record if there's none.
pub spec fn snapshot_for(records: [Used], at: Int) -> Int {
  require 0 <= at < records.size
  decreases at

  claim 0 <= result <= at

  if at == 0 or records[at].record.event is :snapshot(_) {
    at
  } else {
    snapshot_for(records, at - 1)
  }
}

// The lines as of the record `at`, before anything is known of what follows it.
pub spec fn lines_to(records: [Used], at: Int) -> List<Line> {
  require 0 <= at < records.size
  decreases at

  if at == 0 { return opening_lines(records[0]) + event_lines(records, 0) }
  if is_contradiction(records, at) {
    doubted = snapshot_for(records, at - 1)
    cause = Cause.fault(:contradicted(records[at].record.sequence))
    return lines_to(records, doubted) + [unknown(doubted, cause)] + event_lines(records, at)
  }

  lines_to(records, at - 1) + gap_lines(records, at) + event_lines(records, at)
}

// The whole timeline, given the damage after the last of these records.
pub spec fn lines_of(records: [Used], last_damage: [Fault]) -> List<Line> {
  require records.size > 0

  at = records.size - 1
  last = Line { at, occupancy: occupancy_at(records, at), cause: :last_record }
  lines_to(records, at) + [last] + damage_lines(at, last_damage)
}

pub spec fn unknown(at: Int, cause: Cause) -> Line { Line { at, occupancy: none, cause } }

pub spec fn damage_lines(at: Int, damage: [Fault]) -> List<Line> {
  damage.map(fault => unknown(at, :fault(fault)))
}

pub spec fn opening_lines(first: Used) -> List<Line> {
  var lines = damage_lines(0, first.damage_before)
  if first.record.event is not :snapshot(_) { lines.push(unknown(0, :no_snapshot_yet)) }
  lines
}

// What's wrong just before the record `at`, which is dated from the record before it.
pub spec fn gap_lines(records: [Used], at: Int) -> List<Line> {
  require 1 <= at < records.size

  var lines = damage_lines(at - 1, records[at].damage_before)
  if break_before(records, at) is some(found) {
    lines.push(unknown(at - 1, :fault(:broken(found))))
  }

  lines
}

// A record has a line of its own if it leaves the blocks known, unless it only repeats them.
pub spec fn event_lines(records: [Used], at: Int) -> List<Line> {
  require 0 <= at < records.size

  occupancy = occupancy_at(records, at)
  if occupancy is none { return [] }
  if is_unbroken(records, at) and occupancy_at(records, at - 1) == occupancy { return [] }
  match records[at].record.event {
    :snapshot(_) => [Line { at, occupancy, cause: :snapshot }]
    :change(block, state) => [Line { at, occupancy, cause: :change(block, state) }]
  }
}

pub spec fn is_point_at(point: Point, records: [Used], at: Int) -> Bool {
  0 <= at < records.size
    and point.time.ms == ms_at(records, at)
    and point.time.is_uncertain == is_uncertain_at(records, at)
    and point.sequence == records[at].record.sequence
    and point.block_count == records[at].record.block_count
}

// Whether the rows are just these lines.
pub spec fn are_lines(rows: [Row], lines: [Line], records: [Used]) -> Bool {
  rows.size == lines.size and every i in 0..rows.size { is_line(rows[i], lines[i], records) }
}

pub spec fn is_line(row: Row, line: Line, records: [Used]) -> Bool {
  is_point_at(row.point, records, line.at)
    and row.occupancy == line.occupancy
    and row.cause == line.cause
}

// Only a contradiction takes lines back, and never those up to the snapshot before it.
pub proof fn settled_lines_stay(records: [Used], at: Int) {
  require 0 <= at < records.size
  decreases at

  claim lines_to(records, snapshot_for(records, at)).is_prefix_of(lines_to(records, at))

  if at > 0 { settled_lines_stay(records, at - 1) }
}
