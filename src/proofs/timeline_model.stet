// A slow, plain statement of the rows that a trace's used records call for. It's written apart from
// timeline.stet on purpose, so that one slip can't change both.
import ../continuity
import ../record { Event }
import ../timeline { Cause, Fault, Point, Row }
import ../track { Occupancy }
import ./sieve_model { Used }

// A row, dated by the index of its record.
pub spec data Line { at: Int, occupancy: Occupancy?, cause: Cause }

pub spec fn break_before(used: [Used], at: Int) -> continuity.Break? {
  require 1 <= at < used.size

  continuity.break_between(used[at - 1].record, used[at].record)
}

// Whether nothing is missing or damaged between this record and the one before.
pub spec fn is_unbroken(used: [Used], at: Int) -> Bool {
  1 <= at < used.size and used[at].damage_before.size == 0 and break_before(used, at) is none
}

pub spec fn ms_at(used: [Used], at: Int) -> Int {
  require 0 <= at < used.size
  decreases at

  claim result >= 0

  if at == 0 { return 0 }
  ms_at(used, at - 1) + continuity.elapsed_ms(used[at - 1].record, used[at].record)
}

pub spec fn is_uncertain_at(used: [Used], at: Int) -> Bool {
  require 0 <= at < used.size
  decreases at

  if at == 0 { return false }
  is_uncertain_at(used, at - 1) or (break_before(used, at) is some(found) and found.loses_time())
}

// What a snapshot and an unbroken run of changes since say, just after this record.
pub spec fn occupancy_at(used: [Used], at: Int) -> Occupancy? {
  require 0 <= at < used.size
  decreases at

  match used[at].record.event {
    :snapshot(reported) => reported
    :change(block, state) => if is_unbroken(used, at)
        and occupancy_at(used, at - 1) is some(before)
        and before.state(block) != state {
      before.changed(block, state)
    } else {
      none
    }
  }
}

// Whether this record shows that some change went unrecorded.
pub spec fn is_contradiction(used: [Used], at: Int) -> Bool {
  is_unbroken(used, at)
    and occupancy_at(used, at - 1) is some(before)
    and match used[at].record.event {
      :snapshot(reported) => reported != before
      :change(block, state) => before.state(block) == state
    }
}

// The latest snapshot up to this record, or the first record if there's none.
pub spec fn snapshot_for(used: [Used], at: Int) -> Int {
  require 0 <= at < used.size
  decreases at

  claim 0 <= result <= at

  if at == 0 or used[at].record.event is :snapshot(_) { at } else { snapshot_for(used, at - 1) }
}

// The lines as of the record `at`, before anything is known of what follows it.
pub spec fn lines_to(used: [Used], at: Int) -> List<Line> {
  require 0 <= at < used.size
  decreases at

  if at == 0 { return opening_lines(used[0]) + event_lines(used, 0) }
  if is_contradiction(used, at) {
    doubted = snapshot_for(used, at - 1)
    cause = Cause.fault(:contradicted(used[at].record.sequence))
    return lines_to(used, doubted) + [unknown(doubted, cause)] + event_lines(used, at)
  }

  lines_to(used, at - 1) + gap_lines(used, at) + event_lines(used, at)
}

// The whole timeline, given the damage after the last of these records.
pub spec fn lines_of(used: [Used], last_damage: [Fault]) -> List<Line> {
  require used.size > 0

  at = used.size - 1
  last = Line { at, occupancy: occupancy_at(used, at), cause: :last_record }
  lines_to(used, at) + [last] + damage_lines(at, last_damage)
}

pub spec fn unknown(at: Int, cause: Cause) -> Line { Line { at, occupancy: none, cause } }

pub spec fn damage_lines(at: Int, damage: [Fault]) -> List<Line> {
  damage.map(fault => unknown(at, :fault(fault)))
}

pub spec fn opening_lines(first: Used) -> List<Line> {
  var lines = damage_lines(0, first.damage_before)
  if first.record.event is not :snapshot(_) { lines.push(unknown(0, :no_snapshot_yet)) }
  lines
}

// What's wrong just before the record `at`, which is dated from the record before it.
pub spec fn gap_lines(used: [Used], at: Int) -> List<Line> {
  require 1 <= at < used.size

  var lines = damage_lines(at - 1, used[at].damage_before)
  if break_before(used, at) is some(found) { lines.push(unknown(at - 1, :fault(:broken(found)))) }

  lines
}

// A record has a line of its own if it leaves the blocks known, unless it only repeats them.
pub spec fn event_lines(used: [Used], at: Int) -> List<Line> {
  require 0 <= at < used.size

  occupancy = occupancy_at(used, at)
  if occupancy is none { return [] }
  if is_unbroken(used, at) and occupancy_at(used, at - 1) == occupancy { return [] }
  match used[at].record.event {
    :snapshot(_) => [Line { at, occupancy, cause: :snapshot }]
    :change(block, state) => [Line { at, occupancy, cause: :change(block, state) }]
  }
}

pub spec fn is_point_at(point: Point, used: [Used], at: Int) -> Bool {
  0 <= at < used.size
    and point.time.ms == ms_at(used, at)
    and point.time.is_uncertain == is_uncertain_at(used, at)
    and point.sequence == used[at].record.sequence
    and point.block_count == used[at].record.block_count
}

// Whether the rows are just these lines.
pub spec fn are_lines(rows: [Row], lines: [Line], used: [Used]) -> Bool {
  rows.size == lines.size and every i in 0..rows.size { is_line(rows[i], lines[i], used) }
}

pub spec fn is_line(row: Row, line: Line, used: [Used]) -> Bool {
  is_point_at(row.point, used, line.at)
    and row.occupancy == line.occupancy
    and row.cause == line.cause
}

// Only a contradiction takes lines back, and never those up to the snapshot before it.
pub proof fn settled_lines_stay(used: [Used], at: Int) {
  require 0 <= at < used.size
  decreases at

  claim lines_to(used, snapshot_for(used, at)).is_prefix_of(lines_to(used, at))

  if at > 0 { settled_lines_stay(used, at - 1) }
}
