// Works out what's known about the track at each moment of a trace.
import ./continuity { Break }
import ./proofs/sieve_model { Used }
import ./proofs/timeline_model
import ./record { Event, Record, record_size }
import ./scan { Found }
import ./sieve { Sieve }
import ./track { Block, BlockCount, Occupancy, State }

// Measured from the first intact record, unless the clock has since been set.
pub data Time { ms: Int, is_uncertain: Bool }

// Where one record stands in the timeline.
pub data Point { time: Time, sequence: u32, block_count: BlockCount }

// A row holds from its own point until the next row's. Its occupancy is none if that's unknown.
pub data Row { point: Point, occupancy: Occupancy?, cause: Cause }

// Returns none if the block is unknown, as it is in a row that lacks it.
pub fn Row.state(self, block: Block) -> State? {
  if block > @point.block_count { return none }
  (try @occupancy).state(block)
}

// Code that subtracts one row's time from another's needs this, so that it can't overflow.
pub spec fn has_no_negative_time(rows: [Row]) -> Bool {
  every row in rows { row.point.time.ms >= 0 }
}

pub type Cause =
  | snapshot
  | change(block: Block, state: State)
  | no_snapshot_yet
  | last_record
  | fault(Fault)

pub type Fault =
  | unreadable(offset: Size, size: Size)
  | stale(offset: Size, count: Size)  // Late or repeated records, one straight after another
  | cut_off(offset: Size)
  | broken(Break)
  | contradicted(sequence: u32)  // That record doesn't fit the ones before it.

// Returns none if the trace has no intact record.
pub fn rows_of(trace: [u8]) -> List<Row>? {
  claim if result is some(rows) { is_sound(rows) }
  claim (result is none) == (scan.next_record(trace, 0) is none)

  // The rows are just those that the trace's intact records call for.
  spec records = scan.records_in(trace)
  spec used = sieve_model.used_in(records)
  claim (result is none) == (records.size == 0)
  claim if result is some(rows) {
    timeline_model.are_lines(
      rows,
      timeline_model.lines_of(used, sieve_model.last_damage(records, trace.size)),
      used,
    )
  }

  claim terminates

  proof scan.records_are_found_in_turn(trace, 0, scan.next_record(trace, 0))
  first = try scan.next_record(trace, 0)
  proof sieve_model.used_records_are_kept(records, 1, records.size)
  var timeline = Timeline.begin(first, proof_only(used))
  var sieve = Sieve.begin(first.record, proof_only(records))

  var start = first.offset
  spec var count = 1
  while scan.next_record(trace, start + scan.min_spacing) is some(found) {
    // The sieve has seen each record up to the one that starts at `start`.
    invariant sieve.is_at(records, count) and start == records[count - 1].offset
    invariant scan.records_before(trace, start + scan.min_spacing).size == count

    // The timeline is right as far as the last of them that's used.
    invariant timeline.is_at(used, sieve_model.used_to(records, count).size - 1)
    decreases trace.size - start

    proof scan.records_are_found_in_turn(trace, start + scan.min_spacing, found)
    proof sieve_model.used_records_are_kept(records, count + 1, records.size)
    spec at = sieve_model.used_to(records, count).size - 1
    if sieve.pass(start + record_size, found, proof_only(records), proof_only(count))
        is some(damage) {
      timeline.resume(damage, found.record, proof_only(used), proof_only(at))
    }

    start = found.offset
    spec count += 1
  }

  proof scan.records_are_found_in_turn(trace, start + scan.min_spacing, none)
  last_damage = sieve.finish(start + record_size, trace.size, proof_only(records))
  timeline.finish(last_damage, proof_only(used))
  take timeline.rows
}

spec fn is_sound(rows: [Row]) -> Bool {
  faults_are_unknown(rows) and every i in 1..rows.size { may_follow(rows[i - 1], rows[i]) }
}

spec fn faults_are_unknown(rows: [Row]) -> Bool {
  every row in rows {
    if row.cause is :fault(_) { row.occupancy is none }
  }
}

// Only a snapshot ends an unknown stretch.
spec fn may_follow(earlier: Row, later: Row) -> Bool {
  runs_forward(earlier.point.time, later.point.time)
    and (earlier.occupancy is not none or later.occupancy is none or later.cause is :snapshot)
}

// Time doesn't go back, and once it's uncertain it stays so.
spec fn runs_forward(earlier: Time, later: Time) -> Bool {
  earlier.ms <= later.ms and (later.is_uncertain or not earlier.is_uncertain)
}

// `time` and `known` are as of the latest record that was used.
type Timeline { rows: List<Row>, latest: Record, time: Time, known: Known? }
  claim is_sound(@rows)
  claim if @rows.last() is some(row) {
    runs_forward(row.point.time, @time) and row.occupancy == @known?.occupancy
  }
  claim if @known is some(known) {
    1 <= known.settled_rows <= @rows.size
      and runs_forward(@rows[known.settled_rows - 1].point.time, known.snapshot.time)
      and runs_forward(known.snapshot.time, @time)
  }

// The occupancy, and the last snapshot, which it rests on. The rows up to that one are settled.
type Known { occupancy: Occupancy, snapshot: Point, settled_rows: Size }

// Whether this is the timeline as of the record `at`.
spec fn Timeline.is_at(self, used: [Used], at: Int) -> Bool {
  timeline_model.is_point_at(@point(), used, at)
    and @latest == used[at].record
    and timeline_model.are_lines(@rows, timeline_model.lines_to(used, at), used)
    and @known?.occupancy == timeline_model.occupancy_at(used, at)
    and if @known is some(known) {
      timeline_model.is_point_at(known.snapshot, used, timeline_model.snapshot_for(used, at))
        and known.settled_rows
          == timeline_model.lines_to(used, timeline_model.snapshot_for(used, at)).size
    }
}

fn Timeline.begin(first: Found, used: ProofOnly<List<Used>>) -> Timeline {
  proved require used.first()?.record == first.record
  proved require used[0].damage_before == sieve_model.unreadable_before([first], 0)
  claim result.is_at(used, 0)

  time = Time { ms: 0, is_uncertain: false }
  var timeline = Timeline { rows: [], latest: first.record, time, known: none }
  if first.offset > 0 { timeline.lose_track(:unreadable(0, first.offset)) }
  if first.record.event is :change(_, _) { timeline.remark(:no_snapshot_yet) }
  timeline.apply_latest()
  timeline
}

// Goes on from the latest record, past any damage, to the next that's used.
fn Timeline.resume(
  edit self,
  damage: [Fault],
  next: Record,
  used: ProofOnly<List<Used>>,
  at: ProofOnly<Int>,
) {
  proved require @is_at(used, at), used.get(at + 1)?.record == next
  proved require used[at + 1].damage_before == damage
  claim @is_at(used, at + 1) by { cases damage.size == 0 }

  proof timeline_model.settled_lines_stay(used, at)
  @mark(damage)
  prove timeline_model.are_lines(
    @rows,
    timeline_model.lines_to(used, at) + timeline_model.damage_lines(at, damage),
    used,
  )
  @add(next)
}

// Takes the damage after the last record used.
fn Timeline.finish(edit self, damage: [Fault], used: ProofOnly<List<Used>>) {
  proved require @is_at(used, used.size - 1)
  claim timeline_model.are_lines(@rows, timeline_model.lines_of(used, damage), used)

  @remark(:last_record)
  @mark(damage)
}

fn Timeline.mark(edit self, damage: [Fault]) {
  claim @rows
    == old @rows
      + damage.map(fault => Row { point: @point(), occupancy: none, cause: :fault(fault) })
  claim @known == if damage.size == 0 { old @known } else { none }
  claim @latest == old @latest and @time == old @time

  for fault in damage { @lose_track(fault) }
}

fn Timeline.add(edit self, next: Record) {
  spec gap = continuity.break_between(old @latest, next)

  // After a break, the rows so far stand, and all is unknown from the record before it.
  claim if gap is not none {
    @rows.size > (old @rows).size
      and @rows[..(old @rows).size] == old @rows
      and @rows[(old @rows).size].point == (old self).point()
      and @rows[(old @rows).size].occupancy is none
  }

  // A snapshot is always shown. A change is only shown if nothing was unknown or lost before it.
  claim @known?.occupancy == match next.event {
    :snapshot(reported) => reported
    :change(block, state) => if gap is none
        and old @known is some(known)
        and known.occupancy.state(block) != state {
      known.occupancy.changed(block, state)
    } else {
      none
    }
  }

  claim @latest == next
  claim @time.ms == old @time.ms + continuity.elapsed_ms(old @latest, next)
  claim @time.is_uncertain
    == (old @time.is_uncertain or (gap is some(found) and found.loses_time()))

  // Faults come before the time moves on, so that they're dated from the last trustworthy record.
  if continuity.break_between(@latest, next) is some(found) {
    @lose_track(:broken(found))
    if found.loses_time() { @time.is_uncertain = true }
  } else if @known is some(known) and contradicts(next.event, known.occupancy) {
    @retract_to(known, next.sequence)
  }

  elapsed = continuity.elapsed_ms(@latest, next)
  @time.ms = @time.ms.checked_add(elapsed) else panic("a trace covers under 292 million years")
  @latest = next
  @apply_latest()
}

// Whether the event shows that some change was never recorded.
fn contradicts(event: Event, occupancy: Occupancy) -> Bool {
  match event {
    :snapshot(reported) => reported != occupancy
    :change(block, state) => occupancy.state(block) == state
  }
}

// An unrecorded change could have come at any time since the last snapshot, so no row since then
// can be trusted.
fn Timeline.retract_to(edit self, known: Known, contradicted_by: u32) {
  proved require @known == known

  @known = none
  @rows.truncate(known.settled_rows)
  cause = Cause.fault(:contradicted(contradicted_by))
  @rows.push(Row { point: known.snapshot, occupancy: none, cause })
}

fn Timeline.apply_latest(edit self) {
  proved require if @known is some(known) { not contradicts(@latest.event, known.occupancy) }

  point = @point()
  match @latest.event {
    :snapshot(occupancy) => {
      if @known is none { @rows.push(Row { point, occupancy, cause: :snapshot }) }
      @known = Known { occupancy, snapshot: point, settled_rows: @rows.size }
    }
    :change(block, state) => if edit @known is some(known) {
      known.occupancy = known.occupancy.changed(block, state)
      @rows.push(Row { point, occupancy: known.occupancy, cause: :change(block, state) })
    }
  }
}

fn Timeline.lose_track(edit self, fault: Fault) {
  @rows.push(Row { point: @point(), occupancy: none, cause: :fault(fault) })
  @known = none
}

// Adds a row that changes nothing.
fn Timeline.remark(edit self, cause: Cause) {
  proved require cause is :no_snapshot_yet | :last_record

  @rows.push(Row { point: @point(), occupancy: @known?.occupancy, cause })
}

fn Timeline.point(self) -> Point {
  Point { time: @time, sequence: @latest.sequence, block_count: @latest.block_count }
}
