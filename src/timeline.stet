// Works out what's known about the track at each moment of a trace.
import ./continuity { Break }
import ./record { Event, Record, record_size }
import ./scan
import ./track { Block, BlockCount, Occupancy, State }

// Measured from the first intact record.
pub data Time { ms: Int, is_uncertain: Bool }

// Where one record stands in the timeline.
pub data Point { time: Time, sequence: u32, block_count: BlockCount }

// A row holds from its own point until the next row's. Its occupancy is none if that's unknown.
pub data Row { point: Point, occupancy: Occupancy?, cause: Cause }

pub type Cause =
  | snapshot
  | change(block: Block, state: State)
  | no_snapshot_yet
  | last_record
  | fault(Fault)

pub type Fault =
  | unreadable(offset: Size, size: Size)
  | cut_off(offset: Size)
  | broken(Break)
  | contradicted(sequence: u32)  // That record doesn't fit the ones before it.

// Returns none if the trace has no intact record.
pub fn rows_of(trace: [u8]) -> List<Row>? {
  first = try scan.next_record(trace, 0)
  var timeline = Timeline.before(first.record)
  if first.offset > 0 { timeline.lose_track(:unreadable(0, first.offset)) }
  if first.record.event is :change(_, _) { timeline.add_row(:no_snapshot_yet) }
  timeline.apply_latest()

  // Each search starts inside the last record. If that lost its last byte, it may have been
  // completed by an equal byte of the next one, and then the two overlap.
  var start = first.offset
  while scan.next_record(trace, start + 1) is some(found) {
    skipped = found.offset - (start + record_size)
    if skipped > 0 {
      timeline.lose_track(:unreadable(start + record_size, skipped))
    }

    timeline.add(found.record)
    start = found.offset
  }

  timeline.add_row(:last_record)
  end = start + record_size
  leftover = trace.size - end
  if leftover >= record_size {
    timeline.lose_track(:unreadable(end, leftover))
  } else if leftover > 0 {
    timeline.lose_track(:cut_off(end))
  }

  take timeline.rows
}

// `time` and `known` are as of the latest record.
type Timeline { rows: List<Row>, latest: Record, time: Time, known: Known? }

// The occupancy, and the last snapshot, which it rests on. The rows up to that one are settled.
type Known { occupancy: Occupancy, snapshot: Point, settled_rows: Size }

// Starts at the first record, whose event has still to be applied.
fn Timeline.before(first: Record) -> Timeline {
  Timeline { rows: [], latest: first, time: Time { ms: 0, is_uncertain: false }, known: none }
}

fn Timeline.add(edit self, next: Record) {
  // Faults come before the time moves on, so that they're dated from the last trustworthy record.
  if continuity.break_between(@latest, next) is some(found) {
    @lose_track(:broken(found))
    if found.loses_time() { @time.is_uncertain = true }
  } else if @known is some(known) and contradicts(next.event, known.occupancy) {
    @retract_to(known, next.sequence)
  }

  @time.ms += continuity.elapsed_ms(@latest, next)
  @latest = next
  @apply_latest()
}

// Whether the event shows that some change was never recorded.
fn contradicts(event: Event, occupancy: Occupancy) -> Bool {
  match event {
    :snapshot(reported) => reported != occupancy
    :change(block, state) => occupancy.state(block) == state
  }
}

// An unrecorded change could have come at any time since the last snapshot, so no row since then
// can be trusted.
fn Timeline.retract_to(edit self, known: Known, contradicted_by: u32) {
  @known = none
  @rows.truncate(known.settled_rows)
  cause = Cause.fault(:contradicted(contradicted_by))
  @rows.push(Row { point: known.snapshot, occupancy: none, cause })
}

fn Timeline.apply_latest(edit self) {
  match @latest.event {
    :snapshot(occupancy) => {
      if @known is none {
        @rows.push(Row { point: @point(), occupancy, cause: :snapshot })
      }

      @known = Known { occupancy, snapshot: @point(), settled_rows: @rows.size }
    }
    :change(block, state) => if edit @known is some(known) {
      known.occupancy = known.occupancy.changed(block, state)
      @add_row(:change(block, state))
    }
  }
}

fn Timeline.lose_track(edit self, fault: Fault) {
  @known = none
  @add_row(:fault(fault))
}

fn Timeline.add_row(edit self, cause: Cause) {
  @rows.push(Row { point: @point(), occupancy: @known?.occupancy, cause })
}

fn Timeline.point(self) -> Point {
  Point { time: @time, sequence: @latest.sequence, block_count: @latest.block_count }
}
