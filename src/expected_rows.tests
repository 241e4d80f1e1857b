// A slow model of the rows that a simulated ride should give. It works from the spec and the ride's
// true clock, and not from the records. It's written apart from timeline.stet and from the proofs'
// model on purpose, so that one slip can't change them both.
import ./record { Event }
import ./simulator { Arrival, Fact, Ride }
import ./timeline { Point, Time }

// What a technician reads from a row. The continuity tests tell one kind of break from another.
pub data Reading { point: Point, bits: u64?, reason: Reason }

pub type Reason =
  | event(Event)
  | no_snapshot_yet
  | last_record
  | unreadable(offset: Int, size: Int)
  | stale(offset: Int, count: Int)
  | cut_off(offset: Int)
  | broken
  | contradicted(sequence: u32)

// Whether the counters leave just one length that the time between the records could have had.
fn has_one_length(earlier: Fact, later: Fact) -> Bool {
  steps = later.number - earlier.number
  if later.boot != earlier.boot or later.block_count != earlier.block_count { return false }
  least_ms = (later.ms - earlier.ms).floor_mod(65_536)
  steps > 0 and least_ms <= steps * 2000 < least_ms + 65_536
}

fn unknown(point: Point, reason: Reason) -> Reading { Reading { point, bits: none, reason } }

// Whether nothing as new from its boot came before it.
fn is_news(intact: [Arrival], index: Int) -> Bool {
  fact = intact[index].fact
  intact[..index].all(
    earlier => earlier.fact.boot != fact.boot or earlier.fact.number < fact.number
  )
}

// What lies between the first of these and the offset `until`, given that the rest are stale.
fn damage_in(arrivals: [Arrival], until: Int) -> List<Reason> {
  var damage = List<Reason>(), run = 0
  for index, arrival in arrivals {
    end = arrival.start + 24
    gap = (arrivals.get(index + 1)?.start else until) - end
    if index > 0 { run += 1 }
    if run > 0 and (gap > 0 or index == arrivals.size - 1) {
      damage.push(:stale(arrivals[index + 1 - run].start, run))
      run = 0
    }

    if gap > 0 { damage.push(:unreadable(end, gap)) }
  }

  damage
}

// The indexes of the intact records that should be used.
fn used_indexes(intact: [Arrival]) -> List<Int> {
  List.filled_by(intact.size, index => index).filter(index => is_news(intact, index))
}

pub fn used_facts(ride: Ride) -> List<Fact> {
  intact = ride.intact_in(ride.trace)
  used_indexes(intact).map(index => intact[index].fact)
}

// A record that's used, at its place in the timeline.
data Entry {
  fact: Fact,
  time: Time,
  faults: List<Reason> = [],    // Between it and the record used before
  follows_known: Bool = false,  // The blocks were known at that record, and there's no fault since.
}

fn Entry.point(self) -> Point {
  Point { time: @time, sequence: @fact.sequence, block_count: @fact.block_count }
}

fn Entry.is_snapshot(self) -> Bool { @fact.event is :snapshot(_) }
fn Entry.contradicts(self) -> Bool { @follows_known and @fact.shows_unrecorded_change }
fn Entry.carries_on(self) -> Bool { @follows_known and not @fact.shows_unrecorded_change }
fn Entry.is_known(self) -> Bool { @is_snapshot() or @carries_on() }

// The entry of the next record that's used, given the damage before it.
fn Entry.next(self, damage: [Reason], fact: Fact) -> Entry {
  is_timed = has_one_length(@fact, fact)
  passed_ms = if fact.boot == @fact.boot { fact.ms - @fact.ms } else { fact.ms }
  time = Time {
    ms: @time.ms + passed_ms.floor_mod(65_536),
    is_uncertain: @time.is_uncertain or not is_timed,
  }

  var faults = copy damage
  if fact.number != @fact.number + 1 or not is_timed { faults.push(:broken) }
  Entry { fact, time, faults, follows_known: @is_known() and faults.is_empty() }
}

fn entries_of(intact: [Arrival], used: [Int]) -> List<Entry> {
  var entries: List<Entry> = [
    Entry { fact: intact[0].fact, time: Time { ms: 0, is_uncertain: false } },
  ]
  for at in 1..used.size {
    arrival = intact[used[at]]
    damage = damage_in(intact[used[at - 1]..used[at]], arrival.start)
    entries.push(entries[at - 1].next(damage, arrival.fact))
  }

  entries
}

// Only a controller that breaks its promise can make an unmarked time wrong.
fn expect_true_times(ride: Ride, entries: [Entry]) {
  if ride.has_stalled { return }
  for entry in entries {
    expect entry.time.is_uncertain or entry.time.ms == entry.fact.ms - entries[0].fact.ms
  }
}

// The first record starts at the offset `start`.
fn opening_readings(first: Entry, start: Int) -> List<Reading> {
  var opening = List<Reading>()
  if start > 0 { opening.push(unknown(first.point(), :unreadable(0, start))) }
  if not first.is_snapshot() { opening.push(unknown(first.point(), :no_snapshot_yet)) }
  opening
}

// A fault is dated from the record before it, but a contradiction from the snapshot before it.
fn fault_readings(entries: [Entry], at: Int) -> List<Reading> {
  entry = entries[at]
  if not entry.contradicts() {
    return entry.faults.map(reason => unknown(entries[at - 1].point(), reason))
  }

  doubted = entries[..at].last_where(earlier => earlier.is_snapshot())
    else panic("the blocks are only known after a snapshot")
  [unknown(doubted.point(), :contradicted(entry.fact.sequence))]
}

// A snapshot gets a row unless it only repeats what's known. A change gets one while the blocks are
// known, unless the run of changes that it's in ends with a contradiction.
fn has_own_row(entries: [Entry], at: Int) -> Bool {
  if entries[at].is_snapshot() { return not entries[at].carries_on() }
  run_end = entries[at + 1..].first_where(later => later.is_snapshot() or not later.carries_on())
  entries[at].carries_on() and not (run_end is some(end) and end.contradicts())
}

// Takes the damage after the last record used, in a file that's `file_size` bytes long.
fn closing_readings(last: Entry, damage: [Reason], file_size: Int) -> List<Reading> {
  bits: u64? = if last.is_known() { last.fact.bits } else { none }
  faults = damage.map(reason => unknown(last.point(), match reason {
    :unreadable(offset, size) if size < 24 and offset + size == file_size => :cut_off(offset)
    else => reason
  }))

  [Reading { point: last.point(), bits, reason: :last_record }] + faults
}

// Takes the ride's trace, or any beginning of it.
pub fn expected_readings(ride: Ride, trace: [u8]) -> List<Reading> {
  intact = ride.intact_in(trace)
  if intact.is_empty() { return [] }
  used = used_indexes(intact)
  entries = entries_of(intact, used)
  expect_true_times(ride, entries)

  var expected = opening_readings(entries[0], intact[0].start)
  for at, entry in entries {
    expected.append(fault_readings(entries, at))
    if has_own_row(entries, at) {
      expected.push(Reading {
        point: entry.point(),
        bits: entry.fact.bits,
        reason: :event(entry.fact.event),
      })
    }
  }

  last = used.size - 1
  expected
    + closing_readings(entries[last], damage_in(intact[used[last]..], trace.size), trace.size)
}
