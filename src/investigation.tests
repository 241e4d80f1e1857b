// Runs a made-up ride, spoils its trace, and compares the timeline with what really happened. The
// expected rows come from the spec and the ride's true clock, and not from the records.
import ./controller { change, encode, snapshot }
import ./timeline

type Pause = Int where 0 <= it <= 2000
type SmallBlock = Int where 1 <= it <= 4
type BytePosition = Int where 0 <= it < 24
type BitMask = u8 where it > 0
type BurstSize = Int where 1 <= it <= 80  // 33 records can hide a rollover.

type Action = take_snapshot | toggle(SmallBlock)

// What becomes of a record on its way to the file.
type Fate = kept | lost | flipped(BytePosition, BitMask) | shortened(BytePosition)

type Step =
  | single(Pause, Action, Fate)
  | intact(Pause, Action)  // Makes long unbroken runs likelier.
  | quiet(BurstSize)       // Snapshots, as far apart as they may be
  | outage(BurstSize, Pause)

// The truth about one record. It was written as `bytes`, and what's left of it begins at `start`.
data Fact { ms: Int, sequence: u32, bits: u64, is_snapshot: Bool, bytes: List<u8>, start: Int }

fn Fact.is_intact_in(self, trace: [u8]) -> Bool {
  @start <= trace.size and trace[@start..].starts_with(@bytes)
}

type Ride {
  sequence: u32,
  first_counter: u16,
  ms: Int = 0,
  bits: u64 = 0,
  facts: List<Fact> = [],
  trace: List<u8> = [],
}

fn Ride.write(edit self, pause: Pause, action: Action, fate: Fate) {
  @ms += pause
  @sequence +%= 1
  counter = u16.wrap(@ms + @first_counter)
  var bytes = match action {
    :take_snapshot => encode(snapshot(@sequence, counter, @bits))
    :toggle(block) => {
      bit = u64(1) << (block - 1)
      @bits ^= bit
      encode(change(@sequence, counter, block, if @bits & bit == 0 { :clear } else { :occupied }))
    }
  }

  is_snapshot = action is :take_snapshot
  @facts.push(Fact {
    ms: @ms,
    sequence: @sequence,
    bits: @bits,
    is_snapshot,
    bytes,
    start: @trace.size,
  })

  match fate {
    :kept => {}
    :lost => bytes.clear()
    :flipped(position, mask) => bytes[position] ^= mask
    :shortened(size) => bytes.truncate(size)
  }

  @trace.extend(bytes)
}

// The sequence number rolls over early in the ride.
fn ride_of(steps: [Step], first_counter: u16) -> Ride {
  var ride = Ride { sequence: 4_294_967_290, first_counter }
  for step in steps {
    match step {
      :single(pause, action, fate) => ride.write(pause, action, fate)
      :intact(pause, action) => ride.write(pause, action, :kept)
      :quiet(size) => for _ in 0..size { ride.write(2000, :take_snapshot, :kept) }
      :outage(size, pause) => for _ in 0..size { ride.write(pause, :toggle(1), :lost) }
    }
  }

  ride
}

// What a technician reads from a row. A time that's marked uncertain is none.
data Reading { sequence: u32, ms: Int?, bits: u64? }

fn readings(trace: [u8]) -> List<Reading> {
  rows = timeline.rows_of(trace) else return []
  for i in 1..rows.size { expect rows[i - 1].point.time.ms <= rows[i].point.time.ms }
  var found = rows.map(row => Reading {
    sequence: row.point.sequence,
    ms: if row.point.time.is_uncertain { none } else { row.point.time.ms },
    bits: row.occupancy?.bits,
  })

  found.dedup()
  found
}

fn expected_readings(facts: [Fact], trace: [u8]) -> List<Reading> {
  first = facts.find_where(fact => fact.is_intact_in(trace)) else return []
  var expected = List<Reading>(), is_known = false, is_certain = true, previous = first
  var reading = Reading { sequence: facts[first].sequence, ms: 0, bits: none }
  if facts[first].start > 0 or not facts[first].is_snapshot { expected.push(reading) }

  for index, fact in facts {
    if not fact.is_intact_in(trace) { continue }
    if index > previous + 1 {
      expected.push(Reading { ..reading, bits: none })
      is_known = false

      // Is there a second length for this gap that would leave the counter the same?
      really = fact.ms - facts[previous].ms
      if really >= 65_536 or really + 65_536 <= (index - previous) * 2000 { is_certain = false }
    }

    has_row = if fact.is_snapshot { not is_known } else { is_known }
    if fact.is_snapshot { is_known = true }
    reading = Reading {
      sequence: fact.sequence,
      ms: if is_certain { fact.ms - facts[first].ms } else { none },
      bits: if is_known { fact.bits } else { none },
    }

    if has_row { expected.push(reading) }
    previous = index
  }

  expected.push(reading)
  if trace.size > facts[previous].start + 24 { expected.push(Reading { ..reading, bits: none }) }
  expected.dedup()
  expected
}

test "the timeline shows what happened, or else unknown" (steps: List<Step>, counter: u16) {
  ride = ride_of(steps, counter)
  expect readings(ride.trace) == expected_readings(ride.facts, ride.trace)
}

test "a file cut anywhere shows all that came before" (steps: List<Step>, counter: u16, cut: u32) {
  ride = ride_of(steps, counter)
  before_cut = ride.trace[..Int(cut) % (ride.trace.size + 1)]
  expect readings(before_cut) == expected_readings(ride.facts, before_cut)
}
