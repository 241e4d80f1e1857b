// A slow model of the rows that a simulated ride should give. It works from the spec and the ride's
// true clock, and not from the records. It's written apart from timeline.stet and from the proofs'
// model on purpose, so that one slip can't change them both.
import ./record { Event }
import ./simulator { Arrival, Fact, Ride }
import ./timeline { Point, Time }

// What a technician reads from a row. The continuity tests tell one kind of break from another.
pub data Reading { point: Point, bits: u64?, reason: Reason }

pub type Reason =
  | event(Event)
  | no_snapshot_yet
  | last_record
  | unreadable(offset: Int, size: Int)
  | stale(offset: Int, count: Int)
  | cut_off(offset: Int)
  | broken
  | contradicted(sequence: u32)

// Whether the counters leave just one length that the time between the records could have had.
fn has_one_length(earlier: Fact, later: Fact) -> Bool {
  steps = later.number - earlier.number
  if later.boot != earlier.boot or later.block_count != earlier.block_count { return false }
  least_ms = (later.ms - earlier.ms).floor_mod(65_536)
  steps > 0 and least_ms <= steps * 2000 < least_ms + 65_536
}

fn unknown(point: Point, reason: Reason) -> Reading { Reading { point, bits: none, reason } }

// Whether nothing as new from its boot came before it.
fn is_news(intact: [Arrival], index: Int) -> Bool {
  fact = intact[index].fact
  intact[..index].all(
    earlier => earlier.fact.boot != fact.boot or earlier.fact.number < fact.number
  )
}

// What lies between the first of these and the offset `until`, given that the rest are stale.
fn damage_in(arrivals: [Arrival], until: Int) -> List<Reason> {
  var damage = List<Reason>(), run = 0
  for index, arrival in arrivals {
    end = arrival.start + 24
    gap = (arrivals.get(index + 1)?.start else until) - end
    if index > 0 { run += 1 }
    if run > 0 and (gap > 0 or index == arrivals.size - 1) {
      damage.push(:stale(arrivals[index + 1 - run].start, run))
      run = 0
    }

    if gap > 0 { damage.push(:unreadable(end, gap)) }
  }

  damage
}

pub fn expected_readings(ride: Ride, trace: [u8]) -> List<Reading> {
  intact = ride.arrivals.filter(arrival => arrival.is_intact_in(trace))
  first = intact.first() else return []
  var expected = List<Reading>(), time = Time { ms: 0, is_uncertain: false }
  var point = Point { time, sequence: first.fact.sequence, block_count: first.fact.block_count }
  if first.start > 0 { expected.push(unknown(point, :unreadable(0, first.start))) }
  if first.fact.event is not :snapshot(_) { expected.push(unknown(point, :no_snapshot_yet)) }

  // While the blocks are known: the latest snapshot, and the rows since, which may be taken back.
  var snapshot: Point? = none, pending = List<Reading>()
  var last_used = 0
  for index, arrival in intact {
    if not is_news(intact, index) { continue }
    fact = arrival.fact
    if index > 0 {
      earlier = intact[last_used].fact
      var faults =
        damage_in(intact[last_used..index], arrival.start).map(reason => unknown(point, reason))
      if fact.number != earlier.number + 1 or not has_one_length(earlier, fact) {
        faults.push(unknown(point, :broken))
      }

      if faults.is_empty() and fact.shows_unrecorded_change and snapshot is some(doubted) {
        pending.clear()
        faults.push(unknown(doubted, :contradicted(fact.sequence)))
      }

      if not faults.is_empty() { snapshot = none }
      if snapshot is none or fact.event is :snapshot(_) {
        expected.append(replace(edit pending, []) + faults)
      }

      if not has_one_length(earlier, fact) { time.is_uncertain = true }
      time.ms += (if fact.boot == earlier.boot { fact.ms - earlier.ms } else { fact.ms }).floor_mod(
        65_536
      )
    }

    // Only a controller that breaks its promise can make an unmarked time wrong.
    if not time.is_uncertain and not ride.has_stalled { expect time.ms == fact.ms - first.fact.ms }

    last_used = index
    point = Point { time, sequence: fact.sequence, block_count: fact.block_count }
    reading = Reading { point, bits: fact.bits, reason: :event(fact.event) }
    if fact.event is :snapshot(_) {
      if snapshot is none { expected.push(reading) }
      snapshot = point
    } else if snapshot is not none {
      pending.push(reading)
    }
  }

  last = intact[last_used]
  expected.append(pending)
  expected.push(Reading { point, bits: snapshot.map(_ => last.fact.bits), reason: :last_record })
  for reason in damage_in(intact[last_used..], trace.size) {
    expected.push(unknown(point, match reason {
      :unreadable(offset, size) if size < 24 and offset + size == trace.size => :cut_off(offset)
      else => reason
    }))
  }

  expected
}

// The truth about each record that should be used.
pub fn used_facts(ride: Ride) -> List<Fact> {
  intact = ride.arrivals.filter(arrival => arrival.is_intact_in(ride.trace))
  var used = List<Fact>()
  for index, arrival in intact {
    if is_news(intact, index) { used.push(arrival.fact) }
  }

  used
}
