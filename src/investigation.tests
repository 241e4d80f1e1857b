// Runs a made-up ride, spoils its trace, and compares the timeline with what really happened. The
// expected rows come from the spec and the ride's true clock, and not from the records.
import ./clock
import ./focus { Focus }
import ./record { Event }
import ./report
import ./simulator { Arrival, Fact, Ride, Step, ride_of }
import ./timeline { Point, Time }
import ./track { BlockCount }

// What a technician reads from a row. The continuity tests tell one kind of break from another.
data Reading { point: Point, bits: u64?, reason: Reason }

type Reason =
  | event(Event)
  | no_snapshot_yet
  | last_record
  | unreadable(offset: Int, size: Int)
  | stale(offset: Int, count: Int)
  | cut_off(offset: Int)
  | broken
  | contradicted(sequence: u32)

fn readings(trace: [u8]) -> List<Reading> {
  rows = timeline.rows_of(trace) else return []
  for i in 1..rows.size { expect rows[i - 1].point.time.ms <= rows[i].point.time.ms }
  rows.map(row => Reading {
    point: row.point,
    bits: row.occupancy?.bits,
    reason: match row.cause {
      :snapshot => :event(:snapshot(row.occupancy else panic("a snapshot is known")))
      :change(block, state) => :event(:change(block, state))
      :no_snapshot_yet => :no_snapshot_yet
      :last_record => :last_record
      :fault(:unreadable(offset, size)) => :unreadable(offset, size)
      :fault(:stale(offset, count)) => :stale(offset, count)
      :fault(:cut_off(offset)) => :cut_off(offset)
      :fault(:broken(_)) => :broken
      :fault(:contradicted(sequence)) => :contradicted(sequence)
    },
  })
}

// Whether the counters leave just one length that the time between the records could have had.
fn has_one_length(earlier: Fact, later: Fact) -> Bool {
  steps = later.number - earlier.number
  if later.boot != earlier.boot or later.block_count != earlier.block_count { return false }
  least_ms = (later.ms - earlier.ms).floor_mod(65_536)
  steps > 0 and least_ms <= steps * 2000 < least_ms + 65_536
}

fn unknown(point: Point, reason: Reason) -> Reading { Reading { point, bits: none, reason } }

// Whether nothing as new from its boot came before it.
fn is_news(intact: [Arrival], index: Int) -> Bool {
  fact = intact[index].fact
  intact[..index].all(
    earlier => earlier.fact.boot != fact.boot or earlier.fact.number < fact.number
  )
}

// What lies between the first of these and the offset `until`, given that the rest are stale.
fn damage_in(arrivals: [Arrival], until: Int) -> List<Reason> {
  var damage = List<Reason>(), run = 0
  for index, arrival in arrivals {
    end = arrival.start + 24
    gap = (arrivals.get(index + 1)?.start else until) - end
    if index > 0 { run += 1 }
    if run > 0 and (gap > 0 or index == arrivals.size - 1) {
      damage.push(:stale(arrivals[index + 1 - run].start, run))
      run = 0
    }

    if gap > 0 { damage.push(:unreadable(end, gap)) }
  }

  damage
}

fn expected_readings(ride: Ride, trace: [u8]) -> List<Reading> {
  intact = ride.arrivals.filter(arrival => arrival.is_intact_in(trace))
  first = intact.first() else return []
  var expected = List<Reading>(), time = Time { ms: 0, is_uncertain: false }
  var point = Point { time, sequence: first.fact.sequence, block_count: first.fact.block_count }
  if first.start > 0 { expected.push(unknown(point, :unreadable(0, first.start))) }
  if first.fact.event is not :snapshot(_) { expected.push(unknown(point, :no_snapshot_yet)) }

  // While the blocks are known: the latest snapshot, and the rows since, which may be taken back.
  var snapshot: Point? = none, pending = List<Reading>()
  var last_used = 0
  for index, arrival in intact {
    if not is_news(intact, index) { continue }
    fact = arrival.fact
    if index > 0 {
      earlier = intact[last_used].fact
      var faults =
        damage_in(intact[last_used..index], arrival.start).map(reason => unknown(point, reason))
      if fact.number != earlier.number + 1 or not has_one_length(earlier, fact) {
        faults.push(unknown(point, :broken))
      }

      if faults.is_empty() and fact.shows_unrecorded_change and snapshot is some(doubted) {
        pending.clear()
        faults.push(unknown(doubted, :contradicted(fact.sequence)))
      }

      if not faults.is_empty() { snapshot = none }
      if snapshot is none or fact.event is :snapshot(_) {
        expected.append(replace(edit pending, []) + faults)
      }

      if not has_one_length(earlier, fact) { time.is_uncertain = true }
      time.ms += (if fact.boot == earlier.boot { fact.ms - earlier.ms } else { fact.ms }).floor_mod(
        65_536
      )
    }

    // Only a controller that breaks its promise can make an unmarked time wrong.
    if not time.is_uncertain and not ride.has_stalled { expect time.ms == fact.ms - first.fact.ms }

    last_used = index
    point = Point { time, sequence: fact.sequence, block_count: fact.block_count }
    reading = Reading { point, bits: fact.bits, reason: :event(fact.event) }
    if fact.event is :snapshot(_) {
      if snapshot is none { expected.push(reading) }
      snapshot = point
    } else if snapshot is not none {
      pending.push(reading)
    }
  }

  last = intact[last_used]
  expected.append(pending)
  expected.push(Reading { point, bits: snapshot.map(_ => last.fact.bits), reason: :last_record })
  for reason in damage_in(intact[last_used..], trace.size) {
    expected.push(unknown(point, match reason {
      :unreadable(offset, size) if size < 24 and offset + size == trace.size => :cut_off(offset)
      else => reason
    }))
  }

  expected
}

test "the timeline shows what happened, or else unknown" (
  steps: List<Step>,
  blocks: BlockCount,
  counter: u16,
) {
  ride = ride_of(steps, blocks, counter)
  expect readings(ride.trace) == expected_readings(ride, ride.trace)
}

test "a file cut anywhere shows all that came before" (
  steps: List<Step>,
  blocks: BlockCount,
  counter: u16,
  cut: u32,
) {
  ride = ride_of(steps, blocks, counter)
  before_cut = ride.trace[..Int(cut) % (ride.trace.size + 1)]
  expect readings(before_cut) == expected_readings(ride, before_cut)
}

fn Ride.used(self) -> List<Fact> {
  intact = @arrivals.filter(arrival => arrival.is_intact_in(@trace))
  var used = List<Fact>()
  for index, arrival in intact {
    if is_news(intact, index) { used.push(arrival.fact) }
  }

  used
}

// The point's time counts from when the ride's clock showed `zero`.
fn has_true_time(point: Point, used: [Fact], zero: Int) -> Bool {
  used.any(fact => fact.sequence == point.sequence and fact.clock_ms() == zero + point.time.ms)
}

test "an unmarked clock time is what the ride's own clock showed" (
  steps: List<Step>,
  blocks: BlockCount,
  counter: u16,
) {
  // A stall breaks the controller's promise, and can hide a rollover with no sign.
  ride = ride_of(steps.filter(step => step is not :stall(_)), blocks, counter)
  var rows = timeline.rows_of(ride.trace) else return
  used = ride.used()
  clock.set(edit rows, used[used.size - 1].clock_ms())
  for row in rows {
    expect row.point.time.is_uncertain or has_true_time(row.point, used, 0)
  }
}

test "a row that doubts some times points at those that are wrong" (
  steps: List<Step>,
  blocks: BlockCount,
  has_clock: Bool,
) {
  ride = ride_of(steps.filter(step => step is not :stall(_)), blocks, 0)
  var rows = timeline.rows_of(ride.trace) else return
  used = ride.used()
  ends_at: Size? = if has_clock { used[used.size - 1].clock_ms() } else { none }
  if ends_at is some(ms) { clock.set(edit rows, ms) }
  zero = if has_clock { 0 } else { used[0].clock_ms() }

  var page = List<u8>()
  report.write(rows, Focus {}, :timeline, ends_at, piece => page.extend(piece))
  lines = page.utf8_lossy().lines()[2..].filter(line => line.contains(":")).map(line => "{line}")
  expect lines.size == rows.size
  for at, row in rows {
    expect has_true_time(row.point, used, zero)
      or lines[..at].any(above => above.ends_with("later times are uncertain"))
      or lines[at..].any(below => below.ends_with("especially earlier ones"))
  }
}

// Each time builds on the one before, so a slip in any would show in the last.
fn last_point(records: [List<u8>]) -> Point? {
  readings(records.join([])).first_where(reading => reading.reason is :last_record)?.point
}

test "a record that comes again changes no time" (steps: List<Step>, original: u16, delay: u16) {
  var records =
    ride_of([:intact(0, :take_snapshot)] + steps, 4, 0).arrivals.map(arrival => arrival.fact.bytes)
  expected = last_point(records)
  from = Int(original) % records.size
  records.insert(from + 1 + Int(delay) % (records.size - from), records[from])
  expect last_point(records) == expected
}

// Random steps seldom line two faults up, so this tries every order of a few.
const menu: List<Step> = [
  :intact(700, :take_snapshot),
  :intact(2000, :toggle(64)),
  :single(300, :toggle(33), :lost),
  :single(300, :take_snapshot, :flipped(6, 1)),
  :single(300, :toggle(2), :shortened(23)),
  :outage(33, 1990),
  :stray(2000, 'R'),
  :echo(1),
  :echo(3),
  :unrecorded(64),
  :stall(2001),
  :restart(70_000 + 50_000, 4_294_967_292, 64),
  :resize(33),
]

test "any three things in a row" {
  before: List<Step> = [:intact(0, :take_snapshot), :intact(900, :toggle(40))]
  after: List<Step> = [:intact(5, :toggle(1)), :intact(5, :take_snapshot), :intact(5, :toggle(64))]
  ride = ride_of(before + [each(menu), each(menu), each(menu)] + after, 64, 64_000)
  expect readings(ride.trace) == expected_readings(ride, ride.trace)
}
