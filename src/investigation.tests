// Compares the timeline of a simulated ride with what really happened on it.
import ./clock
import ./expected_rows { Reading, expected_readings, used_facts }
import ./page
import ./request { Request }
import ./simulator { Fact, Step, ride_of }
import ./timeline { Point, Row }
import ./track { BlockCount }

fn readings(trace: [u8]) -> List<Reading> {
  rows = timeline.rows_of(trace) else return []
  for i in 1..rows.size { expect rows[i - 1].point.time.ms <= rows[i].point.time.ms }
  rows.map(row => Reading {
    point: row.point,
    bits: row.occupancy?.bits,
    reason: match row.cause {
      :snapshot => :event(:snapshot(row.occupancy else panic("a snapshot is known")))
      :change(block, state) => :event(:change(block, state))
      :no_snapshot_yet => :no_snapshot_yet
      :last_record => :last_record
      :fault(:unreadable(offset, size)) => :unreadable(offset, size)
      :fault(:stale(offset, count)) => :stale(offset, count)
      :fault(:cut_off(offset)) => :cut_off(offset)
      :fault(:broken(_)) => :broken
      :fault(:contradicted(sequence)) => :contradicted(sequence)
    },
  })
}

test "the timeline shows what happened, or else unknown" (
  steps: List<Step>,
  blocks: BlockCount,
  counter: u16,
) {
  ride = ride_of(steps, blocks, counter)
  expect readings(ride.trace) == expected_readings(ride, ride.trace)
}

test "a file cut anywhere shows all that came before" (
  steps: List<Step>,
  blocks: BlockCount,
  counter: u16,
  cut: u32,
) {
  ride = ride_of(steps, blocks, counter)
  before_cut = ride.trace[..Int(cut) % (ride.trace.size + 1)]
  expect readings(before_cut) == expected_readings(ride, before_cut)
}

// A ride's rows, and the truth about them. Their times count from when its clock showed `zero`.
data TimedRide { rows: List<Row>, ends_at: Size?, used: List<Fact>, zero: Int }

// With `has_clock`, the clock is set to the true time of the last record used.
fn timed_ride(steps: [Step], blocks: BlockCount, counter: u16, has_clock: Bool) -> TimedRide? {
  // A stall breaks the controller's promise, and can hide a rollover with no sign.
  ride = ride_of(steps.filter(step => step is not :stall(_)), blocks, counter)
  var rows = try timeline.rows_of(ride.trace)
  used = used_facts(ride)
  if not has_clock {
    return TimedRide { rows, ends_at: none, used, zero: used[0].clock_ms() }
  }

  ends_at = used[used.size - 1].clock_ms()
  clock.set(edit rows, ends_at)
  TimedRide { rows, ends_at, used, zero: 0 }
}

fn TimedRide.has_true_time(self, point: Point) -> Bool {
  @used.any(fact => fact.sequence == point.sequence and fact.clock_ms() == @zero + point.time.ms)
}

test "an unmarked clock time is what the ride's own clock showed" (
  steps: List<Step>,
  blocks: BlockCount,
  counter: u16,
) {
  ride = timed_ride(steps, blocks, counter, has_clock: true) else return
  for row in ride.rows {
    expect row.point.time.is_uncertain or ride.has_true_time(row.point)
  }
}

test "a row that doubts some times points at those that are wrong" (
  steps: List<Step>,
  blocks: BlockCount,
  has_clock: Bool,
) {
  ride = timed_ride(steps, blocks, 0, has_clock) else return
  below_legend = page.printed_lines(ride.rows, Request { ends_at: ride.ends_at })[2..]
  lines = below_legend.filter(line => line.contains(":"))
  expect lines.size == ride.rows.size
  for at, row in ride.rows {
    expect ride.has_true_time(row.point)
      or lines[..at].any(above => above.ends_with("later times are uncertain"))
      or lines[at..].any(below => below.ends_with("especially earlier ones"))
  }
}

// Each time builds on the one before, so a slip in any would show in the last.
fn last_point(records: [List<u8>]) -> Point? {
  readings(records.join([])).first_where(reading => reading.reason is :last_record)?.point
}

test "a record that comes again changes no time" (steps: List<Step>, original: u16, delay: u16) {
  var records =
    ride_of([:intact(0, :take_snapshot)] + steps, 4).arrivals.map(arrival => arrival.fact.bytes)
  expected = last_point(records)
  from = Int(original) % records.size
  records.insert(from + 1 + Int(delay) % (records.size - from), records[from])
  expect last_point(records) == expected
}

// Random steps seldom line two faults up, so this tries every order of a few.
const menu: List<Step> = [
  :intact(700, :take_snapshot),
  :intact(2000, :toggle(64)),
  :single(300, :toggle(33), :lost),
  :single(300, :take_snapshot, :flipped(6, 1)),
  :single(300, :toggle(2), :shortened(23)),
  :outage(33, 1990),
  :stray(2000, 'R'),
  :echo(1),
  :echo(3),
  :unrecorded(64),
  :stall(2001),
  :restart(70_000 + 50_000, 4_294_967_292, 64),
  :resize(33),
]

test "any three things in a row" {
  before: List<Step> = [:intact(0, :take_snapshot), :intact(900, :toggle(40))]
  after: List<Step> = [:intact(5, :toggle(1)), :intact(5, :take_snapshot), :intact(5, :toggle(64))]
  ride = ride_of(before + [each(menu), each(menu), each(menu)] + after, 64, 64_000)
  expect readings(ride.trace) == expected_readings(ride, ride.trace)
}
