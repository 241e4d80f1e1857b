// Runs a made-up ride, and spoils its trace with every kind of fault. It keeps the truth about each
// record, for tests to compare with.
import ./controller { encode }
import ./record { Event, Record }
import ./track { Block, BlockCount, Occupancy }

pub type Pause = Int where 0 <= it <= 2000
pub type Stall = Int where 2000 < it < 65_536
pub type BytePosition = Int where 0 <= it < 24
pub type BitMask = u8 where it > 0
pub type BurstSize = Int where 1 <= it <= 80  // 33 records can hide a rollover.
pub type StraySize = Int where 1 <= it <= 5000

// A block that the ride doesn't have stands for one that it has.
pub type Action = take_snapshot | toggle(Block)

// What becomes of a record on its way to the file.
pub type Fate = kept | lost | flipped(BytePosition, BitMask) | shortened(BytePosition)

pub type Step =
  | single(Pause, Action, Fate)
  | intact(Pause, Action)  // Makes long unbroken runs likelier.
  | quiet(BurstSize)       // Snapshots, as far apart as they may be
  | outage(BurstSize, Pause)
  | stray(StraySize, u8)
  | echo(back: BurstSize)  // An earlier record arrives, again or late.
  | unrecorded(Block)      // A block changes, and the controller writes nothing.
  | stall(Stall)           // The controller is silent for longer than it promises.
  | restart(running_ms: u32, sequence: u32, BlockCount)
  | resize(BlockCount)

// The truth about one record.
pub data Fact {
  number: Int,  // How many the controller wrote before it
  boot: u16,
  ms: Int,  // Since the controller started
  sequence: u32,
  block_count: BlockCount,
  bits: u64,  // The occupancy, apart from changes that have gone unrecorded
  event: Event,
  shows_unrecorded_change: Bool,
  bytes: List<u8>,
}

// The controller starts once a year, and is off for most of it.
pub fn Fact.clock_ms(self) -> Int { Int(@boot) * (24h * 365).ms() + @ms }

// What's left of a record begins at `start` in the file.
pub data Arrival { fact: Fact, start: Int }

pub type Ride {
  block_count: BlockCount,
  sequence: u32,
  ms: Int,
  boot: u16 = 1,
  bits: u64 = 0,
  unrecorded: u64 = 0,  // The blocks that aren't as the records say
  pub readonly has_stalled: Bool = false,
  facts: List<Fact> = [],
  pub readonly arrivals: List<Arrival> = [],
  pub readonly trace: List<u8> = [],
}

// The records that are whole in the ride's trace, or in a beginning of it.
pub fn Ride.intact_in(self, trace: [u8]) -> List<Arrival> {
  @arrivals.filter(
    arrival => arrival.start <= trace.size
      and trace[arrival.start..].starts_with(arrival.fact.bytes)
  )
}

fn Ride.block_for(self, block: Block) -> Block { (block - 1) % @block_count + 1 }
fn Ride.bit_for(self, block: Block) -> u64 { u64(1) << (@block_for(block) - 1) }

fn Ride.write(edit self, pause: Pause, action: Action, fate: Fate) {
  @ms += pause
  @sequence +%= 1
  (event, reported): (Event, u64) = match action {
    :take_snapshot => (:snapshot(Occupancy { bits: @bits }), u64.max_value())
    :toggle(block) => {
      bit = @bit_for(block)
      @bits ^= bit
      (:change(@block_for(block), if @bits & bit == 0 { :clear } else { :occupied }), bit)
    }
  }

  shows_unrecorded_change = @unrecorded & reported != 0
  @unrecorded &= ~reported
  (boot, sequence, block_count) = (@boot, @sequence, @block_count)
  fact = Fact {
    number: @facts.size,
    boot,
    ms: @ms,
    sequence,
    block_count,
    bits: @bits ^ @unrecorded,
    event,
    shows_unrecorded_change,
    bytes: encode(Record { block_count, boot, counter: u16.wrap(@ms), sequence, event }),
  }

  @deliver(fact, fate)
  @facts.push(fact)
}

fn Ride.deliver(edit self, fact: Fact, fate: Fate) {
  var bytes = copy fact.bytes
  match fate {
    :kept => {}
    :lost => bytes.clear()
    :flipped(position, mask) => bytes[position] ^= mask
    :shortened(size) => bytes.truncate(size)
  }

  if not bytes.is_empty() { @arrivals.push(Arrival { fact, start: @trace.size }) }
  @trace.extend(bytes)
}

// Removing an occupied block is a change that no record tells.
fn Ride.resize(edit self, block_count: BlockCount) {
  kept = u64.max_value() >> (64 - block_count)
  @unrecorded ^= @bits & ~kept
  @bits &= kept
  @block_count = block_count
}

fn Ride.go(edit self, step: Step) {
  match step {
    :single(pause, action, fate) => @write(pause, action, fate)
    :intact(pause, action) => @write(pause, action, :kept)
    :quiet(size) => for _ in 0..size { @write(2000, :take_snapshot, :kept) }
    :outage(size, pause) => for _ in 0..size { @write(pause, :toggle(1), :lost) }
    :stray(size, byte) => @trace.grow_by(size, byte)
    :echo(back) => if @facts.get(max(@facts.size - back, 0)) is some(fact) { @deliver(fact, :kept) }
    :unrecorded(block) => {
      @bits ^= @bit_for(block)
      @unrecorded ^= @bit_for(block)
    }
    :stall(ms) => {
      @ms += ms
      @has_stalled = true
    }
    :restart(running_ms, sequence, block_count) => {
      (@boot, @ms, @sequence) = (@boot + 1, running_ms, sequence)
      @resize(block_count)
    }
    :resize(block_count) => @resize(block_count)
  }
}

// The sequence number rolls over early in the ride.
pub fn ride_of(steps: [Step], block_count: BlockCount, first_counter: u16 = 0) -> Ride {
  var ride = Ride { block_count, sequence: 4_294_967_290, ms: first_counter }
  for step in steps { ride.go(step) }
  ride
}
