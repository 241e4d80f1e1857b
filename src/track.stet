// The blocks of a track, and which of them hold a train.

pub const max_blocks = 64  // A snapshot has one bit for each.

// Blocks are numbered from 1.
pub type Block = Int where 1 <= it <= max_blocks
pub type BlockCount = Int where 1 <= it <= max_blocks

pub const all_blocks: List<Block> = List.filled_by(max_blocks, index => index + 1)

pub type State = clear | occupied

// The lowest bit is block 1, and a set bit means occupied.
pub data Occupancy { bits: u64 }

pub fn Occupancy.state(self, block: Block) -> State {
  if (@bits >> (block - 1)) & 1 == 1 { :occupied } else { :clear }
}

pub fn Occupancy.changed(self, block: Block, state: State) -> Occupancy {
  claim every other: Block {
    result.state(other) == if other == block { state } else { @state(other) }
  }

  bit = u64(1) << (block - 1)
  match state {
    :occupied => Occupancy { bits: @bits | bit }
    :clear => Occupancy { bits: @bits & ~bit }
  }
}

expect Occupancy { bits: 0b01 }.state(1) == :occupied
expect Occupancy { bits: 0b01 }.state(2) == :clear
expect Occupancy { bits: 0b01 }.changed(64, :occupied).changed(1, :clear).bits == u64(1) << 63
