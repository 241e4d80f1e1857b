// The part of a timeline that the technician asked for.
import ./timeline { Row }
import ./track { Block, BlockCount, all_blocks }

// With no list, every block is wanted.
pub data Focus { blocks: List<Block>? = none }

// Why a timeline can't show what was asked for.
pub type Refusal = no_such_block(Block)

pub fn Focus.refusal(self, rows: [Row]) -> Refusal? {
  most = most_blocks(rows)
  if @blocks is some(listed) and listed.first_where(block => block > most) is some(absent) {
    return :no_such_block(absent)
  }

  none
}

pub fn most_blocks(rows: [Row]) -> BlockCount {
  var most: BlockCount = 1
  for row in rows { most = max(most, row.point.block_count) }
  most
}

// The blocks to show, where the ride has `block_count` of them.
pub fn Focus.blocks_shown(self, block_count: BlockCount) -> [Block] {
  if @blocks is some(listed) { listed } else { all_blocks[..block_count] }
}

// Only the change rows of other blocks are dropped.
pub fn Focus.keeps(self, row: Row) -> Bool {
  if @blocks is some(listed) and row.cause is :change(block, _) { listed.has(block) } else { true }
}
