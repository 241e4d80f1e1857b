// The part of a timeline that the technician asked for.
import ./timeline { Row, Time }
import ./track { Block, BlockCount, all_blocks }

// With no list, every block is wanted.
pub data Focus { blocks: List<Block>? = none, period: Period = Period {} }

// In the timeline's milliseconds. Both ends are included, and either may be left out.
pub data Period { from: Size? = none, to: Size? = none }

pub fn Period.is_given(self) -> Bool { @from is not none or @to is not none }
pub fn Period.starts_after(self, time: Time) -> Bool { @from is some(from) and time.ms < from }
pub fn Period.ends_before(self, time: Time) -> Bool { @to is some(to) and time.ms > to }

pub fn Period.touches(self, from: Time, to: Time) -> Bool {
  not @ends_before(from) and not @starts_after(to)
}

// Why a timeline can't show what was asked for.
pub type Refusal = no_such_block(Block) | starts_too_late(last: Time) | ends_too_early(first: Time)

pub fn Refusal.gives_time(self) -> Bool {
  match self {
    :no_such_block(_) => false
    :starts_too_late(_) | :ends_too_early(_) => true
  }
}

pub fn Focus.refusal(self, rows: [Row]) -> Refusal? {
  spec has_every_block = if @blocks is some(listed) {
    every block in listed {
      any row in rows { block <= row.point.block_count }
    }
  }

  claim if rows.first() is some(first) and rows.last() is some(last) {
    match result {
      none => has_every_block
        and not @period.starts_after(last.point.time)
        and not @period.ends_before(first.point.time)
      some(:no_such_block(block)) => @blocks is some(listed)
        and listed.has(block)
        and every row in rows { row.point.block_count < block }
      some(:starts_too_late(time)) => time == last.point.time and @period.starts_after(time)
      some(:ends_too_early(time)) => time == first.point.time and @period.ends_before(time)
    }
  }

  most = most_blocks(rows)
  if @blocks is some(listed) and listed.first_where(block => block > most) is some(absent) {
    return :no_such_block(absent)
  }

  end = (try rows.last()).point.time
  if @period.starts_after(end) { return :starts_too_late(end) }
  start = rows[0].point.time
  if @period.ends_before(start) { :ends_too_early(start) } else { none }
}

pub fn most_blocks(rows: [Row]) -> BlockCount {
  claim every row in rows { row.point.block_count <= result }
  claim rows.size == 0 or any row in rows { row.point.block_count == result }

  var most: BlockCount = 1
  for row in rows { most = max(most, row.point.block_count) }
  most
}

// The blocks to show, where the ride has `block_count` of them.
pub fn Focus.blocks_shown(self, block_count: BlockCount) -> [Block] {
  if @blocks is some(listed) { listed } else { all_blocks[..block_count] }
}

// Only the change rows of other blocks are dropped.
pub fn Focus.keeps(self, row: Row) -> Bool {
  if @blocks is some(listed) and row.cause is :change(block, _) { listed.has(block) } else { true }
}

// Returns the start and end of the rows that cover the period. They run from the last that's kept
// before it to the first that's kept after it.
pub fn Focus.window(self, rows: [Row]) -> (Int, Int) {
  claim 0 <= result.0 <= result.1 <= rows.size

  after = rows.find_where(row => @period.ends_before(row.point.time) and @keeps(row))
  end = if after is some(index) { index + 1 } else { rows.size }
  before = rows[..end].find_last_where(row => @period.starts_after(row.point.time) and @keeps(row))
  (before else 0, end)
}
