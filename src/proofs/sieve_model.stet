// A slow, plain statement of which intact records are used, and of the damage between them. It's
// written apart from sieve.stet on purpose, so that one slip can't change both.
import ../record { Record }
import ../scan { Found }
import ../timeline { Fault }
import ./bounds { max_list_size }

// A record that's used, with its index among the intact ones. In every proof, `records` is all that
// are intact, and `used` is just those of them that aren't stale.
pub spec data Used { index: Int, record: Record, damage_before: List<Fault> }

// The index of the last record that's used from this boot, among the first `count`.
pub spec fn last_used(records: [Found], count: Int, boot: u16) -> Int? {
  require 0 <= count <= records.size
  decreases count

  claim if result is some(at) { 0 <= at < count and records[at].record.boot == boot }

  if count == 0 { return none }
  earlier = last_used(records, count - 1, boot)
  next = records[count - 1].record
  if next.boot != boot { return earlier }
  if earlier is some(at) and not is_ahead(next, records[at].record) { earlier } else { count - 1 }
}

pub spec fn is_ahead(next: Record, last: Record) -> Bool {
  1 <= (Int(next.sequence) - last.sequence).floor_mod(1 << 32) < 1 << 31
}

pub spec fn is_stale(records: [Found], at: Int) -> Bool {
  0 <= at < records.size
    and last_used(records, at, records[at].record.boot) is some(last)
    and not is_ahead(records[at].record, records[last].record)
}

// The offset at which the first `count` records end.
pub spec fn end_offset(records: [Found], count: Int) -> Int {
  require 0 <= count <= records.size

  if count == 0 { 0 } else { records[count - 1].offset + 24 }
}

// The first of the stale records that lead up to this one, with no unreadable bytes between them.
pub spec fn run_start(records: [Found], at: Int) -> Int {
  require 0 <= at < records.size
  decreases at

  claim 0 <= result <= at

  if is_stale(records, at - 1) and records[at].offset <= end_offset(records, at) {
    run_start(records, at - 1)
  } else {
    at
  }
}

pub spec fn unreadable_before(records: [Found], at: Int) -> List<Fault> {
  require 0 <= at < records.size

  end = end_offset(records, at)
  if records[at].offset > end { [:unreadable(end, records[at].offset - end)] } else { [] }
}

// The damage among the first `count` records, since the last of them that's used.
pub spec fn damage_to(records: [Found], count: Int) -> List<Fault> {
  require 0 <= count <= records.size <= max_list_size
  decreases count

  if not is_stale(records, count - 1) { return [] }
  start = run_start(records, count - 1)
  run = Fault.stale(records[start].offset, count - start)
  damage_to(records, start) + unreadable_before(records, start) + [run]
}

// The damage after the last record used, in a trace that's `size` bytes long.
pub spec fn last_damage(records: [Found], size: Size) -> List<Fault> {
  require records.size <= max_list_size

  damage = damage_to(records, records.size)
  end = end_offset(records, records.size)
  if end >= size { return damage }
  damage + [if size - end < 24 { :cut_off(end) } else { :unreadable(end, size - end) }]
}

// The records that are used, among the first `count`.
pub spec fn used_to(records: [Found], count: Int) -> List<Used> {
  require 0 <= count <= records.size <= max_list_size
  decreases count

  claim result.size <= count
  claim if count > 0 { result.size > 0 and result[0].index == 0 }

  if count == 0 { return [] }
  at = count - 1
  if is_stale(records, at) { return used_to(records, at) }
  damage_before = damage_to(records, at) + unreadable_before(records, at)
  used_to(records, at) + [Used { index: at, record: records[at].record, damage_before }]
}

pub spec fn used_in(records: [Found]) -> List<Used> {
  require records.size <= max_list_size

  used_to(records, records.size)
}

// Later records only add to the end of those that are used.
pub proof fn used_records_are_kept(records: [Found], count: Int, more: Int) {
  require 0 <= count <= more <= records.size <= max_list_size
  decreases more

  claim used_to(records, count).is_prefix_of(used_to(records, more))
  claim every n in used_to(records, count).size..used_to(records, more).size {
    used_to(records, more)[n].index >= count
  }

  if count < more { used_records_are_kept(records, count, more - 1) }
}

// Rule 6: each intact record that isn't stale is used once, in the file's order, and no other is.
pub proof fn just_the_stale_are_left_out(records: [Found], count: Int) {
  require 0 <= count <= records.size <= max_list_size
  decreases count

  spec used = used_to(records, count)
  claim every each_used in used {
    0 <= each_used.index < count
      and each_used.record == records[each_used.index].record
      and not is_stale(records, each_used.index)
  }

  claim every later in 0..used.size {
    every earlier in 0..later { used[earlier].index < used[later].index }
  }

  claim every at in 0..count {
    is_stale(records, at) or any n in 0..used.size { used[n].index == at }
  }

  claim if count > 0 {
    (used[used.size - 1].index < count - 1) == is_stale(records, count - 1)
  }

  if count > 0 { just_the_stale_are_left_out(records, count - 1) }
}

// A record has no damage before it just if it starts the file, or comes straight after one that's
// used.
pub proof fn damage_is_listed(records: [Found], count: Int, n: Int) {
  require 0 <= count <= records.size <= max_list_size

  spec used = used_to(records, count)

  require 0 <= n < used.size
  decreases count

  spec at = used[n].index
  claim 0 <= at < count
  claim (used[n].damage_before.size == 0)
    == ((n == 0 or used[n - 1].index == at - 1) and records[at].offset <= end_offset(records, at))

  if n < used_to(records, count - 1).size { damage_is_listed(records, count - 1, n) }
}

// A file's first records are judged just as they would be if it ended there.
pub proof fn later_records_change_no_verdict(kept: [Found], records: [Found], count: Int) {
  require kept.is_prefix_of(records), 0 <= count <= kept.size, records.size <= max_list_size
  decreases count

  claim every boot: u16 {
    last_used(kept, count, boot) == last_used(records, count, boot)
  }

  claim is_stale(kept, count - 1) == is_stale(records, count - 1)
  claim if count > 0 { run_start(kept, count - 1) == run_start(records, count - 1) }
  claim damage_to(kept, count) == damage_to(records, count)
  claim used_to(kept, count) == used_to(records, count)

  if count > 0 {
    later_records_change_no_verdict(kept, records, count - 1)
    later_records_change_no_verdict(kept, records, run_start(records, count - 1))
  }
}
